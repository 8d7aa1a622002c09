import test_tabs { css }
import server/scenarios { wait }
import ./guests
import ./helpers/accounts { greeter, organizer }
import ./helpers/actions { came, post_night, record_newcomer, report_seen }
import ./helpers/times { an_hour_ago, days_ago, evening, scene_start }
import ./main { play }

test "a greeter checks in someone who is back, and someone new" with scenarios, test_tabs {
  play(() => {
    (ann, night) = (greeter("ann"), post_night(organizer(), evening(1), ["saturn"]))
    _ = (record_newcomer(ann, "Kai", ["mars"]), record_newcomer(ann, "Zoë", ["saturn"]))
    wait(10h)
    tab = ann.open_tab("/nights/{night}")
    expect tab.is_visible("Nobody has been checked in.")
    tab.type("Check someone in", "zoe")
    tab.press("enter")
    expect tab.is_checked("Zoë came")

    tab.click("Someone new")
    tab.type("Name", "Ida")
    tab.click("Mars")
    tab.click("Save newcomer")
    expect tab.texts(css("#check-in h3")) == ["Ida", "Zoë"]
    tab.click("Zoë came")
    expect tab.texts(css("#check-in h3")) == ["Ida"]
  })
}

test "check-in opens two hours before a night, and stays open after it" with scenarios {
  play(() => {
    (ann, night) = (greeter("ann"), post_night(organizer(), evening(1), ["saturn"]))
    (ida, kai) = (record_newcomer(ann, "Ida", ["saturn"]), record_newcomer(ann, "Kai", ["mars"]))
    wait(8h + 55m)
    expect came(ann, night, ida) fails e and e.message.contains("two hours before")
    wait(6m)
    came(ann, night, ida)
    came(ann, night, ida)
    wait(72h)
    came(ann, night, kai)
    expect ann.send(Server.guests.list(night)).map(it => it.person.name) == ["Ida", "Kai"]
    expect came(ann, night, "nobody") fails e and e.kind is :not_found
    expect came(ann, "never", ida) fails e and e.kind is :not_found
  })
}

test "someone who is recorded during a night is checked in at it, and not before"
    with scenarios, test_tabs {
  play(() => {
    (boss, ann) = (organizer(), greeter("ann"))
    (last_night, tonight) =
      (post_night(boss, days_ago(1), ["mars"]), post_night(boss, evening(1), ["mars"]))
    for name in ["Ida", "Kai"] {
      tab = ann.open_tab("/record")
      tab.type("Name", name)
      tab.click("Mars")
      tab.click("Save newcomer")
      tab.close()
      wait(11h)
    }

    expect ann.send(Server.guests.list(last_night)).is_empty()
    expect ann.send(Server.guests.list(tonight)).map(it => it.person.name) == ["Kai"]
  })
}

test "someone new is checked in at the night that's under way, and not at one that's about to be"
    with scenarios, test_tabs {
  play(() => {
    boss = organizer()
    early = post_night(boss, evening(1), ["moon"])
    _ = post_night(boss, evening(1) + 2h, ["saturn"])
    wait(11h + 30m)
    expect boss.open_tab("/record").value("Check them in at") == early
  })
}

test "someone new is still checked in if the night is reported while they're being recorded"
    with scenarios, test_tabs {
  play(() => {
    boss = organizer()
    night = post_night(boss, an_hour_ago, ["mars"])
    tab = greeter("ann").open_tab("/record")
    tab.type("Name", "Ida")
    tab.click("Mars")
    report_seen(boss, night, ["mars"])
    wait(5s)
    tab.click("Save newcomer")
    expect tab.texts(css(".target-card")) == ["Mars Seen Mar 1, 2027"]
  })
}

test "the form starts on the night that's on, and stays there once it's being filled in"
    with scenarios, test_tabs {
  // The hours until each night starts, with the likeliest first. A form shouldn't start on the
  // rest.
  (likely, unlikely) = ([-1, -5, 1, 2], [-7, 3])
  starts = likely[each(0..=likely.size)..]
  play(() => {
    boss = organizer()
    ids = (starts + unlikely).map(hours => post_night(boss, scene_start + 1h * hours, ["mars"]))
    expected = if starts.is_empty() { "" } else { ids[0] }
    tab = boss.open_tab("/record")
    expect tab.value("Check them in at") == expected
    tab.type("Name", "Ida")
    tab.hide()
    wait(4h)
    tab.show()
    wait(5s)
    expect tab.value("Check them in at") == expected
  })
}

test "a blank form that was left open moves on to the next night" with scenarios, test_tabs {
  play(() => {
    boss = organizer()
    _ = post_night(boss, an_hour_ago, ["mars"])
    next = post_night(boss, evening(1), ["mars"])
    tab = boss.open_tab("/record")
    tab.hide()
    wait(11h)
    tab.show()
    wait(5s)
    expect tab.value("Check them in at") == next
  })
}

test "a greeter can choose another night than the one that's on" with scenarios, test_tabs {
  play(() => {
    boss = organizer()
    last_night = post_night(boss, days_ago(1), ["mars"])
    _ = post_night(boss, an_hour_ago, ["mars"])
    tab = boss.open_tab("/record")
    tab.type("Check them in at", last_night)
    tab.type("Name", "Ida")
    tab.click("Mars")
    tab.click("Save newcomer")
    expect boss.send(Server.guests.list(last_night)).map(it => it.person.name) == ["Ida"]
  })
}
