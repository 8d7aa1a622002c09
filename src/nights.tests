import test_tabs { css, open_blank_tab }
import time
import server/scenarios { wait }
import ./helpers/accounts { greeter, invited, organizer, sign_in_by_form }
import ./helpers/actions { came, change_plan, plan_for, post_night, record_newcomer, report_seen }
import ./helpers/party { Party, friday_party }
import ./helpers/races { race_statuses }
import ./helpers/times { days_ago, evening, friday, saturday, sunday }
import ./main { play }
import ./newcomers

test "an organizer posts a night, and then changes it" with scenarios, test_tabs {
  play(() => {
    tab = organizer().open_tab("/nights")
    expect tab.is_visible("The organizer hasn't posted the next night yet.")
    tab.click("Post a night")
    tab.type("Starts", "2027-03-05T20:30")

    // That's two and a half days before the new Moon of March 8.
    expect tab.is_visible("Moon 6% lit")
    tab.type("Place", "Miller's Field")
    tab.click("Post night")
    expect tab.has_text(css("form"), "Choose at least one target.")

    tab.click("Mars")
    tab.click("Something else")
    tab.type("Target's name", "Uranus")
    tab.click("Save target")
    tab.click("Post night")
    expect tab.texts(css(".hero hgroup"))
      == ["Friday, Mar 5 8:30 PM · Miller's Field · Moon 6% lit"]
    expect tab.texts(css(".hero .pill")) == ["Mars", "Uranus"]

    tab.click("More")
    tab.click("Change the plan")
    tab.click("Mars")
    tab.click("Pleiades")
    tab.click("Save night")
    expect tab.texts(css(".hero .pill")) == ["Uranus", "Pleiades"]
  })
}

test "nights are listed by date, and move into the past by themselves" with scenarios, test_tabs {
  play(() => {
    boss = organizer()
    for (day, place) in [(9, "Pier"), (1, "Dome"), (12, "Farm"), (2, "Park")] {
      _ = boss.send(Server.nights.post(plan_for(evening(day), ["mars"], place)))
    }

    tab = greeter("ann").open_tab("/nights")
    expect tab.texts(css("#coming h3")) == ["Dome", "Park", "Pier", "Farm"]
    expect not tab.is_visible("Post a night")
    wait(36h)
    tab.reload()
    expect tab.texts(css(".night-link .badge")) == ["Under way", "Needs a sky report"]
    wait(6h)
    tab.reload()
    expect tab.texts(css("#coming h3")) == ["Pier", "Farm"]
    expect tab.texts(css("#past h3")) == ["Park", "Dome"]
  })
}

test "a night that's called off is coming up until six hours after its start, and needs no report"
    with scenarios, test_tabs {
  play(() => {
    party = friday_party()
    party.call_off()
    for (time, section) in [(friday + 5h + 59m, "#coming"), (friday + 6h + 1m, "#past")] {
      wait(time - Clock.now())
      tab = party.ann.open_tab("/nights")
      expect tab.count(css(".night-link")) == 1
      expect tab.texts(css("{section} h3, {section} .badge")) == ["Miller's Field", "Called off"]
      tab.click("Home")
      expect tab.is_visible("No night is coming up") and tab.count(css(".reminder")) == 0
      tab.close()
    }
  })
}

test "a greeter can't post or change a night" with scenarios {
  play(() => {
    (ann, plan) = (greeter("ann"), plan_for(evening(5), ["mars"]))
    id = organizer().send(Server.nights.post(plan))
    expect ann.send(Server.nights.post(plan)) fails e
      and e.message == "Only an organizer can post a night."
    expect change_plan(ann, id, it => it.starts = evening(6)) fails e
      and e.message == "Only an organizer can change a night."
  })
}

test "a plan needs a likely date and real targets, and can't undo a newer one" with scenarios {
  play(() => {
    boss = organizer()
    for starts in [Moment.epoch(), evening(5) + 24h * 800] {
      expect post_night(boss, starts, ["mars"]) fails e and e.message.contains("Check the year")
    }

    expect post_night(boss, evening(5), ["vulcan"]) fails e and e.message.contains("sky list")
    expect post_night(boss, evening(5), ["mars", "mars"]) fails e and e.message.contains("once")

    first = plan_for(evening(5), ["mars"])
    id = boss.send(Server.nights.post(first))
    change_plan(boss, id, it => it.starts = evening(6))
    late = Server.nights.change(id, Edit.of(first, Plan { ..first, planned: ["moon"] }))
    expect boss.send(late) fails e and e.code == "changed_elsewhere"
  })
}

test "a night is typed and shown in the device's time zone" with scenarios, test_tabs {
  play(() => {
    (boss, tab) = (organizer(), open_blank_tab())
    tab.set_time_zone("America/Denver")
    tab.visit("/new-night")
    sign_in_by_form(tab, "admin", "a-password")
    tab.type("Starts", "2027-03-05T20:30")
    tab.type("Place", "Mesa")
    tab.click("Mars")
    tab.click("Post night")
    expect tab.texts(css("h1")) == ["Friday, Mar 5"] and tab.has_text(css(".hero"), "8:30 PM")
    expect boss.send(Server.nights.list())[0].plan.starts == time.parse("2027-03-06T03:30:00Z")
  })
}

test "a night can't be moved over two years away, but an older one can be edited" with scenarios {
  play(() => {
    (boss, plan) = (organizer(), plan_for(days_ago(731), ["mars"]))
    id = boss.send(Server.nights.post(plan))
    for starts in [days_ago(732), evening(1) + 24h * 731] {
      expect change_plan(boss, id, it => it.starts = starts) fails e
        and e.message.contains("Check the year")
    }

    wait(48h)
    corrected = Plan { ..plan, place: "Pier" }
    expect boss.send(Server.nights.change(id, Edit.of(plan, corrected))) == corrected
  })
}

test "a night that people came to can't be moved into the future" with scenarios {
  play(() => {
    boss = organizer()
    night = post_night(boss, days_ago(1), ["saturn"])
    came(boss, night, record_newcomer(boss, "Ida", ["saturn"]))
    expect change_plan(boss, night, it => it.starts = evening(9)) fails e
      and e.message.contains("Post a new night")
    change_plan(boss, night, it => it = plan_for(days_ago(1) - 1h, ["mars"]))
  })
}

test "a night that someone came to can't be tried again the next evening" with scenarios {
  (tried_at, is_reported) = each(
    (saturday - 4h, false),
    (saturday - 90m, false),
    (saturday + 3h, false),
    (saturday + 3h, true),
  )

  play(() => {
    party = friday_party()
    wait(friday + 30m - Clock.now())
    came(party.ann, party.night, party.rosa)
    if is_reported { report_seen(party.olga, party.night, []) }
    wait(tried_at - Clock.now())
    expect party.move_to(saturday) fails e
      and e.message == "People came to this night. Post a new night instead."

    again = party.olga.send(Server.nights.post(plan_for(saturday, ["saturn"], "Miller's Field")))
    wait(4h)
    report_seen(party.olga, again, ["saturn"])
    expect party.ann.send(Server.newcomers.one(party.rosa)).wishes.map(it => it.met_at) == [none]
  })
}

test "a night that someone came to can be delayed a little, or given the day that it was held on"
    with scenarios {
  (came_at, changed_at, starts) =
    each((friday - 90m, friday - 30m, friday + 1h), (saturday + 30m, sunday - 8h, saturday))
  play(() => {
    party = friday_party()
    wait(came_at - Clock.now())
    came(party.ann, party.night, party.rosa)
    wait(changed_at - Clock.now())
    party.move_to(starts)
    expect party.ann.send(Server.nights.one(party.night)).plan.starts == starts
  })
}

test "a night isn't posted twice, or changed to another's start and place" with scenarios {
  play(() => {
    party = friday_party()
    if each(false, true) { party.call_off() }
    again = Server.nights.post(plan_for(friday, ["saturn"], "miller's  field"))
    expect party.olga.send(again) fails e and e.message.contains("is already posted")

    elsewhere = Party { ..party, night: post_night(party.olga, friday, ["saturn"]) }
    posting = Server.nights.post(plan_for(friday + 1h, ["saturn"], "Miller's Field"))
    later = Party { ..party, night: party.olga.send(posting) }
    expect later.move_to(friday) fails e and e.message.contains("is already posted")
    expect elsewhere.replan(it => it.place = " Miller’s Field") fails e
      and e.message.contains("is already posted")

    party.replan(it => it.place = "MILLER'S FIELD")
    expect party.ann.send(Server.nights.list()).map(it => (it.plan.starts, Text(it.plan.place)))
      == [(friday, "MILLER'S FIELD"), (friday, "Hilltop"), (friday + 1h, "Miller's Field")]
  })
}

test "if two organizers post one night at once, just one is saved" with scenarios {
  play(() => {
    clients = [organizer(), invited("Olga", :organizer).0]
    posting = Server.nights.post(plan_for(friday, ["saturn"]))
    statuses = race_statuses(clients.map(it => it.new_call(posting)))
    expect statuses.sorted() == [200, 400] and clients[0].send(Server.nights.list()).size == 1
  })
}

test "the form says that a night is already posted, and then takes another place"
    with scenarios, test_tabs {
  play(() => {
    tab = friday_party().olga.open_tab("/new-night")
    tab.type("Starts", "2027-03-05T20:00")
    tab.type("Place", "miller's  field")
    for target in ["Mars", "Post night"] { tab.click(target) }
    expect tab.is_visible("A night with this start and place is already posted.")
    tab.type("Place", "Hilltop")
    tab.click("Post night")
    expect tab.has_text(css(".hero"), "8:00 PM · Hilltop")
  })
}
