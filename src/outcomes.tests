import test_tabs { css }
import server/scenarios
import ./attendance
import ./guests
import ./helpers/accounts { greeter, organizer }
import ./helpers/actions {
  call_night_off, came, change_plan, plan_for, post_night, record_newcomer, report_seen,
}
import ./helpers/races { race_statuses }
import ./helpers/times { days_ago, evening, in_an_hour }
import ./main { play }
import ./newcomers
import ./nights

test "an organizer reports a night, corrects that and withdraws it" with scenarios, test_tabs {
  play(() => {
    boss = organizer()
    tab = boss.open_tab("/nights/{post_night(boss, days_ago(1), ["saturn", "mars"])}")
    tab.click("Record what was seen")
    tab.click("Save as clouded out")
    expect tab.texts(css(".hero .badge")) == ["Clouded out"]

    tab.click("Correct the report")
    tab.click("Mars")
    tab.click("We saw something that wasn't planned")
    tab.click("A shooting star")
    tab.click("Save sky report")
    expect tab.texts(css(".hero .badge")) == ["Partly cloudy"]
    expect tab.texts(css(".hero .pill"))
      == ["Saturn's rings (not seen)", "Mars (seen)", "A shooting star (seen)"]

    tab.click("Correct the report")
    tab.click("Saturn's rings")
    tab.click("Save sky report")
    expect tab.texts(css(".hero .badge")) == ["Clear"]

    tab.click("More")
    tab.click("Withdraw the report")
    tab.click("Withdraw")
    expect tab.texts(css(".hero .badge")) == ["Needs a sky report"]
  })
}

test "an organizer calls off a night, and puts it back on" with scenarios, test_tabs {
  play(() => {
    boss = organizer()
    tab = boss.open_tab("/nights/{post_night(boss, evening(5), ["saturn"])}")
    tab.click("More")
    tab.click("Call off")
    tab.click("Call it off")
    expect tab.texts(css(".hero .badge")) == ["Called off"]
    tab.click("Put it back on")
    expect tab.count(css(".hero .badge")) == 0
  })
}

test "only an organizer can record what was seen, or call off a night" with scenarios, test_tabs {
  play(() => {
    (boss, ann) = (organizer(), greeter("ann"))
    night = post_night(boss, days_ago(1), ["saturn"])
    expect ann.open_tab("/nights/{night}").count(css(".hero a, .hero button")) == 0
    expect report_seen(ann, night, ["saturn"]) fails e
      and e.message == "Only an organizer can record what was seen."
    expect call_night_off(ann, night) fails e and e.kind is :forbidden
    expect ann.send(Server.outcomes.put_back_on(night)) fails e and e.kind is :forbidden

    report_seen(boss, night, ["saturn"])
    shown = Seen.of(Report { is_in: true, seen: ["saturn"] })
    expect ann.send(Server.outcomes.withdraw_report(night, shown)) fails e and e.kind is :forbidden
  })
}

test "nothing is seen on a night that's still to come or was called off" with scenarios {
  play(() => {
    boss = organizer()
    expect report_seen(boss, post_night(boss, evening(1), ["mars"]), ["mars"]) fails e
      and e.message == "That night hasn't started yet."

    off = post_night(boss, days_ago(1), ["mars"])
    call_night_off(boss, off)
    expect report_seen(boss, off, ["mars"]) fails e and e.message == "That night was called off."
    expect came(boss, off, record_newcomer(boss, "Ida", ["mars"])) fails e
      and e.message == "That night was called off."
  })
}

test "a night that took place can't be called off or postponed" with scenarios {
  play(() => {
    boss = organizer()
    (visited, reported) =
      (post_night(boss, days_ago(2), ["mars"]), post_night(boss, days_ago(1), ["mars"]))
    came(boss, visited, record_newcomer(boss, "Ida", ["mars"]))
    report_seen(boss, reported, [])
    expect call_night_off(boss, visited) fails e and e.message.starts_with("People came")
    expect call_night_off(boss, reported) fails e and e.message.contains("has a sky report")
    expect change_plan(boss, reported, it => it.starts = evening(9)) fails e
      and e.message.contains("Post a new night")
  })
}

test "a report can't replace one that its organizer hasn't seen" with scenarios {
  play(() => {
    boss = organizer()
    (night, blank) = (post_night(boss, days_ago(1), ["mars"]), Report { is_in: false, seen: [] })
    report_seen(boss, night, [])
    late = Server.outcomes.report(night, Edit.of(blank, Report { ..blank, seen: ["mars"] }))
    expect boss.send(late) fails e and e.code == "changed_elsewhere"
    expect report_seen(boss, night, ["vulcan"]) fails e and e.message.contains("sky list")
  })
}

test "if a night is called off just as someone is checked in, only one of those is saved"
    with scenarios {
  play(() => {
    (boss, ann, plan) = (organizer(), greeter("ann"), plan_for(in_an_hour, ["mars"]))
    (night, ida) = (boss.send(Server.nights.post(plan)), record_newcomer(ann, "Ida", ["mars"]))
    statuses = race_statuses([
      boss.new_call(Server.outcomes.call_off(night, Seen.of(plan))),
      ann.new_call(Server.attendance.set(night, ida, true)),
    ])
    is_off = boss.send(Server.nights.one(night)).phase is :called_off
    expect statuses.map(status => status == 200) == [is_off, not is_off]
    expect ann.send(Server.guests.list(night)).is_empty() == is_off
  })
}

test "putting a night back on from a screen that's behind doesn't erase its report" with scenarios {
  play(() => {
    boss = organizer()
    (night, ida) = (post_night(boss, days_ago(1), ["mars"]), record_newcomer(boss, "Ida", ["mars"]))
    call_night_off(boss, night)
    boss.send(Server.outcomes.put_back_on(night))
    came(boss, night, ida)
    report_seen(boss, night, ["mars"])

    boss.send(Server.outcomes.put_back_on(night))
    expect boss.send(Server.nights.one(night)).report == Report { is_in: true, seen: ["mars"] }
    expect boss.send(Server.newcomers.one(ida)).stage is :ready
  })
}

test "changing a night's plan leaves it called off, or keeps its report" with scenarios {
  play(() => {
    boss = organizer()
    (off, reported) =
      (post_night(boss, days_ago(1), ["mars"]), post_night(boss, days_ago(3), ["mars"]))
    call_night_off(boss, off)
    report_seen(boss, reported, ["mars"])
    for night in [off, reported] {
      change_plan(boss, night, it => it = plan_for(it.starts - 24h, ["moon"]))
    }

    expect boss.send(Server.nights.one(off)).phase is :called_off
    expect boss.send(Server.nights.one(reported)).report == Report { is_in: true, seen: ["mars"] }
  })
}
