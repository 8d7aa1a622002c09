import test_tabs { css }
import server/scenarios { TestClient, wait }
import ./guests
import ./helpers/accounts { greeter, organizer }
import ./helpers/actions {
  came, change_details, hold_night, log_standing, post_night, record_newcomer, report_seen,
}
import ./helpers/times { days_ago, evening }
import ./main { play }
import ./newcomers
import ./people { Stage }

fn stage_of(client: TestClient, id: Str) -> Stage { client.send(Server.newcomers.one(id)).stage }

test "someone is ready to ask once a wish is met, and a greeter logs the rest"
    with scenarios, test_tabs {
  play(() => {
    (boss, ann) = (organizer(), greeter("Ann"))
    ida = record_newcomer(ann, "Ida", ["saturn", "orion"])
    night = hold_night(boss, days_ago(1), ["saturn", "moon"], seen: ["moon"], guests: [ida])
    tab = ann.open_tab("/newcomers/{ida}")
    expect tab.texts(css("#joining .badge")) == ["Still hoping"]
      and not tab.is_visible("I asked: Ida")

    report_seen(boss, night, ["moon", "saturn"])
    wait(5s)
    expect tab.texts(css("#joining .badge, #joining p"))
      == ["Ready to ask", "They've seen Saturn's rings."]
    tab.click("I asked: Ida")
    expect tab.is_visible("Asked by Ann on Mar 1, 2027.")
    tab.click("They joined: Ida")
    tab.click("Newcomers")
    expect tab.texts(css("td .badge")) == ["Member"]
  })
}

test "the server won't log that someone was asked too soon" with scenarios {
  play(() => {
    boss = organizer()
    ida = record_newcomer(boss, "Ida", ["saturn"])
    _ = hold_night(boss, days_ago(9), ["saturn"], seen: ["saturn"], guests: [])
    _ = hold_night(boss, days_ago(5), ["saturn"], seen: ["moon"], guests: [ida])
    last_night = post_night(boss, days_ago(1), ["saturn"])
    came(boss, last_night, ida)
    expect log_standing(boss, ida, :asked) fails e and e.message.starts_with("Wait to ask")

    report_seen(boss, last_night, ["saturn"])
    change_details(boss, ida, it => it.may_contact = false)
    expect stage_of(boss, ida) is :no_contact
    expect log_standing(boss, ida, :asked) fails e and e.message.contains("not to be contacted")
    change_details(boss, ida, it => it.may_contact = true)
    log_standing(boss, ida, :asked)

    // She was asked, whatever the report says now.
    report_seen(boss, last_night, [])
    change_details(boss, ida, it => it.wishes.push("mars"))
    expect stage_of(boss, ida) is :asked
  })
}

test "someone who says not now is still invited, and is ready after their next wish"
    with scenarios {
  play(() => {
    boss = organizer()
    ida = record_newcomer(boss, "Ida", ["saturn", "mars"])
    _ = hold_night(boss, days_ago(1), ["saturn"], seen: ["saturn"], guests: [ida])
    log_standing(boss, ida, :not_now)
    tonight = post_night(boss, evening(1), ["saturn", "mars"])
    expect boss.send(Server.guests.to_invite(tonight)).size == 1

    wait(12h)
    came(boss, tonight, ida)
    report_seen(boss, tonight, ["saturn"])
    expect stage_of(boss, ida) is :not_now
    report_seen(boss, tonight, ["saturn", "mars"])
    expect stage_of(boss, ida) is :ready
  })
}

test "someone may join unasked, and a screen that's behind can't undo that" with scenarios {
  play(() => {
    (ann, bo) = (greeter("Ann"), greeter("Bo"))
    ida = record_newcomer(ann, "Ida", ["saturn"])
    shown = Seen.of(bo.send(Server.newcomers.one(ida)).status)
    log_standing(ann, ida, :joined)
    expect bo.send(Server.membership.log(ida, shown, :not_now)) fails e
      and e.code == "changed_elsewhere"
    expect stage_of(ann, ida) is :joined
    night = post_night(organizer(), evening(5), ["saturn"])
    expect ann.send(Server.guests.to_invite(night)).is_empty()
  })
}

test "a wish that was met between being recorded and saying not now isn't a new one"
    with scenarios {
  play(() => {
    boss = organizer()
    ida = record_newcomer(boss, "Ida", ["saturn", "mars"])
    wait(12h)
    _ = hold_night(boss, evening(1), ["saturn"], seen: ["saturn"], guests: [ida])
    expect stage_of(boss, ida) is :ready
    log_standing(boss, ida, :not_now)
    expect stage_of(boss, ida) is :not_now

    // Nor is seeing it a second time.
    wait(24h)
    _ = hold_night(boss, evening(2), ["saturn"], seen: ["saturn"], guests: [ida])
    expect stage_of(boss, ida) is :not_now
  })
}

test "a member isn't logged as asked, and nor is someone who has just said not now" with scenarios {
  play(() => {
    boss = organizer()
    ida = record_newcomer(boss, "Ida", ["saturn"])
    _ = hold_night(boss, days_ago(1), ["saturn"], seen: ["saturn"], guests: [ida])
    standing = each(Standing.joined, Standing.not_now, Standing.asked)
    log_standing(boss, ida, standing)
    expect log_standing(boss, ida, :asked) fails e and e.kind is :invalid
    expect boss.send(Server.newcomers.one(ida)).status.standing == standing
  })
}

test "Clear asks first, says what it will erase, and brings back no earlier answer"
    with scenarios, test_tabs {
  (standing, stage, question) = each(
    (Standing.joined, Stage.joined, "Erase that Noor joined?"),
    (Standing.not_now, Stage.not_now, "Erase that Noor said “not now”?"),
    (Standing.asked, Stage.asked, "Erase that Noor was asked to join?"),
  )
  play(() => {
    (olga, bo) = (organizer(), greeter("Bo"))
    noor = record_newcomer(olga, "Noor", ["saturn"])
    _ = hold_night(olga, days_ago(1), ["saturn"], seen: ["saturn"], guests: [noor])
    if standing is :joined { log_standing(olga, noor, :not_now) }
    log_standing(olga, noor, standing)

    tab = bo.open_tab(if standing is :asked { "/" } else { "/newcomers/{noor}" })
    tab.click("Clear: Noor")
    expect tab.is_visible(question)
    tab.click("Cancel")
    expect stage_of(bo, noor) == stage

    tab.click("Clear: Noor")
    tab.click("Erase it")
    expect stage_of(bo, noor) is :ready and tab.is_visible("I asked: Noor")
  })
}

test "agreeing to erase one answer doesn't erase another that was logged meanwhile"
    with scenarios, test_tabs {
  play(() => {
    (olga, bo) = (organizer(), greeter("Bo"))
    noor = record_newcomer(olga, "Noor", ["saturn"])
    log_standing(olga, noor, :not_now)
    tab = bo.open_tab("/newcomers/{noor}")
    tab.click("Clear: Noor")
    log_standing(olga, noor, :joined)
    wait(5s)
    tab.click("Erase it")
    expect stage_of(bo, noor) is :joined
  })
}
