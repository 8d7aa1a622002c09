// The numbered cases are the ticket's.
import calls { Edit, Seen }
import test_tabs { css }
import server/scenarios { kill, start, wait }
import ./attendance
import ./helpers/actions {
  came, change_details, change_for, log_reply, post_night, report_seen, tell, to_tell,
}
import ./helpers/dialogs { draft, ways_to_send, write_to }
import ./helpers/party { Party, friday_party, invite_new }
import ./helpers/races { race_statuses }
import ./helpers/times { evening, friday, in_an_hour, saturday, sunday, wednesday }
import ./invitations
import ./main { play }
import ./newcomers
import ./nights { Plan }
import ./team

test "the first screen lists who to tell above the next night, unless there's nobody"
    with scenarios, test_tabs {
  play(() => {
    party = friday_party()
    (tab, office) = (party.ann.open_tab("/"), party.olga.open_tab("/"))
    expect not tab.is_visible("Guests to tell") and not office.is_visible("Guests to tell")

    party.replan(it => (it.starts, it.place) = (saturday, "Hilltop"))
    wait(5s)
    expect tab.texts(css("main h2"))[..2] == ["Guests to tell", "Next night: Saturday, Mar 6"]
    expect tab.texts(css("#to-tell h3")) == ["Rosa", "Ida", "Sam"]
    expect tab.texts(css("#to-tell .change > div"))[..2] == [
      "Last heard: Friday, Mar 5 at 8:00 PM, at Miller's Field",
      "Now: Saturday, Mar 6 at 8:00 PM, at Hilltop",
    ]
    expect tab.count(css("#unanswered, #to-tell .greeter")) == 0
    expect office.texts(css("#to-tell h3")) == ["Rosa", "Tess", "Ida", "Sam"]
    expect office.texts(css("#to-tell .greeter"))
      == ["Invited by Ann", "Invited by Bo", "Invited by Ann", "Invited by Ann"]

    party.replan(it => (it.starts, it.place) = (friday, "Miller's Field"))
    wait(5s)
    expect not tab.is_visible("Guests to tell") and tab.texts(css("#unanswered h3")) == ["Ida"]
  })
}

test "the need to tell ends six hours after the later of the two starts" with scenarios {
  starts = each(wednesday, sunday)
  play(() => {
    party = friday_party()
    party.move_to(starts)
    wait(max(starts, friday) + 6h - 1m - Clock.now())
    expect to_tell(party.ann) == ["Rosa", "Ida", "Sam"]
    wait(2m)
    expect to_tell(party.ann).is_empty()
  })
}

test "nobody needs telling who is checked in, or whose invitation was taken back" with scenarios {
  play(() => {
    party = friday_party()
    party.move_to(in_an_hour)
    came(party.bo, party.night, party.rosa)
    party.ann.send(Server.invitations.take_back(Seen.of(party.invitation(party.ida))))
    expect to_tell(party.olga) == ["Tess", "Sam"]
    party.bo.send(Server.attendance.set(party.night, party.rosa, false))
    expect to_tell(party.olga) == ["Rosa", "Tess", "Sam"]
  })
}

test "guests are in order of the earlier start, then who is coming, then name" with scenarios {
  play(() => {
    party = friday_party()
    for name in ["Zoe", "Émile", "abe"] { _ = invite_new(party.ann, party.night, name, :awaited) }
    party.move_to(evening(20))
    for (name, from, to) in [("Kai", 6, 7), ("Lev", 25, 4), ("Mia", 2, 28)] {
      other = Party { ..party, night: post_night(party.olga, evening(from), ["mars"]) }
      _ = invite_new(party.ann, other.night, name, :awaited)
      other.move_to(evening(to))
    }

    expect to_tell(party.ann) == ["Mia", "Lev", "Rosa", "abe", "Émile", "Ida", "Sam", "Zoe", "Kai"]
  })
}

test "a space before a guest's name doesn't bring them forward" with scenarios {
  play(() => {
    party = friday_party()
    _ = invite_new(party.ann, party.night, " Zed ", :awaited)
    party.move_to(saturday)
    expect to_tell(party.ann) == ["Rosa", "Ida", "Sam", " Zed "]
  })
}

test "Told takes a guest off every list, whatever the network does" with scenarios, test_tabs {
  play(() => {
    party = friday_party()
    party.call_off()
    tab = party.ann.open_tab("/")
    tab.set_network(each(:ok, :lost_request(1), :lost_reply(1), :repeat(5s)))
    tab.click("Told: Rosa")
    wait(45s)
    expect tab.texts(css("#to-tell h3")) == ["Ida"] and to_tell(party.olga) == ["Tess", "Ida"]
    expect party.invitation(party.rosa).reply is :coming
  })
}

test "Told is refused once the start, the place or being on has changed, and only then"
    with scenarios {
  what = each("start", "place", "being on", "note")
  play(() => {
    party = friday_party()
    party.move_to(saturday)
    telling = Server.telling.log_told(change_for(party.ann, "Rosa"))
    match what {
      "start" => party.move_to(each(friday, sunday))
      "place" => party.replan(it => it.place = "Hilltop")
      "being on" => party.call_off()
      else => party.replan(it => (it.note, it.planned) = ("Bring a chair", ["mars"]))
    }

    if what == "note" {
      _ = party.ann.send(telling)
      expect to_tell(party.ann) == ["Ida", "Sam"]
    } else {
      before = party.ann.send(Server.telling.list())
      expect party.ann.send(telling) fails e
        and e.message.starts_with("The night has changed again")
      expect party.ann.send(Server.telling.list()) == before
    }
  })
}

test "a late Told doesn't hide that the guest has heard of another day since" with scenarios {
  play(() => {
    party = friday_party()
    party.move_to(saturday)
    late = Server.telling.log_told(change_for(party.ann, "Rosa"))
    party.move_to(sunday)
    tell(party.olga, "Rosa")
    party.move_to(saturday)
    expect party.ann.send(late) fails e and e.message.starts_with("They've heard something else")
    expect change_for(party.ann, "Rosa").value.heard.starts == sunday
  })
}

test "if two people log a guest as told just as the night moves again, she still needs telling"
    with scenarios {
  play(() => {
    party = friday_party()
    party.move_to(saturday)
    telling = Server.telling.log_told(change_for(party.ann, "Rosa"))
    shown = party.olga.send(Server.nights.one(party.night)).plan
    moving = Server.nights.change(party.night, Edit.of(shown, Plan { ..shown, starts: sunday }))
    statuses = race_statuses([
      party.ann.new_call(telling),
      party.olga.new_call(telling),
      party.olga.new_call(moving),
    ])

    change = change_for(party.ann, "Rosa").value
    expect statuses[2] == 200 and change.current.starts == sunday
    expect change.heard.starts == if statuses[..2].has(200) { saturday } else { friday }
  })
}

test "case 1: when a night is called off, each guest is listed until they're logged as told"
    with scenarios, test_tabs {
  play(() => {
    party = friday_party()
    office = party.olga.open_tab("/nights/{party.night}")
    for target in ["More", "Call off"] { office.click(target) }
    expect office.is_visible("3 guests will need telling. The app doesn't send messages.")
    office.click("Call it off")
    office.close()
    expect [party.ann, party.bo, party.olga].map(it => to_tell(it).join(", "))
      == ["Rosa, Ida", "Tess", "Rosa, Tess, Ida"]

    tab = party.ann.open_tab("/nights/{party.night}")
    expect tab.texts(css("[role=tab][aria-selected=true]")) == ["Invited (4)"]
    tab.click("Write to Rosa")
    tab.click("Copy")
    expect tab.copied()
      == "Hi Rosa,\n\nI'm sorry, but our observing night on Friday, Mar 5 at 8:00 PM is off.\n\nAnn"
    tab.click("Done")
    expect to_tell(party.ann) == ["Rosa", "Ida"]

    expect party.bo.send(Server.telling.log_told(change_for(party.ann, "Rosa"))) fails e
      and e.kind is :forbidden
    tab.click("Told: Rosa")
    tab.close()
    expect to_tell(party.ann) == ["Ida"]
    kill()
    start([])
    expect to_tell(party.ann) == ["Ida"]

    wait(friday + 5h + 59m - Clock.now())
    expect to_tell(party.ann) == ["Ida"]
    wait(2m)
    expect to_tell(party.ann).is_empty()
  })
}

test "case 2: after a move, replies wait until each guest is told, and then start afresh"
    with scenarios, test_tabs {
  play(() => {
    party = friday_party()
    party.move_to(saturday)
    tab = party.ann.open_tab("/")
    expect tab.texts(css("#to-tell h3")) == ["Rosa", "Ida", "Sam"]
    expect party.counts() == "No reply: 4 · Coming: 0 · Can't come: 0"
    expect tab.has_text(css("#turnout"), "0 coming") and tab.count(css("#unanswered")) == 0
    for id in [party.ida, party.sam] {
      expect log_reply(party.ann, party.night, id, :coming) fails e
        and e.message.ends_with("told that the night has moved.")
    }

    expect draft(party.ann, "Sam") == """
      Hi Sam,

      Our observing night at Miller's Field has moved from Friday, Mar 5 at 8:00 PM to Saturday, Mar 6 at 8:00 PM.

      Can you come?
      Ann
      """

    tab.click("Told: Sam")
    expect tab.texts(css("#unanswered h3")) == ["Sam"]
    expect party.ann.send(
      Server.invitations.take_back(Seen.of(party.invitation(party.sam)))
    ) fails e and e.message.starts_with("They've replied")
    tab.click("Sam: Coming")
    expect tab.has_text(css("#turnout"), "1 coming")
    _ = invite_new(party.bo, party.night, "Lev", :awaited)
    expect to_tell(party.bo) == ["Tess"]
  })
}

test "case 3: replies count again once a move is undone, except for whoever was told of it"
    with scenarios, test_tabs {
  play(() => {
    party = friday_party()
    party.move_to(saturday)
    tell(party.ann, "Rosa")
    log_reply(party.ann, party.night, party.rosa, :cannot_come)
    party.move_to(friday)
    expect to_tell(party.olga) == ["Rosa"]
    expect [party.tess, party.sam, party.rosa, party.ida].map(id => party.invitation(id).reply)
      == [:coming, :cannot_come, :awaited, :awaited]
    expect party.counts() == "No reply: 2 · Coming: 1 · Can't come: 1"
  })
}

test "case 4: a new place needs telling and keeps the replies, and a new note or targets don't"
    with scenarios, test_tabs {
  play(() => {
    party = friday_party()
    party.replan(it => (it.note, it.planned) = ("Bring a chair", ["mars"]))
    expect to_tell(party.olga).is_empty()

    party.replan(it => it.place = "Hilltop")
    expect to_tell(party.ann) == ["Rosa", "Ida"]
    expect party.counts() == "No reply: 1 · Coming: 2 · Can't come: 1"
    expect draft(party.ann, "Rosa") == """
      Hi Rosa,

      Our observing night on Friday, Mar 5 at 8:00 PM has moved from Miller's Field to Hilltop.

      Ann
      """

    tell(party.ann, "Rosa")
    expect party.invitation(party.rosa).reply is :coming
    log_reply(party.ann, party.night, party.sam, :coming)
    expect to_tell(party.ann) == ["Sam", "Ida"]
  })
}

test "case 5: whoever heard that it's off needs telling only once it's back on"
    with scenarios, test_tabs {
  (starts, day) = each((saturday, "Saturday, Mar 6"), (friday, "Friday, Mar 5"))
  play(() => {
    party = friday_party()
    party.call_off()
    tell(party.ann, "Rosa")
    party.move_to(saturday)
    expect to_tell(party.olga) == ["Tess", "Ida"]
    expect draft(party.ann, "Ida").contains("on Friday, Mar 5 at 8:00 PM is off.")

    party.move_to(starts)
    party.put_back_on()
    expected: List<Text> = if starts == friday { ["Rosa"] } else { ["Rosa", "Tess", "Ida", "Sam"] }
    expect to_tell(party.olga) == expected
    expect draft(party.ann, "Rosa")
      .ends_with("is back on, on {day} at 8:00 PM, at Miller's Field.\n\nCan you come?\nAnn")
    expect log_reply(party.ann, party.night, party.rosa, :coming) fails e
      and e.message.ends_with("told that the night is back on.")
    tell(party.ann, "Rosa")
    expect party.invitation(party.rosa).said is :awaited
  })
}

test "case 6: Told from a screen that's behind is refused, or changes nothing"
    with scenarios, test_tabs {
  play(() => {
    party = friday_party()
    party.move_to(saturday)
    behind = Server.telling.log_told(change_for(party.ann, "Rosa"))
    party.move_to(sunday)
    expect party.ann.send(behind) fails e and e.code == "changed_elsewhere"
    expect change_for(party.ann, "Rosa").value.heard.starts == friday

    second = Server.telling.log_told(change_for(party.olga, "Rosa"))
    tab = party.invited_list(party.ann)
    for target in ["Told: Rosa", "Rosa: Coming"] { tab.click(target) }
    before = party.invitation(party.rosa)
    expect before.reply is :coming and before.told?.by_name == "Ann"
    expect party.olga.send(second) is none
    expect party.invitation(party.rosa) == before
  })
}

test "case 7: an organizer tells a disabled greeter's guest, and whoever leaves is left out"
    with scenarios, test_tabs {
  play(() => {
    party = friday_party()
    party.olga.send(Server.team.set_disabled(party.bo_id, true))
    party.call_off()
    wait(25h)
    office = party.invited_list(party.olga)
    office.click("Told: Tess")
    expect office.texts(css(".byline"))[0]
      == "Invited by Bo on Mar 1 Told by Olga on Mar 2 at 10:00 AM Undo"

    tab = write_to(party.ann, "Ida")
    for may_contact in [false, true] {
      change_details(party.olga, party.ida, it => it.may_contact = may_contact)
      wait(5s)
      expected: List<Text> = if may_contact { ["Rosa", "Ida"] } else { ["Rosa"] }
      expect to_tell(party.ann) == expected and to_tell(party.olga) == expected
      expect ways_to_send(tab) == if may_contact { 3 } else { 0 }
    }

    party.olga.send(Server.newcomers.remove(party.rosa, Seen.of(Text("Rosa"))))
    expect to_tell(party.ann) == ["Ida"] and to_tell(party.olga) == ["Ida"]
  })
}

test "case 8: whoever missed a night that was brought forward is told that it has been held"
    with scenarios, test_tabs {
  is_reported = each(true, false)
  play(() => {
    party = friday_party()
    party.move_to(wednesday)
    wait(wednesday + 1h - Clock.now())
    came(party.ann, party.night, party.ida)
    expect draft(party.ann, "Rosa").ends_with("Can you come?\nAnn")
    if is_reported { report_seen(party.olga, party.night, ["saturn"]) }

    wait(12h)
    expect to_tell(party.ann) == ["Rosa", "Sam"]
    expect draft(party.ann, "Rosa")
      .ends_with("to Wednesday, Mar 3 at 8:00 PM.\n\nI'm sorry, but it has already been held.\nAnn")
    wait(friday + 6h + 1m - Clock.now())
    expect to_tell(party.ann).is_empty()
  })
}

test "a reply that's out of date is shown as that on every screen, and can't be changed"
    with scenarios, test_tabs {
  play(() => {
    party = friday_party()
    party.move_to(in_an_hour)
    tab = party.invited_list(party.bo)
    expect tab.texts(css("#invited .badge")).filter(it => it.contains("out of date"))
      == ["Coming (out of date)", "Can't come (out of date)", "Coming (out of date)"]
    expect tab.texts(css("#invited [aria-pressed=true]")) == List.filled(4, Text("No reply"))
    tab.click("Rosa: {each("No reply", "Coming", "Can't come")}")
    expect tab.is_visible(
      "No reply can be logged until they've been told that the night has moved."
    )

    tab.click("Check-in (0)")
    expect tab.texts(css("#check-in .badge"))
      == ["No reply", "Coming (out of date)", "Can't come (out of date)", "Coming (out of date)"]
    tab.visit("/newcomers/{party.rosa}")
    expect tab.texts(css("#history .part")) == ["Invited by Ann · Coming (out of date)"]
  })
}

test "a reply for Friday that comes late isn't counted for Saturday" with scenarios, test_tabs {
  play(() => {
    party = friday_party()
    tab = party.invited_list(party.bo)
    tab.set_network(:late_request(10s))
    tab.click("Ida: Coming")
    party.move_to(saturday)
    tell(party.ann, "Ida")
    wait(30s)
    expect tab.is_visible("They've been told of another start. Ask them again.")
    expect party.invitation(party.ida).said is :awaited
  })
}

test "the Invited list marks everyone who needs telling, with buttons for those who may tell them"
    with scenarios, test_tabs {
  play(() => {
    party = friday_party()
    party.call_off()
    (tab, office) = (party.invited_list(party.bo), party.invited_list(party.olga))
    expect tab.texts(css("#invited h3")) == ["Tess", "Sam", "Ida", "Rosa"]
    expect tab.texts(css(".byline")).map(it => it.contains("Needs telling"))
      == [true, false, true, true]
    expect tab.texts(css("#invited .change > div"))[..2] == [
      "Last heard: Friday, Mar 5 at 8:00 PM, at Miller's Field",
      "Now: Called off (Friday, Mar 5 at 8:00 PM, at Miller's Field)",
    ]

    for name in ["Tess", "Sam", "Ida", "Rosa"] {
      for button in ["Write to {name}", "Told: {name}"] {
        expect tab.is_visible(button) == (name == "Tess")
        expect office.is_visible(button) == (name != "Sam")
      }
    }

    office.click("Write to Tess")
    expect office.value("Message").ends_with("is off.\n\nOlga")
  })
}

test "the question before calling off counts only those who will then need telling"
    with scenarios, test_tabs {
  play(() => {
    party = friday_party()
    party.call_off()
    tell(party.ann, "Rosa")
    party.move_to(saturday)
    party.put_back_on()
    change_details(party.ann, party.ida, it => it.may_contact = false)

    // Rosa still thinks that it's off, and Sam wasn't coming.
    tab = party.invited_list(party.olga)
    for target in ["More", "Call off"] { tab.click(target) }
    expect tab.is_visible("1 guest will need telling. The app doesn't send messages.")
    tab.click("Call it off")
    expect to_tell(party.olga) == ["Tess"]
  })
}
