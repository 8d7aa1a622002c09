// Who needs telling of a change, and how they're listed.
import calls { Seen }
import test_tabs { css }
import server/scenarios { kill, start, wait }
import ../attendance
import ../helpers/actions {
  came, change_details, change_for, log_reply, post_night, report_seen, tell, to_tell,
}
import ../helpers/dialogs { draft, ways_to_send, write_to }
import ../helpers/party { Party, friday_party, invite_new }
import ../helpers/times { evening, friday, in_an_hour, saturday, sunday, wednesday }
import ../invitations
import ../main { play }
import ../newcomers
import ../team

test "the first screen lists who to tell above the next night, unless there's nobody"
    with scenarios, test_tabs {
  play(() => {
    party = friday_party()
    (tab, office) = (party.ann.open_tab("/"), party.olga.open_tab("/"))
    expect not tab.is_visible("Guests to tell") and not office.is_visible("Guests to tell")

    party.replan(it => (it.starts, it.place) = (saturday, "Hilltop"))
    wait(5s)
    expect tab.texts(css("main h2"))[..2] == ["Guests to tell", "Next night: Saturday, Mar 6"]
    expect tab.texts(css("#to-tell h3")) == ["Rosa", "Ida", "Sam"]
    expect tab.texts(css("#to-tell .change > div"))[..2] == [
      "Last heard: Friday, Mar 5 at 8:00 PM, at Miller's Field",
      "Now: Saturday, Mar 6 at 8:00 PM, at Hilltop",
    ]
    expect tab.count(css("#unanswered, #to-tell .greeter")) == 0
    expect office.texts(css("#to-tell h3")) == ["Rosa", "Tess", "Ida", "Sam"]
    expect office.texts(css("#to-tell .greeter"))
      == ["Invited by Ann", "Invited by Bo", "Invited by Ann", "Invited by Ann"]

    party.replan(it => (it.starts, it.place) = (friday, "Miller's Field"))
    wait(5s)
    expect not tab.is_visible("Guests to tell") and tab.texts(css("#unanswered h3")) == ["Ida"]
  })
}

test "the need to tell ends six hours after the later of the two starts" with scenarios {
  starts = each(wednesday, sunday)
  play(() => {
    party = friday_party()
    party.move_to(starts)
    wait(max(starts, friday) + 6h - 1m - Clock.now())
    expect to_tell(party.ann) == ["Rosa", "Ida", "Sam"]
    wait(2m)
    expect to_tell(party.ann).is_empty()
  })
}

test "nobody needs telling who is checked in, or whose invitation was taken back" with scenarios {
  play(() => {
    party = friday_party()
    party.move_to(in_an_hour)
    came(party.bo, party.night, party.rosa)
    party.ann.send(Server.invitations.take_back(Seen.of(party.invitation(party.ida))))
    expect to_tell(party.olga) == ["Tess", "Sam"]
    party.bo.send(Server.attendance.set(party.night, party.rosa, false))
    expect to_tell(party.olga) == ["Rosa", "Tess", "Sam"]
  })
}

test "guests are in order of the earlier start, then who is coming, then name" with scenarios {
  play(() => {
    party = friday_party()
    for name in ["Zoe", "Émile", "abe"] { _ = invite_new(party.ann, party.night, name, :awaited) }
    party.move_to(evening(20))
    for (name, from, to) in [("Kai", 6, 7), ("Lev", 25, 4), ("Mia", 2, 28)] {
      other = Party { ..party, night: post_night(party.olga, evening(from), ["mars"]) }
      _ = invite_new(party.ann, other.night, name, :awaited)
      other.move_to(evening(to))
    }

    expect to_tell(party.ann) == ["Mia", "Lev", "Rosa", "abe", "Émile", "Ida", "Sam", "Zoe", "Kai"]
  })
}

test "when a night is called off, each guest is listed until they're logged as told"
    with scenarios, test_tabs {
  play(() => {
    party = friday_party()
    office = party.olga.open_tab("/nights/{party.night}")
    for target in ["More", "Call off"] { office.click(target) }
    expect office.is_visible("3 guests will need telling. The app doesn't send messages.")
    office.click("Call it off")
    office.close()
    expect [party.ann, party.bo, party.olga].map(it => to_tell(it).join(", "))
      == ["Rosa, Ida", "Tess", "Rosa, Tess, Ida"]

    tab = party.ann.open_tab("/nights/{party.night}")
    expect tab.texts(css("[role=tab][aria-selected=true]")) == ["Invited (4)"]
    tab.click("Write to Rosa")
    tab.click("Copy")
    expect tab.copied()
      == "Hi Rosa,\n\nI'm sorry, but our observing night on Friday, Mar 5 at 8:00 PM is off.\n\nAnn"
    tab.click("Done")
    expect to_tell(party.ann) == ["Rosa", "Ida"]

    expect party.bo.send(Server.telling.log_told(change_for(party.ann, "Rosa"))) fails e
      and e.kind is :forbidden
    tab.click("Told: Rosa")
    tab.close()
    expect to_tell(party.ann) == ["Ida"]
    kill()
    start([])
    expect to_tell(party.ann) == ["Ida"]

    wait(friday + 5h + 59m - Clock.now())
    expect to_tell(party.ann) == ["Ida"]
    wait(2m)
    expect to_tell(party.ann).is_empty()
  })
}

test "a new place needs telling and keeps the replies, and a new note or targets don't"
    with scenarios, test_tabs {
  play(() => {
    party = friday_party()
    party.replan(it => (it.note, it.planned) = ("Bring a chair", ["mars"]))
    expect to_tell(party.olga).is_empty()

    party.replan(it => it.place = "Hilltop")
    expect to_tell(party.ann) == ["Rosa", "Ida"]
    expect party.counts() == "No reply: 1 · Coming: 2 · Can't come: 1"
    expect draft(party.ann, "Rosa") == """
      Hi Rosa,

      Our observing night on Friday, Mar 5 at 8:00 PM has moved from Miller's Field to Hilltop.

      Ann
      """

    tell(party.ann, "Rosa")
    expect party.invitation(party.rosa).reply is :coming
    log_reply(party.ann, party.night, party.sam, :coming)
    expect to_tell(party.ann) == ["Sam", "Ida"]
  })
}

test "whoever heard that it's off needs telling only once it's back on" with scenarios, test_tabs {
  (starts, day) = each((saturday, "Saturday, Mar 6"), (friday, "Friday, Mar 5"))
  play(() => {
    party = friday_party()
    party.call_off()
    tell(party.ann, "Rosa")
    party.move_to(saturday)
    expect to_tell(party.olga) == ["Tess", "Ida"]
    expect draft(party.ann, "Ida").contains("on Friday, Mar 5 at 8:00 PM is off.")

    party.move_to(starts)
    party.put_back_on()
    expected: List<Text> = if starts == friday { ["Rosa"] } else { ["Rosa", "Tess", "Ida", "Sam"] }
    expect to_tell(party.olga) == expected
    expect draft(party.ann, "Rosa")
      .ends_with("is back on, on {day} at 8:00 PM, at Miller's Field.\n\nCan you come?\nAnn")
    expect log_reply(party.ann, party.night, party.rosa, :coming) fails e
      and e.message.ends_with("told that the night is back on.")
    tell(party.ann, "Rosa")
    expect party.invitation(party.rosa).said is :awaited
  })
}

test "an organizer tells a disabled greeter's guest, and whoever leaves is left out"
    with scenarios, test_tabs {
  play(() => {
    party = friday_party()
    party.olga.send(Server.team.set_disabled(party.bo_id, true))
    party.call_off()
    wait(25h)
    office = party.invited_list(party.olga)
    office.click("Told: Tess")
    expect office.texts(css(".byline"))[0]
      == "Invited by Bo on Mar 1 Told by Olga on Mar 2 at 10:00 AM Undo"

    tab = write_to(party.ann, "Ida")
    for may_contact in [false, true] {
      change_details(party.olga, party.ida, it => it.may_contact = may_contact)
      wait(5s)
      expected: List<Text> = if may_contact { ["Rosa", "Ida"] } else { ["Rosa"] }
      expect to_tell(party.ann) == expected and to_tell(party.olga) == expected
      expect ways_to_send(tab) == if may_contact { 3 } else { 0 }
    }

    party.olga.send(Server.newcomers.remove(party.rosa, Seen.of(Text("Rosa"))))
    expect to_tell(party.ann) == ["Ida"] and to_tell(party.olga) == ["Ida"]
  })
}

test "whoever missed a night that was brought forward is told that it has been held"
    with scenarios, test_tabs {
  is_reported = each(true, false)
  play(() => {
    party = friday_party()
    party.move_to(wednesday)
    wait(wednesday + 1h - Clock.now())
    came(party.ann, party.night, party.ida)
    expect draft(party.ann, "Rosa").ends_with("Can you come?\nAnn")
    if is_reported { report_seen(party.olga, party.night, ["saturn"]) }

    wait(12h)
    expect to_tell(party.ann) == ["Rosa", "Sam"]
    expect draft(party.ann, "Rosa")
      .ends_with("to Wednesday, Mar 3 at 8:00 PM.\n\nI'm sorry, but it has already been held.\nAnn")
    wait(friday + 6h + 1m - Clock.now())
    expect to_tell(party.ann).is_empty()
  })
}

test "the Invited list marks everyone who needs telling, with buttons for those who may tell them"
    with scenarios, test_tabs {
  play(() => {
    party = friday_party()
    party.call_off()
    (tab, office) = (party.invited_list(party.bo), party.invited_list(party.olga))
    expect tab.texts(css("#invited h3")) == ["Tess", "Sam", "Ida", "Rosa"]
    expect tab.texts(css(".byline")).map(it => it.contains("Needs telling"))
      == [true, false, true, true]
    expect tab.texts(css("#invited .change > div"))[..2] == [
      "Last heard: Friday, Mar 5 at 8:00 PM, at Miller's Field",
      "Now: Called off (Friday, Mar 5 at 8:00 PM, at Miller's Field)",
    ]

    for name in ["Tess", "Sam", "Ida", "Rosa"] {
      for button in ["Write to {name}", "Told: {name}"] {
        expect tab.is_visible(button) == (name == "Tess")
        expect office.is_visible(button) == (name != "Sam")
      }
    }

    office.click("Write to Tess")
    expect office.value("Message").ends_with("is off.\n\nOlga")
  })
}

test "the question before calling off counts only those who will then need telling"
    with scenarios, test_tabs {
  play(() => {
    party = friday_party()
    party.call_off()
    tell(party.ann, "Rosa")
    party.move_to(saturday)
    party.put_back_on()
    change_details(party.ann, party.ida, it => it.may_contact = false)

    // Rosa still thinks that it's off, and Sam wasn't coming.
    tab = party.invited_list(party.olga)
    for target in ["More", "Call off"] { tab.click(target) }
    expect tab.is_visible("1 guest will need telling. The app doesn't send messages.")
    tab.click("Call it off")
    expect to_tell(party.olga) == ["Tess"]
  })
}
