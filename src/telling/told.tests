// Logging a guest as told.
import calls { Edit }
import test_tabs { css }
import server/scenarios { wait }
import ../helpers/actions { change_for, tell, to_tell }
import ../helpers/party { friday_party }
import ../helpers/races { race_statuses }
import ../helpers/times { friday, saturday, sunday }
import ../main { play }
import ../nights { Plan }

test "Told takes a guest off every list, whatever the network does" with scenarios, test_tabs {
  play(() => {
    party = friday_party()
    party.call_off()
    tab = party.ann.open_tab("/")
    tab.set_network(each(:ok, :lost_request(1), :lost_reply(1), :repeat(5s)))
    tab.click("Told: Rosa")
    wait(45s)
    expect tab.texts(css("#to-tell h3")) == ["Ida"] and to_tell(party.olga) == ["Tess", "Ida"]
    expect party.invitation(party.rosa).reply is :coming
  })
}

test "Told is refused once the start, the place or being on has changed, and only then"
    with scenarios {
  what = each("start", "place", "being on", "note")
  play(() => {
    party = friday_party()
    party.move_to(saturday)
    telling = Server.telling.log_told(change_for(party.ann, "Rosa"))
    match what {
      "start" => party.move_to(each(friday, sunday))
      "place" => party.replan(it => it.place = "Hilltop")
      "being on" => party.call_off()
      else => party.replan(it => (it.note, it.planned) = ("Bring a chair", ["mars"]))
    }

    if what == "note" {
      _ = party.ann.send(telling)
      expect to_tell(party.ann) == ["Ida", "Sam"]
    } else {
      before = party.ann.send(Server.telling.list())
      expect party.ann.send(telling) fails e
        and e.message.starts_with("The night has changed again")
      expect party.ann.send(Server.telling.list()) == before
    }
  })
}

test "Told from a screen that's behind is refused, or changes nothing" with scenarios, test_tabs {
  play(() => {
    party = friday_party()
    party.move_to(saturday)
    behind = Server.telling.log_told(change_for(party.ann, "Rosa"))
    party.move_to(sunday)
    expect party.ann.send(behind) fails e and e.code == "changed_elsewhere"
    expect change_for(party.ann, "Rosa").value.heard.starts == friday

    second = Server.telling.log_told(change_for(party.olga, "Rosa"))
    tab = party.invited_list(party.ann)
    for target in ["Told: Rosa", "Rosa: Coming"] { tab.click(target) }
    before = party.invitation(party.rosa)
    expect before.reply is :coming and before.told?.by_name == "Ann"
    expect party.olga.send(second) is none
    expect party.invitation(party.rosa) == before
  })
}

test "a late Told doesn't hide that the guest has heard of another day since" with scenarios {
  play(() => {
    party = friday_party()
    party.move_to(saturday)
    late = Server.telling.log_told(change_for(party.ann, "Rosa"))
    party.move_to(sunday)
    tell(party.olga, "Rosa")
    party.move_to(saturday)
    expect party.ann.send(late) fails e and e.message.starts_with("They've heard something else")
    expect change_for(party.ann, "Rosa").value.heard.starts == sunday
  })
}

test "if two people log a guest as told just as the night moves again, she still needs telling"
    with scenarios {
  play(() => {
    party = friday_party()
    party.move_to(saturday)
    telling = Server.telling.log_told(change_for(party.ann, "Rosa"))
    shown = party.olga.send(Server.nights.one(party.night)).plan
    moving = Server.nights.change(party.night, Edit.of(shown, Plan { ..shown, starts: sunday }))
    statuses = race_statuses([
      party.ann.new_call(telling),
      party.olga.new_call(telling),
      party.olga.new_call(moving),
    ])

    change = change_for(party.ann, "Rosa").value
    expect statuses[2] == 200 and change.current.starts == sunday
    expect change.heard.starts == if statuses[..2].has(200) { saturday } else { friday }
  })
}
