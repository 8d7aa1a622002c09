// A greeter's own words don't follow the night as a draft does, so they carry a warning.
import sim
import test_tabs { BrowserTab, css }
import server/scenarios { wait }
import ./helpers/actions { record_newcomer }
import ./helpers/party { friday_party }
import ./helpers/times { friday, saturday }
import ./main { play }
import ./rows { News }

fn warnings(tab: BrowserTab) -> List<Text> { tab.texts(css("dialog [role=alert]")) }

test "an invitation that was corrected for a move warns once the night moves back"
    with scenarios, test_tabs {
  play(() => {
    party = friday_party()
    _ = record_newcomer(party.ann, "Lev", ["saturn"])
    tab = party.ann.open_tab("/nights/{party.night}")
    tab.click("Invite Lev")
    tab.type("Message", "Come Friday")
    party.move_to(saturday)
    wait(5s)
    tab.type("Message", "Come Saturday")
    party.move_to(friday)
    wait(5s)
    expect warnings(tab)
      == ["The night has changed. It's now on Friday, Mar 5 at 8:00 PM, at Miller's Field."]
  })
}

test "a message that was corrected for a call-off warns once the night is back on"
    with scenarios, test_tabs {
  play(() => {
    party = friday_party()
    party.move_to(saturday)
    tab = party.ann.open_tab("/")
    tab.click("Write to Rosa")
    tab.type("Message", "Come Saturday")
    party.call_off()
    wait(5s)
    tab.type("Message", "It is off")
    party.put_back_on()
    wait(5s)
    expect warnings(tab)
      == ["The night has changed. It's now on Saturday, Mar 6 at 8:00 PM, at Miller's Field."]
  })
}

fn described(night: News) -> Text {
  if not night.is_on { return "called off" }
  day = if night.starts == friday { "Friday, Mar 5" } else { "Saturday, Mar 6" }
  "on {day} at 8:00 PM, at {night.place}"
}

// Each step changes one thing about the night, which a later one may change back.
type Aspect = start | place | being_on

test "a reworded message warns, unless the night stood just so at every edit" (
  is_invitation: Bool,
  steps: [(Aspect, Bool); 6],
) with scenarios, test_tabs {
  set_time_limit(2m)
  play(() => {
    party = friday_party()
    as_invited = News { starts: friday, place: "Miller's Field", is_on: true }
    var night = copy as_invited, at_edits = List<News>()
    if not is_invitation {
      party.move_to(saturday)
      night.starts = saturday
    }

    tab = party.invited_list(party.ann)
    tab.click("Write to Rosa")
    for i, (aspect, is_edited) in steps {
      if is_edited {
        tab.type("Message", "Edit {i}")
        at_edits.push(night)
      }

      match aspect {
        :start => night.starts = if night.starts == friday { saturday } else { friday }
        :place => night.place = if night.place == "Pier" { "Miller's Field" } else { "Pier" }
        :being_on => night.is_on = not night.is_on
      }

      party.replan(it => (it.starts, it.place) = (night.starts, night.place))
      if night.is_on { party.put_back_on() } else { party.call_off() }
      wait(2s)

      expected: List<Text> = if is_invitation and not night.is_on {
        ["Don't send this. The night was called off."]
      } else if not is_invitation and night == as_invited {
        ["Don't send this. They no longer need telling."]
      } else if at_edits.all(it => it == night) {
        []
      } else {
        ["The night has changed. It's now {described(night)}."]
      }

      expect warnings(tab) == expected
    }
  })
}
