// A greeter's own words don't follow the night as a draft does, so they carry a warning.
import test_tabs { BrowserTab, css }
import server/scenarios { wait }
import ./main { play }
import ./newcomers { record_newcomer }
import ./telling { friday, friday_party, saturday }

fn warnings(tab: BrowserTab) -> List<Text> { tab.texts(css("dialog [role=alert]")) }

test "an invitation that was corrected for a move warns once the night moves back"
    with scenarios, test_tabs {
  play(() => {
    party = friday_party()
    _ = record_newcomer(party.ann, "Lev", ["saturn"])
    tab = party.ann.open_tab("/nights/{party.night}")
    tab.click("Invite Lev")
    tab.type("Message", "Come Friday")
    party.move_to(saturday)
    wait(5s)
    tab.type("Message", "Come Saturday")
    party.move_to(friday)
    wait(5s)
    expect warnings(tab)
      == ["The night has changed. It's now on Friday, Mar 5 at 8:00 PM, at Miller's Field."]
  })
}

test "a message that was corrected for a call-off warns once the night is back on"
    with scenarios, test_tabs {
  play(() => {
    party = friday_party()
    party.move_to(saturday)
    tab = party.ann.open_tab("/")
    tab.click("Write to Rosa")
    tab.type("Message", "Come Saturday")
    party.call_off()
    wait(5s)
    tab.type("Message", "It is off")
    party.put_back_on()
    wait(5s)
    expect warnings(tab)
      == ["The night has changed. It's now on Saturday, Mar 6 at 8:00 PM, at Miller's Field."]
  })
}
