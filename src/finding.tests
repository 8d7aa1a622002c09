// Finding someone by name, to check them in or to invite them.
import test_tabs { BrowserTab, css }
import server/scenarios { wait }
import ./attendance { came }
import ./guests
import ./main { play }
import ./newcomers { record_newcomer }
import ./telling { Party, friday, friday_party }

fn Party.checked_in(self) -> List<Text> {
  @ann.send(Server.guests.list(@night)).filter(it => it.did_come).map(it => it.person.name)
}

fn Party.invitees(self) -> List<Text> {
  guests = @ann.send(Server.guests.list(@night))
  guests.filter(it => it.invited is not none).map(it => it.person.name)
}

fn matches(tab: BrowserTab) -> List<Text> { tab.texts(css("[role=option]")) }

test "typing the name of someone who is already invited doesn't invite anyone else"
    with scenarios, test_tabs {
  play(() => {
    party = friday_party()
    _ = record_newcomer(party.ann, "Rosalind", ["saturn"])
    tab = party.bo.open_tab("/nights/{party.night}")
    tab.type("Invite someone else", "Rosa")
    shown = matches(tab)
    tab.press("enter")
    expect party.invitees() == ["Tess", "Sam", "Ida", "Rosa"] and not tab.is_visible("Message")
    expect shown == ["Rosa Already invited", "Rosalind"]
    expect tab.is_visible("Rosa is already invited.")
  })
}

test "typing the name of someone who is already checked in doesn't check in anyone else"
    with scenarios, test_tabs {
  play(() => {
    party = friday_party()
    _ = record_newcomer(party.ann, "Rosalind", ["saturn"])
    wait(friday + 30m - Clock.now())
    came(party.bo, party.night, party.rosa)
    tab = party.ann.open_tab("/nights/{party.night}")
    tab.type("Check someone in", "Rosa")
    shown = matches(tab)
    tab.press("enter")
    expect party.checked_in() == ["Rosa"] and tab.is_visible("Rosa is already checked in.")
    expect shown == ["Rosa Already checked in", "Rosalind"]

    tab.click("Check someone in")
    tab.press("enter")
    expect party.checked_in() == ["Rosa"] and not party.invitees().has("Rosalind")

    tab.type("Check someone in", "Rosal")
    tab.press("enter")
    expect party.checked_in() == ["Rosa", "Rosalind"]
  })
}

test "Enter in an empty field picks nobody, until the greeter has moved to a name"
    with scenarios, test_tabs {
  typed = each("", " ", "\u{200b}")
  play(() => {
    party = friday_party()
    wait(friday - Clock.now())
    tab = party.ann.open_tab("/nights/{party.night}")
    tab.click("Check someone in")
    if each(false, true) {
      tab.type("Check someone in", "s")
      tab.press("down")
    }

    tab.type("Check someone in", typed)
    tab.press("enter")
    expect party.checked_in().is_empty()

    for key in ["down", "enter"] { tab.press(key) }
    expect party.checked_in() == ["Tess"]

    // The name that was moved to isn't still chosen afterward.
    tab.type("Check someone in", "s")
    for key in ["down", "enter"] { tab.press(key) }
    before = party.checked_in()
    tab.click("Check someone in")
    tab.press("enter")
    expect before.size == 1 and party.checked_in() == before
  })
}
