// Finding someone by name, to check them in or to invite them.
import test_tabs { BrowserTab, css }
import server/scenarios { wait }
import ./guests
import ./helpers/accounts { organizer }
import ./helpers/actions { came, log_invitation, post_night, record_newcomer }
import ./helpers/party { Party, friday_party }
import ./helpers/times { days_ago, friday, in_an_hour }
import ./main { play }
import ./rows { Name }

fn Party.checked_in(self) -> List<Text> {
  @ann.send(Server.guests.list(@night)).filter(it => it.did_come).map(it => it.person.name)
}

fn Party.invitees(self) -> List<Text> {
  guests = @ann.send(Server.guests.list(@night))
  guests.filter(it => it.invited is not none).map(it => it.person.name)
}

fn matches(tab: BrowserTab) -> List<Text> { tab.texts(css("[role=option]")) }

test "typing the name of someone who is already invited doesn't invite anyone else"
    with scenarios, test_tabs {
  play(() => {
    party = friday_party()
    _ = record_newcomer(party.ann, "Rosalind", ["saturn"])
    tab = party.bo.open_tab("/nights/{party.night}")
    tab.type("Invite someone else", "Rosa")
    shown = matches(tab)
    tab.press("enter")
    expect party.invitees() == ["Tess", "Sam", "Ida", "Rosa"] and not tab.is_visible("Message")
    expect shown == ["Rosa Already invited", "Rosalind"]
    expect tab.is_visible("Rosa is already invited.")
  })
}

test "typing the name of someone who is already checked in doesn't check in anyone else"
    with scenarios, test_tabs {
  play(() => {
    party = friday_party()
    _ = record_newcomer(party.ann, "Rosalind", ["saturn"])
    wait(friday + 30m - Clock.now())
    came(party.bo, party.night, party.rosa)
    tab = party.ann.open_tab("/nights/{party.night}")
    tab.type("Check someone in", "Rosa")
    shown = matches(tab)
    tab.press("enter")
    expect party.checked_in() == ["Rosa"] and tab.is_visible("Rosa is already checked in.")
    expect shown == ["Rosa Already checked in", "Rosalind"]

    tab.click("Check someone in")
    tab.press("enter")
    expect party.checked_in() == ["Rosa"] and not party.invitees().has("Rosalind")

    tab.type("Check someone in", "Rosal")
    tab.press("enter")
    expect party.checked_in() == ["Rosa", "Rosalind"]
  })
}

test "someone who came uninvited is marked as checked in, and picking them invites nobody"
    with scenarios, test_tabs {
  play(() => {
    party = friday_party()
    lev = record_newcomer(party.ann, "Lev", ["saturn"])
    wait(friday + 30m - Clock.now())
    for id in [lev, party.rosa] { came(party.ann, party.night, id) }
    tab = party.ann.open_tab("/nights/{party.night}?tab=invite")
    tab.type("Invite someone else", "Rosa")
    expect matches(tab) == ["Rosa Already invited"]
    tab.type("Invite someone else", "Lev")
    expect matches(tab) == ["Lev Already checked in"]
    tab.press("enter")
    expect tab.is_visible("Lev is already checked in.")
    expect tab.texts(css("[role=tab]"))[1..] == ["Invited (4)", "Check-in (2)"]
  })
}

test "Enter in an empty field picks nobody, until the greeter has moved to a name"
    with scenarios, test_tabs {
  typed = each("", " ", "\u{200b}")
  play(() => {
    party = friday_party()
    wait(friday - Clock.now())
    tab = party.ann.open_tab("/nights/{party.night}")
    tab.click("Check someone in")
    if each(false, true) {
      tab.type("Check someone in", "s")
      tab.press("down")
    }

    tab.type("Check someone in", typed)
    tab.press("enter")
    expect party.checked_in().is_empty()

    for key in ["down", "enter"] { tab.press(key) }
    expect party.checked_in() == ["Tess"]

    // The name that was moved to isn't still chosen afterward.
    tab.type("Check someone in", "s")
    for key in ["down", "enter"] { tab.press(key) }
    before = party.checked_in()
    tab.click("Check someone in")
    tab.press("enter")
    expect before.size == 1 and party.checked_in() == before
  })
}

// How each is saved, and how a greeter types it. Most are inside an earlier one.
const look_alikes: List<(Name, Text)> = [
  ("Annabel", "annabel"),
  ("Ánn", "A\u{301}nn"),
  (" Ann", "ann "),
  ("O'Neil Jr", "O’Neil Jr"),
  ("O’Neil", "O'Neil"),
]

test "a full name and Enter only ever checks in or invites that person" with scenarios, test_tabs {
  (is_checking_in, were_invited, have_come) =
    (each(false, true), each(false, true), each(false, true))
  play(() => {
    party = friday_party()
    party.move_to(in_an_hour)
    ids = look_alikes.map(it => record_newcomer(party.ann, it.0, ["mars"]))
    tab = party.ann.open_tab(
      "/nights/{party.night}?tab={if is_checking_in { "check_in" } else { "invite" }}"
    )
    for i, (name, typed) in reverse look_alikes {
      if were_invited { log_invitation(party.bo, party.night, ids[i]) }
      if have_come { came(party.bo, party.night, ids[i]) }
      wait(5s)

      var checked_in = party.checked_in(), invitees = party.invitees()
      is_new_guest = not is_checking_in and not were_invited and not have_come
      if is_checking_in and not have_come { checked_in.push(name) }
      if is_new_guest { invitees.push(name) }

      tab.type(if is_checking_in { "Check someone in" } else { "Invite someone else" }, typed)
      tab.press("enter")
      expect party.checked_in().sorted() == checked_in.sorted()
      expect party.invitees().sorted() == invitees.sorted()
      expect tab.is_visible("Message") == is_new_guest
      if is_new_guest { tab.click("Done") }
    }
  })
}

test "Enter picks the name that was typed, even if it only came as the list was open"
    with scenarios, test_tabs {
  play(() => {
    party = friday_party()
    _ = (record_newcomer(party.bo, "Levi", ["mars"]), record_newcomer(party.bo, "Levon", ["mars"]))
    wait(friday - Clock.now())
    tab = party.ann.open_tab("/nights/{party.night}")
    tab.type("Check someone in", "Le")
    if each(false, true) { tab.hover(css("[role=option]", text: "Levon")) }
    tab.type("Check someone in", "Lev")
    _ = record_newcomer(party.bo, "Lev", ["mars"])
    wait(5s)
    expect matches(tab) == ["Lev", "Levi", "Levon"]
    tab.press("enter")
    expect party.checked_in() == ["Lev"]
  })
}

test "typing a short name in full checks in that person" with scenarios, test_tabs {
  play(() => {
    boss = organizer()
    _ = (record_newcomer(boss, "Joanna", ["mars"]), record_newcomer(boss, "Ann", ["mars"]))
    tab = boss.open_tab("/nights/{post_night(boss, days_ago(1), ["mars"])}")
    tab.type("Check someone in", "Ann")
    tab.press("enter")
    expect tab.texts(css("#check-in h3")) == ["Ann"]
  })
}
