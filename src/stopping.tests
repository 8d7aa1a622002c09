// A press is stopped, once, if its row has changed since the greeter may have read it.
import test_tabs { BrowserTab }
import server/scenarios { wait }
import ./main { play }
import ./nights { evening, post_night }
import ./telling { Party, friday, friday_party, invite_new, saturday, sunday, to_tell }

// Presses Told for one of Ann's guests, and returns whether that was logged.
fn Party.is_told_by(self, tab: BrowserTab, name: Str) -> Bool {
  tab.click("Told: {name}")
  not to_tell(@ann).has(name)
}

test "each guest's Told is stopped once, however long ago their row changed"
    with scenarios, test_tabs {
  play(() => {
    party = friday_party()
    _ = invite_new(party.ann, post_night(party.olga, evening(12), ["saturn"]), "Lev", :awaited)
    party.move_to(saturday)
    tab = party.ann.open_tab("/")
    party.move_to(sunday)
    wait(11m)
    tab.click("Lev: Coming")
    for name in ["Rosa", "Ida"] {
      expect not party.is_told_by(tab, name)
      expect party.is_told_by(tab, name)
    }
  })
}

test "Told is stopped once if its row left the screen and came back different"
    with scenarios, test_tabs {
  is_first_screen = each(true, false)
  play(() => {
    party = friday_party()
    party.move_to(saturday)
    tab = if is_first_screen { party.ann.open_tab("/") } else { party.invited_list(party.ann) }
    for starts in [friday, sunday] {
      party.move_to(starts)
      wait(5s)
    }

    expect not party.is_told_by(tab, "Rosa")
    expect party.is_told_by(tab, "Rosa")
  })
}
