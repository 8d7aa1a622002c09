// A press is stopped, once, if its row has changed since the greeter may have read it.
import calls { Seen }
import test_tabs { BrowserTab, css }
import server/scenarios { wait }
import ./guests
import ./helpers/actions { change_details, log_invitation, post_night, tell, to_tell }
import ./helpers/party { Party, friday_party, invite_new }
import ./helpers/times { evening, friday, saturday, sunday }
import ./main { play }
import ./rows { Reply }
import ./telling

fn Party.undo_for_rosa(self) {
  rosa = @olga.send(Server.guests.list(@night)).first_where(it => it.person.id == @rosa)
  @olga.send(Server.telling.undo_told(Seen.of(rosa?.undoable else panic("she was told"))))
}

// ## Told

// Presses Told for one of Ann's guests, and returns whether that was logged.
fn Party.is_told_by(self, tab: BrowserTab, name: Str) -> Bool {
  tab.click("Told: {name}")
  not to_tell(@ann).has(name)
}

test "Told is stopped once if its row changed while the greeter was away"
    with scenarios, test_tabs {
  play(() => {
    party = friday_party()
    party.move_to(saturday)
    tab = party.ann.open_tab("/")
    party.move_to(sunday)
    wait(5s)
    expect tab.has_text(css("#to-tell"), "Now: Sunday")
    tab.click("Told: Rosa")
    expect to_tell(party.ann) == ["Rosa", "Ida", "Sam"]
    tab.click("Told: Rosa")
    expect to_tell(party.ann) == ["Ida", "Sam"]
  })
}

test "each guest's Told is stopped once, however long ago their row changed"
    with scenarios, test_tabs {
  play(() => {
    party = friday_party()
    _ = invite_new(party.ann, post_night(party.olga, evening(12), ["saturn"]), "Lev", :awaited)
    party.move_to(saturday)
    tab = party.ann.open_tab("/")
    party.move_to(sunday)
    wait(11m)
    tab.click("Lev: Coming")
    for name in ["Rosa", "Ida"] {
      expect not party.is_told_by(tab, name)
      expect party.is_told_by(tab, name)
    }
  })
}

test "Told is stopped once if its row left the screen and came back different"
    with scenarios, test_tabs {
  is_first_screen = each(true, false)
  play(() => {
    party = friday_party()
    party.move_to(saturday)
    tab = if is_first_screen { party.ann.open_tab("/") } else { party.invited_list(party.ann) }
    for starts in [friday, sunday] {
      party.move_to(starts)
      wait(5s)
    }

    expect not party.is_told_by(tab, "Rosa")
    expect party.is_told_by(tab, "Rosa")
  })
}

test "a double tap doesn't get past a stop" with scenarios, test_tabs {
  play(() => {
    party = friday_party()
    party.move_to(saturday)
    tab = party.ann.open_tab("/")
    party.move_to(sunday)
    wait(5s)
    tab.double_click("Told: Rosa")
    expect to_tell(party.ann).has("Rosa") and tab.screen().contains("this has changed")
    expect party.is_told_by(tab, "Rosa")
  })
}

test "a stop leaves the keyboard on Told" with scenarios, test_tabs {
  play(() => {
    party = friday_party()
    party.move_to(saturday)
    tab = party.ann.open_tab("/")
    party.move_to(sunday)
    wait(5s)
    tab.press_in("Told: Rosa", "enter")
    expect to_tell(party.ann).has("Rosa") and tab.is_focused("Told: Rosa")
  })
}

test "a Told that the server refuses counts as the stop for that change, and for no later one"
    with scenarios, test_tabs {
  (is_first_screen, moves_again) = (each(true, false), each(false, true))
  play(() => {
    party = friday_party()
    party.move_to(saturday)
    tab = if is_first_screen { party.ann.open_tab("/") } else { party.invited_list(party.ann) }
    tab.set_network(:late_request(3s))
    tab.click("Told: Rosa")
    party.move_to(sunday)
    wait(20s)
    tab.set_network(:ok)
    expect tab.is_visible("The night has changed again. Tell them how it stands now.")
    if moves_again { party.move_to(saturday) }
    wait(5s)
    expect party.is_told_by(tab, "Rosa") != moves_again
  })
}

test "Told is stopped once if someone else's Undo has changed what its guest last heard"
    with scenarios, test_tabs {
  play(() => {
    party = friday_party()
    party.move_to(saturday)
    tell(party.olga, "Rosa")
    party.move_to(sunday)
    tab = party.ann.open_tab("/")
    party.undo_for_rosa()
    wait(5s)
    expect not party.is_told_by(tab, "Rosa")
    expect party.is_told_by(tab, "Rosa")
  })
}

test "Told's stop follows the greeter to another screen, and a reload forgets it"
    with scenarios, test_tabs {
  play(() => {
    party = friday_party()
    party.move_to(saturday)
    tab = party.ann.open_tab("/")
    party.move_to(sunday)
    wait(5s)
    expect tab.has_text(css("#to-tell"), "Now: Sunday")
    for target in ["See who to invite", "Invited (4)"] { tab.click(target) }
    expect not party.is_told_by(tab, "Rosa")
    expect party.is_told_by(tab, "Rosa")
    tab.reload()
    expect party.is_told_by(tab, "Ida")
  })
}

test "a change to one night doesn't stop the same guest's Told for another"
    with scenarios, test_tabs {
  play(() => {
    party = friday_party()
    later = Party { ..party, night: post_night(party.olga, evening(12), ["saturn"]) }
    log_invitation(party.ann, later.night, party.rosa)
    later.move_to(evening(13))
    party.move_to(saturday)
    tab = party.ann.open_tab("/")
    expect tab.texts(css("#to-tell h3")) == ["Rosa", "Ida", "Sam", "Rosa"]

    party.move_to(sunday)
    wait(5s)
    tab.click(css("#to-tell li:last-child button", text: "Told"))
    expect later.invitation(party.rosa).heard_start == evening(13)
    expect not party.is_told_by(tab, "Rosa")
  })
}

type Step =
  | move_on
  | move_back
  | pause
  | press_for_lev
  | look_away
  | toggle_contact
  | olga_tells
  | ann_presses

test "Told is stopped exactly if it has had another night beside it, since a stop or a telling" (
  is_first_screen: Bool,
  steps: [Step; 10],
) with scenarios, test_tabs {
  set_time_limit(2m)
  days = [friday, saturday, sunday]
  play(() => {
    party = friday_party()
    _ = invite_new(party.ann, party.night, "Lev", :awaited)
    party.move_to(saturday)
    tab = if is_first_screen { party.ann.open_tab("/") } else { party.invited_list(party.ann) }
    var day = 1, may_contact = true, shown = Set.of([1])
    for step in steps[..] + [Step.ann_presses] {
      is_listed = to_tell(party.ann).has("Rosa")
      match step {
        :move_on | :move_back => {
          day = (day + if step is :move_on { 1 } else { 2 }) % 3
          party.move_to(days[day])
        }
        :pause => {
          tab.hide()  // A tab that's showing would ask for news every two seconds.
          wait(11m)
          tab.show()
        }
        :press_for_lev => if tab.is_visible("Told: Lev") { tab.click("Told: Lev") }
        :look_away => {
          tab.click("Sky list")
          tab.back()
        }
        :toggle_contact => {
          may_contact = not may_contact
          change_details(party.olga, party.rosa, it => it.may_contact = may_contact)
        }
        :olga_tells if is_listed => {
          tell(party.olga, "Rosa")
          shown = Set()
        }
        :ann_presses if is_listed => {
          expect party.is_told_by(tab, "Rosa") == (shown.size == 1)
          shown = Set()
        }
        else => {}
      }

      wait(2s)
      if to_tell(party.ann).has("Rosa") { shown.add(day) }
    }
  })
}

// ## Undo and replies

// Olga tells Rosa of Sunday, while Ann's Invited list still has her own Told of Saturday.
fn Party.overtake_told(self) -> BrowserTab {
  @move_to(saturday)
  tell(@ann, "Rosa")
  tab = @invited_list(@ann)
  @move_to(sunday)
  tell(@olga, "Rosa")
  wait(5s)
  expect tab.has_text(css("#invited"), "Told by Olga")
  tab
}

test "Undo is stopped once if someone else's Told came while its row was on the screen"
    with scenarios, test_tabs {
  play(() => {
    party = friday_party()
    tab = party.overtake_told()
    for heard in [sunday, saturday] {
      tab.click("Undo Told: Rosa")
      expect party.invitation(party.rosa).heard_start == heard
    }
  })
}

type Meanwhile = nothing | long_wait | undone_first

// The same for Rosa and Ida, and Ann then gets past the stop on Ida's reply.
fn Party.overtake_two_tolds(self, meanwhile: Meanwhile) -> BrowserTab {
  @move_to(saturday)
  for name in ["Rosa", "Ida"] { tell(@ann, name) }
  tab = @invited_list(@ann)
  if meanwhile is :undone_first {
    @undo_for_rosa()
    wait(5s)
  }

  @move_to(sunday)
  for name in ["Rosa", "Ida"] { tell(@olga, name) }
  wait(if meanwhile is :long_wait { 11m } else { 5s })
  for _ in 0..2 { tab.click("Ida: Coming") }
  tab
}

test "Undo is stopped once after someone else's Told, whatever came in between"
    with scenarios, test_tabs {
  play(() => {
    party = friday_party()
    tab = party.overtake_two_tolds(each(Meanwhile.all))
    for is_undone in [false, true] {
      tab.click("Undo Told: Rosa")
      expect to_tell(party.ann).has("Rosa") == is_undone
    }
  })
}

test "a reply is stopped once after someone else told of another start, whatever came in between"
    with scenarios, test_tabs {
  play(() => {
    party = friday_party()
    tab = party.overtake_two_tolds(each(Meanwhile.all))
    for reply in [Reply.awaited, :coming] {
      tab.click("Rosa: Coming")
      expect party.invitation(party.rosa).reply == reply
    }
  })
}

test "Undo and a reply each have a stop of their own, which a double tap doesn't get past"
    with scenarios, test_tabs {
  play(() => {
    party = friday_party()
    tab = party.overtake_told()
    tab.double_click("Undo Told: Rosa")
    expect party.invitation(party.rosa).told?.by_name == "Olga"
    tab.double_click("Rosa: Coming")
    expect party.invitation(party.rosa).reply is :awaited
    tab.click("Rosa: Coming")
    expect party.invitation(party.rosa).reply is :coming
  })
}

test "neither Undo nor a reply is stopped once the greeter has been to another screen"
    with scenarios, test_tabs {
  is_undo = each(false, true)
  play(() => {
    party = friday_party()
    tab = party.overtake_told()
    tab.click("Sky list")
    tab.back()
    tab.click(if is_undo { "Undo Told: Rosa" } else { "Rosa: Coming" })
    rosa = party.invitation(party.rosa)
    if is_undo {
      expect (rosa.heard_start, rosa.told?.by_name) == (saturday, "Ann")
    } else {
      expect rosa.reply is :coming
    }
  })
}

test "an Undo or a reply that the server refuses isn't then stopped as well"
    with scenarios, test_tabs {
  button = each("Undo Told: Rosa", "Rosa: Coming")
  play(() => {
    party = friday_party()
    party.move_to(saturday)
    tell(party.ann, "Rosa")
    tab = party.invited_list(party.ann)
    tab.set_network(:late_request(3s))
    tab.click(button)
    party.move_to(sunday)
    tell(party.olga, "Rosa")
    wait(20s)
    tab.set_network(:ok)
    before = party.invitation(party.rosa)
    expect (before.heard_start, before.reply) == (sunday, :awaited)
    tab.click(button)
    expect party.invitation(party.rosa) != before
  })
}

test "a guest's greeter can undo an organizer's Told, and the row's other buttons take one tap"
    with scenarios, test_tabs {
  play(() => {
    party = friday_party()
    party.move_to(saturday)
    tell(party.olga, "Ida")
    party.move_to(each(friday, sunday))
    tab = party.invited_list(party.ann)
    tab.click("Undo Told: Ida")
    expect party.invitation(party.ida).told is none
    if tab.is_visible("Told: Ida") { tab.click("Told: Ida") }
    tab.click("Ida: Coming")
    expect party.invitation(party.ida).reply is :coming
  })
}
