// Inviting people through the page.
import test_tabs { becomes_true, css }
import server/scenarios { wait }
import ./helpers/accounts { greeter, organizer }
import ./helpers/actions { log_invitation, post_night, record_newcomer }
import ./helpers/times { evening }
import ./main { play }

test "greeters log replies, take back an invitation and check guests in" with scenarios, test_tabs {
  play(() => {
    (ann, bo) = (greeter("Ann"), greeter("Bo"))
    night = post_night(organizer(), evening(1), ["saturn"])
    for name in ["Ida", "Jo", "Kai"] {
      log_invitation(bo, night, record_newcomer(bo, name, ["saturn"]))
    }

    _ = record_newcomer(ann, "Lev", ["mars"])

    tab = ann.open_tab("/nights/{night}")
    tab.type("Invite someone else", "lev")
    tab.press("enter")
    expect tab.value("Message").contains("you'd be very welcome")
    tab.click("Done")
    tab.click("Invited (4)")
    tab.click("Ida: Coming")
    tab.click("Jo: Coming")
    expect tab.texts(css("#replies")) == ["No reply: 2 · Coming: 2 · Can't come: 0"]
    expect tab.texts(css("#invited [aria-pressed=true]"))
      == ["Coming", "Coming", "No reply", "No reply"]
    expect tab.texts(css(".byline"))[2..]
      == ["Invited by Bo on Mar 1", "Invited by Ann on Mar 1 Write Take back"]

    tab.click("Take back: Lev")
    tab.click("Take it back")
    expect tab.texts(css("#invited h3")) == ["Ida", "Jo", "Kai"]

    wait(10h)
    tab.visit("/nights/{night}")
    tab.click("Jo came")
    expect tab.is_visible("Check-in (1)") and not tab.is_checked("Ida came")
  })
}

test "of two greeters who both see someone as free, the second is told and gets no message"
    with scenarios, test_tabs {
  play(() => {
    (ann, bo) = (greeter("Ann"), greeter("Bo"))
    address = "/nights/{post_night(organizer(), evening(5), ["saturn"])}"
    _ = record_newcomer(ann, "Ida", ["saturn"])
    (fast, slow) = (ann.open_tab(address), bo.open_tab(address))
    slow.set_network(:late_request(2s))
    slow.click("Invite Ida")
    fast.click("Invite Ida")
    expect becomes_true(10s, () => slow.is_visible("Ann has already invited them to this night."))
    expect fast.is_visible("Message") and not slow.is_visible("Message")
  })
}

test "after an invitation is taken back, other greeters see who can invite, in place of Invite"
    with scenarios, test_tabs {
  play(() => {
    (olga, ann, bo) = (organizer(), greeter("Ann"), greeter("Bo"))
    (friday, saturday) =
      (post_night(olga, evening(5), ["saturn"]), post_night(olga, evening(6), ["saturn"]))
    log_invitation(ann, friday, record_newcomer(ann, "Ida", ["saturn"]))
    _ = record_newcomer(ann, "Kai", ["saturn"])
    (office, other) =
      (olga.open_tab("/nights/{friday}?tab=invited"), bo.open_tab("/nights/{friday}"))
    office.click("Take back: Ida")
    expect office.is_visible("Afterward, only Ann can invite Ida to this night.")
    office.click("Take it back")
    office.click("To invite (2)")
    wait(5s)
    for tab in [office, other] {
      expect tab.texts(css("#suggestions h3")) == ["Ida", "Kai"] and tab.is_visible("Invited (0)")
      expect tab.texts(css("#suggestions > li > small, #suggestions button"))
        == ["Only Ann can invite them to this night", "Invite"]
    }

    other.type("Invite someone else", "ida")
    other.press("enter")
    expect other.is_visible("Only Ann can invite them to this night.")
      and not other.is_visible("Message")
    expect bo.open_tab("/nights/{saturday}").is_visible("Invite Ida")

    own = ann.open_tab("/nights/{friday}")
    own.click("Invite Ida")
    expect own.value("Message").starts_with("Hi Ida,")
  })
}

test "a greeter gets their message, whatever the network does" with scenarios, test_tabs {
  play(() => {
    (ann, night) = (greeter("Ann"), post_night(organizer(), evening(5), ["saturn"]))
    _ = record_newcomer(ann, "Ida", ["saturn"])
    tab = ann.open_tab("/nights/{night}")
    tab.set_network(each(:lost_request(1), :lost_reply(1), :repeat(5s)))
    tab.click("Invite Ida")
    wait(45s)
    expect tab.is_visible("Message") and not tab.screen().contains("already invited")
  })
}
