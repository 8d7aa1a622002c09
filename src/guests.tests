// Inviting people through the page.
import calls
import email { Email }
import test_tabs { becomes_true, css }
import server/scenarios { wait }
import ./helpers/accounts { greeter, organizer }
import ./helpers/actions {
  call_night_off, change_details, change_plan, hold_night, log_invitation, plan_for, post_night,
  record_newcomer, report_seen,
}
import ./helpers/times { an_hour_ago, days_ago, evening }
import ./main { play }
import ./nights

test "a greeter invites someone, and gets a message about their wishes" with scenarios, test_tabs {
  play(() => {
    (boss, ann) = (organizer(), greeter("Ann"))
    ida = record_newcomer(ann, "Ida", ["saturn", "moon", "comet", "orion"])
    change_details(
      ann,
      ida,
      it => (it.email, it.phone) = (Email.read("ida@example.com"), "555 0101"),
    )
    _ = hold_night(boss, days_ago(9), ["saturn", "moon"], seen: ["moon"], guests: [ida])
    tab = ann.open_tab("/nights/{post_night(boss, evening(5), ["moon", "orion", "saturn"])}")
    tab.click("Invite Ida")
    expect tab.value("Message") == """
      Hi Ida,

      You wanted to see Saturn's rings and the Orion Nebula. Your next chance is on Friday, Mar 5 at 8:00 PM. We owe you a clear sky!

      We'll be at Hilltop.

      Can you come?
      Ann
      """

    tab.type("Message", "Q&A?")
    expect tab.attribute("Email", "href") is some(link)
      and link.starts_with("mailto:ida@example.com?subject=Come")
      and link.ends_with("&body=Q%26A%3F")
    expect tab.attribute("Text", "href")?.starts_with("sms:5550101") == true
    tab.click("Copy")
    expect tab.copied() == "Q&A?"
    tab.click("Done")
    expect tab.texts(css("[role=tab]")) == ["To invite (0)", "Invited (1)", "Check-in (0)"]
  })
}

test "greeters log replies, take back an invitation and check guests in" with scenarios, test_tabs {
  play(() => {
    (ann, bo) = (greeter("Ann"), greeter("Bo"))
    night = post_night(organizer(), evening(1), ["saturn"])
    for name in ["Ida", "Jo", "Kai"] {
      log_invitation(bo, night, record_newcomer(bo, name, ["saturn"]))
    }

    _ = record_newcomer(ann, "Lev", ["mars"])

    tab = ann.open_tab("/nights/{night}")
    tab.type("Invite someone else", "lev")
    tab.press("enter")
    expect tab.value("Message").contains("you'd be very welcome")
    tab.click("Done")
    tab.click("Invited (4)")
    tab.click("Ida: Coming")
    tab.click("Jo: Coming")
    expect tab.texts(css("#replies")) == ["No reply: 2 · Coming: 2 · Can't come: 0"]
    expect tab.texts(css("#invited [aria-pressed=true]"))
      == ["Coming", "Coming", "No reply", "No reply"]
    expect tab.texts(css(".byline"))[2..]
      == ["Invited by Bo on Mar 1", "Invited by Ann on Mar 1 Write Take back"]

    tab.click("Take back: Lev")
    tab.click("Take it back")
    expect tab.texts(css("#invited h3")) == ["Ida", "Jo", "Kai"]

    wait(10h)
    tab.visit("/nights/{night}")
    tab.click("Jo came")
    expect tab.is_visible("Check-in (1)") and not tab.is_checked("Ida came")
  })
}

test "of two greeters who both see someone as free, the second is told and gets no message"
    with scenarios, test_tabs {
  play(() => {
    (ann, bo) = (greeter("Ann"), greeter("Bo"))
    address = "/nights/{post_night(organizer(), evening(5), ["saturn"])}"
    _ = record_newcomer(ann, "Ida", ["saturn"])
    (fast, slow) = (ann.open_tab(address), bo.open_tab(address))
    slow.set_network(:late_request(2s))
    slow.click("Invite Ida")
    fast.click("Invite Ida")
    expect becomes_true(10s, () => slow.is_visible("Ann has already invited them to this night."))
    expect fast.is_visible("Message") and not slow.is_visible("Message")
  })
}

test "after an invitation is taken back, other greeters see who can invite, in place of Invite"
    with scenarios, test_tabs {
  play(() => {
    (olga, ann, bo) = (organizer(), greeter("Ann"), greeter("Bo"))
    (friday, saturday) =
      (post_night(olga, evening(5), ["saturn"]), post_night(olga, evening(6), ["saturn"]))
    log_invitation(ann, friday, record_newcomer(ann, "Ida", ["saturn"]))
    _ = record_newcomer(ann, "Kai", ["saturn"])
    (office, other) =
      (olga.open_tab("/nights/{friday}?tab=invited"), bo.open_tab("/nights/{friday}"))
    office.click("Take back: Ida")
    expect office.is_visible("Afterward, only Ann can invite Ida to this night.")
    office.click("Take it back")
    office.click("To invite (2)")
    wait(5s)
    for tab in [office, other] {
      expect tab.texts(css("#suggestions h3")) == ["Ida", "Kai"] and tab.is_visible("Invited (0)")
      expect tab.texts(css("#suggestions > li > small, #suggestions button"))
        == ["Only Ann can invite them to this night", "Invite"]
    }

    other.type("Invite someone else", "ida")
    other.press("enter")
    expect other.is_visible("Only Ann can invite them to this night.")
      and not other.is_visible("Message")
    expect bo.open_tab("/nights/{saturday}").is_visible("Invite Ida")

    own = ann.open_tab("/nights/{friday}")
    own.click("Invite Ida")
    expect own.value("Message").starts_with("Hi Ida,")
  })
}

test "a greeter gets their message, whatever the network does" with scenarios, test_tabs {
  play(() => {
    (ann, night) = (greeter("Ann"), post_night(organizer(), evening(5), ["saturn"]))
    _ = record_newcomer(ann, "Ida", ["saturn"])
    tab = ann.open_tab("/nights/{night}")
    tab.set_network(each(:lost_request(1), :lost_reply(1), :repeat(5s)))
    tab.click("Invite Ida")
    wait(45s)
    expect tab.is_visible("Message") and not tab.screen().contains("already invited")
  })
}

test "an open message isn't offered for sending once they've declined contact"
    with scenarios, test_tabs {
  play(() => {
    boss = organizer()
    ida = record_newcomer(boss, "Ida", ["saturn"])
    tab = greeter("Ann").open_tab("/nights/{post_night(boss, evening(5), ["saturn"])}")
    tab.click("Invite Ida")
    change_details(boss, ida, it => it.may_contact = false)
    wait(5s)
    expect not tab.is_visible("Copy")
  })
}

type News = declined | called_off | ended | moved

test "an open message follows whatever happens to its night or its guest"
    with scenarios, test_tabs {
  (news, is_reworded) = (each(News.all), each(false, true))
  play(() => {
    boss = organizer()
    night = post_night(boss, an_hour_ago, ["saturn"])
    ida = record_newcomer(boss, "Ida", ["saturn"])
    change_details(
      boss,
      ida,
      it => (it.email, it.phone) = (Email.read("i@example.com"), "555 0101"),
    )
    tab = boss.open_tab("/nights/{night}?tab=invite")
    tab.click("Invite Ida")
    if is_reworded { tab.type("Message", "Come today!") }
    expect tab.count(css("dialog [role=alert]")) == 0

    match news {
      :declined => change_details(boss, ida, it => it.may_contact = false)
      :called_off => call_night_off(boss, night)
      :ended => report_seen(boss, night, [])
      :moved => change_plan(boss, night, it => it.starts = evening(6))
    }

    wait(5s)
    warnings: List<Text> = match news {
      :declined => ["Don't send this. They've asked not to be contacted."]
      :called_off => ["Don't send this. The night was called off."]
      :ended => ["Don't send this. The night is over."]
      :moved if is_reworded => [
        "The night has changed. It's now on Saturday, Mar 6 at 8:00 PM, at Hilltop.",
      ]
      :moved => []
    }

    expect tab.texts(css("dialog [role=alert]")) == warnings
    expect ["Email", "Text", "Copy"].all(way => tab.is_visible(way) == (news is :moved))
    if is_reworded {
      expect tab.value("Message") == "Come today!"
    } else if news is :moved {
      expect tab.value("Message").contains("Saturday, Mar 6")
    }
  })
}

test "a reworded message isn't lost when its dialog closes" with scenarios, test_tabs {
  play(() => {
    boss = organizer()
    _ = record_newcomer(boss, "Ida", ["saturn"])
    tab = boss.open_tab("/nights/{post_night(boss, evening(5), ["saturn"])}")
    tab.click("Invite Ida")
    tab.type("Message", "Ida, bring your grandson!")
    tab.press("escape")
    tab.click("Invited (1)")
    tab.click("Write to Ida")
    expect tab.value("Message") == "Ida, bring your grandson!"
  })
}

test "each invitation keeps its own words, wherever the greeter goes meanwhile"
    with scenarios, test_tabs {
  uses_escape = each(false, true)
  play(() => {
    boss = organizer()
    ids = [record_newcomer(boss, "Ida", ["saturn"]), record_newcomer(boss, "Kai", ["saturn"])]
    for (day, place) in [(5, "Pier"), (6, "Dome")] {
      night = boss.send(Server.nights.post(plan_for(evening(day), ["saturn"], place)))
      for id in ids { log_invitation(boss, night, id) }
    }

    tab = boss.open_tab("/")
    for is_back in [false, true] {
      for (place, name) in [("Pier", "Ida"), ("Pier", "Kai"), ("Dome", "Ida")] {
        for target in ["Nights", place, "Invited (2)", "Write to {name}"] { tab.click(target) }
        own_words = "See you at the {place}, {name}."
        if is_back {
          expect tab.value("Message") == own_words
        } else {
          expect tab.value("Message").starts_with("Hi {name},")
          tab.type("Message", own_words)
        }

        if uses_escape { tab.press("escape") } else { tab.click("Done") }
      }
    }
  })
}
