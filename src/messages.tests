// The messages that greeters send: an invitation, and one about a change. A draft follows the
// night. A greeter's own words don't, so they carry a warning.
import calls { Seen }
import email { Email }
import test_tabs { BrowserTab, css }
import server/scenarios { wait }
import ../share/situation { News }
import ./helpers/accounts { greeter, organizer }
import ./helpers/actions {
  call_night_off, change_details, change_plan, hold_night, log_invitation, plan_for, post_night,
  record_newcomer, report_seen, tell,
}
import ./helpers/dialogs { ways_to_send, write_to }
import ./helpers/party { Party, friday_party }
import ./helpers/times { an_hour_ago, days_ago, evening, friday, saturday, sunday }
import ./main { play }
import ./newcomers
import ./nights

fn warnings(tab: BrowserTab) -> List<Text> { tab.texts(css("dialog [role=alert]")) }

// ## Drafts

test "a greeter invites someone, and gets a message about their wishes" with scenarios, test_tabs {
  play(() => {
    (boss, ann) = (organizer(), greeter("Ann"))
    ida = record_newcomer(ann, "Ida", ["saturn", "moon", "comet", "orion"])
    change_details(
      ann,
      ida,
      it => (it.email, it.phone) = (Email.read("ida@example.com"), "555 0101"),
    )
    _ = hold_night(boss, days_ago(9), ["saturn", "moon"], seen: ["moon"], guests: [ida])
    tab = ann.open_tab("/nights/{post_night(boss, evening(5), ["moon", "orion", "saturn"])}")
    tab.click("Invite Ida")
    expect tab.value("Message") == """
      Hi Ida,

      You wanted to see Saturn's rings and the Orion Nebula. Your next chance is on Friday, Mar 5 at 8:00 PM. We owe you a clear sky!

      We'll be at Hilltop.

      Can you come?
      Ann
      """

    tab.type("Message", "Q&A?")
    expect tab.attribute("Email", "href") is some(link)
      and link.starts_with("mailto:ida@example.com?subject=Come")
      and link.ends_with("&body=Q%26A%3F")
    expect tab.attribute("Text", "href")?.starts_with("sms:5550101") == true
    tab.click("Copy")
    expect tab.copied() == "Q&A?"
    tab.click("Done")
    expect tab.texts(css("[role=tab]")) == ["To invite (0)", "Invited (1)", "Check-in (0)"]
  })
}

test "an invitation has the night's note, and only Copy for someone with no contact details"
    with scenarios, test_tabs {
  play(() => {
    party = friday_party()
    party.replan(it => it.note = "Bring a chair.")
    lev = record_newcomer(party.ann, "Lev", ["saturn"])
    tab = party.ann.open_tab("/nights/{party.night}")
    tab.click("Invite Lev")
    expect tab.value("Message").lines().has("We'll be at Miller's Field. Bring a chair.")
    expect tab.is_visible("Copy") and ways_to_send(tab) == 1
    tab.visit("/newcomers/{lev}")
    expect tab.texts(css(".contact")) == ["No contact details"]
  })
}

// The subject of Ann's email to Rosa.
fn subject(party: Party) -> Text {
  tab = party.invited_list(party.ann)
  tab.click("Write to Rosa")
  link = tab.attribute("Email", "href") else panic("Rosa has an address")
  encoded = link.cut_text("?subject=").1 else panic("the link has a subject")
  encoded.cut('&').0.replace("%20", " ").replace("%2C", ",")
}

test "an email's subject says what has happened, by the day that its guest last heard"
    with scenarios, test_tabs {
  play(() => {
    party = friday_party()
    expect subject(party) == "Come and look up with us on Friday, Mar 5"
    party.move_to(saturday)
    expect subject(party) == "Our night on Friday, Mar 5 has moved"
    party.call_off()
    expect subject(party) == "Our night on Friday, Mar 5 is off"
    tell(party.olga, "Rosa")
    party.put_back_on()
    expect subject(party) == "Our night is back on, on Saturday, Mar 6"
  })
}

type SinceInviting = declined | called_off | ended | moved

test "an open invitation follows whatever happens to its night or its guest"
    with scenarios, test_tabs {
  (event, is_reworded) = (each(SinceInviting.all), each(false, true))
  play(() => {
    boss = organizer()
    night = post_night(boss, an_hour_ago, ["saturn"])
    ida = record_newcomer(boss, "Ida", ["saturn"])
    change_details(
      boss,
      ida,
      it => (it.email, it.phone) = (Email.read("i@example.com"), "555 0101"),
    )
    tab = boss.open_tab("/nights/{night}?tab=invite")
    tab.click("Invite Ida")
    if is_reworded { tab.type("Message", "Come today!") }
    expect tab.count(css("dialog [role=alert]")) == 0

    match event {
      :declined => change_details(boss, ida, it => it.may_contact = false)
      :called_off => call_night_off(boss, night)
      :ended => report_seen(boss, night, [])
      :moved => change_plan(boss, night, it => it.starts = evening(6))
    }

    wait(5s)
    expected: List<Text> = match event {
      :declined => ["Don't send this. They've asked not to be contacted."]
      :called_off => ["Don't send this. The night was called off."]
      :ended => ["Don't send this. The night is over."]
      :moved if is_reworded => [
        "The night has changed. It's now on Saturday, Mar 6 at 8:00 PM, at Hilltop.",
      ]
      :moved => []
    }

    expect warnings(tab) == expected
    expect ["Email", "Text", "Copy"].all(way => tab.is_visible(way) == (event is :moved))
    if is_reworded {
      expect tab.value("Message") == "Come today!"
    } else if event is :moved {
      expect tab.value("Message").contains("Saturday, Mar 6")
    }
  })
}

type SinceChange = moved | relocated | called_off | held | undone | told | declined | removed

test "an open message about a change follows whatever happens next" with scenarios, test_tabs {
  (event, is_reworded) = (each(SinceChange.all), each(false, true))
  play(() => {
    party = friday_party()
    party.move_to(an_hour_ago)
    tab = write_to(party.bo, "Tess")
    if is_reworded { tab.type("Message", "Come today!") }
    expect tab.count(css("dialog [role=alert]")) == 0 and ways_to_send(tab) == 3

    match event {
      :moved => party.move_to(sunday)
      :relocated => party.replan(it => it.place = "Hilltop")
      :called_off => party.call_off()
      :held => report_seen(party.olga, party.night, [])
      :undone => party.move_to(friday)
      :told => tell(party.olga, "Tess")
      :declined => change_details(party.olga, party.tess, it => it.may_contact = false)
      :removed => party.olga.send(Server.newcomers.remove(party.tess, Seen.of(Text("Tess"))))
    }

    wait(5s)
    (words, warning) = match event {
      :moved => (
        "to Sunday, Mar 7",
        "The night has changed. It's now on Sunday, Mar 7 at 8:00 PM, at Miller's Field.",
      )
      :relocated => (
        "from Friday, Mar 5 at 8:00 PM, at Miller's Field, to Monday, Mar 1 at 8:00 AM, at Hilltop.",
        "The night has changed. It's now on Monday, Mar 1 at 8:00 AM, at Hilltop.",
      )
      :called_off => ("is off.", "The night has changed. It's now called off.")
      :held => (
        "already been held.",
        "The night has already been held, on Monday, Mar 1 at 8:00 AM, at Miller's Field.",
      )
      :declined => ("to Monday", "Don't send this. They've asked not to be contacted.")
      :removed => ("to Monday", "Don't send this. They've been removed from the newcomers.")
      else => ("to Monday", "Don't send this. They no longer need telling.")
    }

    may_send = event is :moved | :relocated | :called_off | :held
    expect ways_to_send(tab) == if may_send { 3 } else { 0 }
    expect tab.texts(css("[role=alert]")).join("|")
      == if may_send and not is_reworded { "" } else { warning }
    expect tab.value("Message").contains(if is_reworded { "Come today!" } else { words })
  })
}

// ## A greeter's own words

test "a reworded message isn't lost when its dialog closes" with scenarios, test_tabs {
  play(() => {
    boss = organizer()
    _ = record_newcomer(boss, "Ida", ["saturn"])
    tab = boss.open_tab("/nights/{post_night(boss, evening(5), ["saturn"])}")
    tab.click("Invite Ida")
    tab.type("Message", "Ida, bring your grandson!")
    tab.press("escape")
    tab.click("Invited (1)")
    tab.click("Write to Ida")
    expect tab.value("Message") == "Ida, bring your grandson!"
  })
}

test "each invitation keeps its own words, wherever the greeter goes meanwhile"
    with scenarios, test_tabs {
  uses_escape = each(false, true)
  play(() => {
    boss = organizer()
    ids = [record_newcomer(boss, "Ida", ["saturn"]), record_newcomer(boss, "Kai", ["saturn"])]
    for (day, place) in [(5, "Pier"), (6, "Dome")] {
      night = boss.send(Server.nights.post(plan_for(evening(day), ["saturn"], place)))
      for id in ids { log_invitation(boss, night, id) }
    }

    tab = boss.open_tab("/")
    for is_back in [false, true] {
      for (place, name) in [("Pier", "Ida"), ("Pier", "Kai"), ("Dome", "Ida")] {
        for target in ["Nights", place, "Invited (2)", "Write to {name}"] { tab.click(target) }
        own_words = "See you at the {place}, {name}."
        if is_back {
          expect tab.value("Message") == own_words
        } else {
          expect tab.value("Message").starts_with("Hi {name},")
          tab.type("Message", own_words)
        }

        if uses_escape { tab.press("escape") } else { tab.click("Done") }
      }
    }
  })
}

test "a reworded message is kept until its guest is told, and apart from any other"
    with scenarios, test_tabs {
  play(() => {
    party = friday_party()
    party.move_to(saturday)
    tab = write_to(party.ann, "Rosa")
    tab.type("Message", "Saturday instead?")
    expect tab.attribute("Email", "href")?.ends_with("&body=Saturday%20instead%3F") == true
    tab.press("escape")
    tab.click("Write to Ida")
    expect tab.value("Message").starts_with("Hi Ida,")
    for target in ["Done", "Nights", "Home", "Write to Rosa"] { tab.click(target) }
    expect tab.value("Message") == "Saturday instead?"

    for target in ["Done", "Told: Rosa"] { tab.click(target) }
    party.move_to(sunday)
    wait(5s)
    tab.click("Write to Rosa")
    expect tab.value("Message").contains("from Saturday, Mar 6 at 8:00 PM to Sunday, Mar 7")
  })
}

test "an invitation that was corrected for a move warns once the night moves back"
    with scenarios, test_tabs {
  play(() => {
    party = friday_party()
    _ = record_newcomer(party.ann, "Lev", ["saturn"])
    tab = party.ann.open_tab("/nights/{party.night}")
    tab.click("Invite Lev")
    tab.type("Message", "Come Friday")
    party.move_to(saturday)
    wait(5s)
    tab.type("Message", "Come Saturday")
    party.move_to(friday)
    wait(5s)
    expect warnings(tab)
      == ["The night has changed. It's now on Friday, Mar 5 at 8:00 PM, at Miller's Field."]
  })
}

test "a message that was corrected for a call-off warns once the night is back on"
    with scenarios, test_tabs {
  play(() => {
    party = friday_party()
    party.move_to(saturday)
    tab = party.ann.open_tab("/")
    tab.click("Write to Rosa")
    tab.type("Message", "Come Saturday")
    party.call_off()
    wait(5s)
    tab.type("Message", "It is off")
    party.put_back_on()
    wait(5s)
    expect warnings(tab)
      == ["The night has changed. It's now on Saturday, Mar 6 at 8:00 PM, at Miller's Field."]
  })
}

fn described(night: News) -> Text {
  if not night.is_on { return "called off" }
  day = if night.starts == friday { "Friday, Mar 5" } else { "Saturday, Mar 6" }
  "on {day} at 8:00 PM, at {night.place}"
}

// Each step changes one thing about the night, which a later one may change back.
type Aspect = start | place | being_on

test "a reworded message warns, unless the night stood just so at every edit" (
  is_invitation: Bool,
  steps: [(Aspect, Bool); 6],
) with scenarios, test_tabs {
  set_time_limit(2m)
  play(() => {
    party = friday_party()
    as_invited = News { starts: friday, place: "Miller's Field", is_on: true }
    var night = copy as_invited, at_edits = List<News>()
    if not is_invitation {
      party.move_to(saturday)
      night.starts = saturday
    }

    tab = party.invited_list(party.ann)
    tab.click("Write to Rosa")
    for i, (aspect, is_edited) in steps {
      if is_edited {
        tab.type("Message", "Edit {i}")
        at_edits.push(night)
      }

      match aspect {
        :start => night.starts = if night.starts == friday { saturday } else { friday }
        :place => night.place = if night.place == "Pier" { "Miller's Field" } else { "Pier" }
        :being_on => night.is_on = not night.is_on
      }

      party.replan(it => (it.starts, it.place) = (night.starts, night.place))
      if night.is_on { party.put_back_on() } else { party.call_off() }
      wait(2s)

      expected: List<Text> = if is_invitation and not night.is_on {
        ["Don't send this. The night was called off."]
      } else if not is_invitation and night == as_invited {
        ["Don't send this. They no longer need telling."]
      } else if at_edits.all(it => it == night) {
        []
      } else {
        ["The night has changed. It's now {described(night)}."]
      }

      expect warnings(tab) == expected
    }
  })
}
