import test_tabs { css }
import server/scenarios
import ./helpers/accounts { organizer }
import ./helpers/actions {
  came, change_details, hold_night, log_invitation, post_night, record_newcomer,
}
import ./helpers/sample_club { busy_club }
import ./helpers/times { days_ago, evening, in_an_hour }
import ./main { play }
import ./rows { Name }

test "the first screen of a new club says how to begin" with scenarios, test_tabs {
  play(() => {
    tab = organizer().open_tab("/")
    expect tab.is_visible("No night is coming up") and tab.is_visible("Post a night")
    expect tab.texts(css(".stats dd")) == ["0", "0 of 0", "0", "0"]
  })
}

test "the first screen has the next night, the figures and who to talk to"
    with scenarios, test_tabs {
  play(() => {
    club = busy_club()
    tab = club.ann.open_tab("/")

    // Wednesday's night was called off, so Friday's is next.
    expect tab.texts(css(".hero h2")) == ["Next night: Friday, Mar 5"]
    expect tab.texts(css("#turnout")) == ["6 to invite · 3 invited · 1 coming"]
    expect tab.texts(css(".stats dd")) == ["11", "4 of 23", "2", "1"]
    expect tab.texts(css("#ready h3")) == ["Kai Lindqvist", "Mia Tran"]
    expect tab.texts(css("#asked h3")) == ["Noor Haddad"]
    expect tab.texts(css("#unanswered h3")) == ["Sam Whitefeather"]
    expect tab.texts(css(".reminder"))
      == ["Friday, Feb 26 has no sky report yet, so it hasn't met any wishes."]

    tab.click("I asked: Kai Lindqvist")
    tab.click("They joined: Noor Haddad")
    tab.click("Sam Whitefeather: Coming")
    expect tab.texts(css("#ready h3")) == ["Mia Tran"]
      and tab.texts(css("#asked h3")) == ["Kai Lindqvist"]
    expect tab.texts(css("#turnout")) == ["5 to invite · 3 invited · 2 coming"]
    expect tab.count(css("#unanswered")) == 0

    office = club.boss.open_tab("/")
    office.click("Record what was seen")
    office.click("Jupiter's moons")
    office.click("Save sky report")
    office.click("Home")
    expect office.texts(css("#ready h3")) == ["Pia Kowalski", "Mia Tran"]
    expect office.count(css(".reminder")) == 0
  })
}

test "a long list shows its best few, and leads to the rest" with scenarios, test_tabs {
  play(() => {
    boss = organizer()
    var crowd = List<Text>()
    for number in 1..=27 {
      crowd.push(record_newcomer(boss, Name.of("Guest {number}") else panic("that's a name"), [
        "moon", "saturn",
      ]))
    }

    _ = hold_night(boss, days_ago(1), ["moon"], seen: ["moon"], guests: crowd[..12])
    _ = post_night(boss, evening(5), ["saturn"])
    tab = boss.open_tab("/")
    expect tab.count(css("#ready h3")) == 10
    tab.click("See all 12")
    expect tab.count(css(".row-link")) == 12

    tab.click("Home")
    tab.click("See who to invite")
    expect tab.count(css("#suggestions h3")) == 25
    tab.click("Show more")
    expect tab.texts(css("#suggestions h3"))[25..] == ["Guest 11", "Guest 12"]
  })
}

test "a walk-in isn't counted as invited, and nobody is chased who shouldn't be"
    with scenarios, test_tabs {
  play(() => {
    boss = organizer()
    night = post_night(boss, in_an_hour, ["saturn"])
    names: List<Name> = ["Arrived", "Opted out", "Silent", "Walk-in"]
    ids = names.map(name => record_newcomer(boss, name, ["saturn"]))
    for id in ids[..3] { log_invitation(boss, night, id) }
    came(boss, night, ids[0])
    came(boss, night, ids[3])
    change_details(boss, ids[1], it => it.may_contact = false)

    tab = boss.open_tab("/")
    expect tab.texts(css("#unanswered h3")) == ["Silent"]
    expect tab.texts(css("#turnout")) == ["0 to invite · 3 invited · 0 coming"]
    tab.click("Check people in")
    expect tab.texts(css("[role=tab]")) == ["To invite (0)", "Invited (3)", "Check-in (2)"]
    tab.click("Invited (3)")
    expect tab.is_visible("Write to Silent") and not tab.is_visible("Write to Opted out")
  })
}

test "of those who are ready, whoever last had a wish met is first" with scenarios {
  play(() => {
    boss = organizer()
    kai = record_newcomer(boss, "Kai", ["moon"])
    ida = record_newcomer(boss, "Ida", ["saturn", "mars"])
    _ = hold_night(boss, days_ago(9), ["saturn"], seen: ["saturn"], guests: [ida])
    _ = hold_night(boss, days_ago(5), ["moon"], seen: ["moon"], guests: [kai])
    _ = hold_night(boss, days_ago(2), ["mars"], seen: ["mars"], guests: [ida])
    expect boss.send(Server.overview.progress()).ready.map(it => it.name) == ["Ida", "Kai"]
  })
}
