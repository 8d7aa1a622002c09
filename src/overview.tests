import test_tabs { css }
import server/scenarios
import ./main { play }
import ./sample_club { busy_club }
import ./team { organizer }

test "the first screen of a new club says how to begin" with scenarios, test_tabs {
  play(() => {
    tab = organizer().open_tab("/")
    expect tab.is_visible("No night is coming up") and tab.is_visible("Post a night")
    expect tab.texts(css(".stats dd")) == ["0", "0 of 0", "0", "0"]
  })
}

test "the first screen has the next night, the figures and who to talk to"
    with scenarios, test_tabs {
  play(() => {
    club = busy_club()
    tab = club.ann.open_tab("/")

    // Wednesday's night was called off, so Friday's is next.
    expect tab.texts(css(".hero h2")) == ["Next night: Friday, Mar 5"]
    expect tab.texts(css("#turnout")) == ["6 to invite · 3 invited · 1 coming"]
    expect tab.texts(css(".stats dd")) == ["11", "4 of 23", "2", "1"]
    expect tab.texts(css("#ready h3")) == ["Kai Lindqvist", "Mia Tran"]
    expect tab.texts(css("#asked h3")) == ["Noor Haddad"]
    expect tab.texts(css("#unanswered h3")) == ["Sam Whitefeather"]
    expect tab.texts(css(".reminder"))
      == ["Friday, Feb 26 has no sky report yet, so it hasn't met any wishes."]

    tab.click("I asked: Kai Lindqvist")
    tab.click("They joined: Noor Haddad")
    tab.click("Sam Whitefeather: Coming")
    expect tab.texts(css("#ready h3")) == ["Mia Tran"]
      and tab.texts(css("#asked h3")) == ["Kai Lindqvist"]
    expect tab.texts(css("#turnout")) == ["5 to invite · 3 invited · 2 coming"]
    expect tab.count(css("#unanswered")) == 0

    office = club.boss.open_tab("/")
    office.click("Record what was seen")
    office.click("Jupiter's moons")
    office.click("Save sky report")
    office.click("Home")
    expect office.texts(css("#ready h3")) == ["Mia Tran", "Pia Kowalski"]
    expect office.count(css(".reminder")) == 0
  })
}
