// README.md's example, step by step.
import test_tabs { css, open_tab }
import server/scenarios
import ./helpers/accounts { sign_in_by_form }
import ./main { play }

test "README.md's steps lead from an empty club to someone who is ready to ask"
    with scenarios, test_tabs {
  play(() => {
    tab = open_tab("/")
    sign_in_by_form(tab, "admin", "a-password")

    tab.click("Record a newcomer")
    tab.type("Name", "Rosa")
    for target in ["Saturn's rings", "Save newcomer"] { tab.click(target) }
    expect tab.is_visible("Still hoping")

    for target in ["Nights", "Post a night"] { tab.click(target) }
    tab.type("Starts", "2027-03-01T08:00")
    tab.type("Place", "Hilltop")
    tab.click(css(".tile", showing: "Saturn's rings"))
    for target in ["Post night", "To invite (1)", "Invite Rosa"] { tab.click(target) }
    expect tab.value("Message").starts_with("Hi Rosa,")

    for target in ["Done", "Check-in (0)", "Rosa came"] { tab.click(target) }
    for target in ["Record what was seen", "Saturn's rings", "Save sky report"] {
      tab.click(target)
    }

    tab.click("Home")
    expect tab.texts(css(".stats div")).has("Ready to ask 1")
    expect tab.texts(css("#ready h2, #ready h3")) == ["Ready to be asked about joining", "Rosa"]
  })
}
