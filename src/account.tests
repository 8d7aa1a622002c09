import test_tabs { css, open_tab }
import server/scenarios { anonymous, checkpoint }
import ./helpers/accounts { invited, mailed_code, post_join, sign_in_by_form, signed_in }
import ./main { play }

test "signing in takes the right password, which its owner can change" with scenarios, test_tabs {
  play(() => {
    (_, tab) = (invited("ann"), open_tab("/"))
    sign_in_by_form(tab, "ann", "a-wrong-one")
    expect tab.is_visible("Those details don't match an account.")
    sign_in_by_form(tab, "ann", "a-password")
    tab.visit("/account")
    tab.type("Current password", "a-password")
    tab.type("New password", "another-password")
    tab.click("Change password")
    expect tab.is_visible("Your password has been changed.")
  })
}

test "nobody joins without the code that was mailed to their address" with scenarios {
  play(() => {
    since = checkpoint()
    _ = post_join("ann", none)
    expect post_join("bo", mailed_code("ann", since)).contains("That code is wrong")
    expect anonymous().send(Server.account.sign_in("bo@example.com", "a-password")) fails _
  })
}

test "the first organizer can put their own name on their account" with scenarios, test_tabs {
  play(() => {
    tab = signed_in("admin").open_tab("/account")
    tab.type("Your name", "Maria Mitchell")
    tab.click("Save name")
    expect tab.has_text(css(".me"), "Maria Mitchell")
  })
}

test "red light stays on through a reload, until it's switched off" with scenarios, test_tabs {
  play(() => {
    tab = signed_in("admin").open_tab("/")
    tab.click("Red light")
    tab.reload()
    expect tab.count(css(".red-light")) == 1
    tab.click("Red light")
    expect tab.count(css(".red-light")) == 0
  })
}
