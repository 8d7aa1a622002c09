// The people who use the app in a scene, and how they get their accounts.
//
// `Server.FILE.NAME(…)` makes the call that the page would. A client's `send` sends it and returns
// the result, or fails as it would on the page. `post_call` returns the whole reply.
import test_tabs { BrowserTab }
import server/scenarios {
  Checkpoint, Reply, TestClient, anonymous, as_user, becomes_true, checkpoint, last_as_reply,
}
import ../account
import ../reset
import ../roles { Role }
import ../team

// The settings in `play` add this organizer.
pub fn organizer() -> TestClient { signed_in("admin") }

pub fn greeter(name: Str) -> TestClient { invited(name, :greeter).0 }

// Returns someone whom the organizer has added, and their account's id.
pub fn invited(name: Str, role: Role = :greeter) -> (TestClient, Text) {
  boss = organizer()
  use_link(send_link(boss, name, role))
  (signed_in(name), id_of(boss, name))
}

// Returns the link's code.
pub fn send_link(sender: TestClient, name: Str, role: Role) -> Text {
  since = checkpoint()
  sender.send(Server.team.invite(name, "{name.lower_ascii()}@example.com", role))
  mailed_code(name, since)
}

pub fn use_link(code: Str) {
  anonymous().send(Server.reset.set_password(code, "a-password"))
}

pub fn id_of(boss: TestClient, name: Str) -> Text {
  address = "{name.lower_ascii()}@example.com"
  copy (boss.send(Server.team.list()).first_where(it => it.email == address)
    else panic("unlisted")).id
}

// Someone who has created an account, and is waiting to be let in.
pub fn joined(name: Str) -> TestClient {
  since = checkpoint()
  _ = post_join(name, none)
  as_user(name).with_login(post_join(name, mailed_code(name, since)))
}

pub fn post_join(name: Str, code: Text?) -> Reply {
  anonymous().post_call(Server.account.join(name, "{name}@example.com", "a-password", code))
}

// Returns the code in the newest mail to them, which starts with that or with a link that ends in
// it.
pub fn mailed_code(name: Str, since: Checkpoint) -> Text {
  to_them: Text = "MAIL {name.lower_ascii()}@example.com"
  expect becomes_true(20s, () => not since.outgoing_calls(to_them).is_empty())
  line = copy last_as_reply(since.outgoing_calls(to_them)).body.lines()[0]
  Text(line.cut('#').1 else line)
}

pub fn signed_in(name: Str) -> TestClient {
  signing_in = Server.account.sign_in("{name}@example.com", "a-password")
  as_user(name).with_login(anonymous().post_call(signing_in))
}

pub fn join_by_form(tab: BrowserTab, name: Str) {
  tab.click("Create an account")
  tab.type("Email", "{name}@example.com")
  tab.type("Name", name)
  tab.type("Password", "a-password")
  since = checkpoint()
  tab.click("Join")
  tab.type("Code", mailed_code(name, since))
  tab.click("Join")
}

pub fn sign_in_by_form(tab: BrowserTab, name: Str, password: Str) {
  tab.type("Email", "{name}@example.com")
  tab.type("Password", password)
  tab.click("Sign in")
}
