// A night that has guests, for the scenes in which it changes.
import email { Email }
import test_tabs { BrowserTab, css }
import server/scenarios { TestClient }
import ../guests
import ../invitations { Invited }
import ../newcomers { Details }
import ../nights { Plan }
import ../outcomes
import ../rows { Name, Reply }
import ./accounts { greeter, invited }
import ./actions { call_night_off, change_plan, log_invitation, log_reply, plan_for }
import ./times { friday }

pub data Party {
  olga: TestClient,
  ann: TestClient,
  bo: TestClient,
  bo_id: Text,
  night: Text,
  rosa: Text,
  ida: Text,
  sam: Text,
  tess: Text,
}

// It's Monday. Ann has invited Rosa, Ida and Sam to Friday's night, and Bo has invited Tess.
pub fn friday_party() -> Party {
  (olga, ann, (bo, bo_id)) = (invited("Olga", :organizer).0, greeter("Ann"), invited("Bo"))
  night = olga.send(Server.nights.post(plan_for(friday, ["saturn"], "Miller's Field")))
  tess = invite_new(bo, night, "Tess", :coming)
  sam = invite_new(ann, night, "Sam", :cannot_come)
  ida = invite_new(ann, night, "Ida", :awaited)
  rosa = invite_new(ann, night, "Rosa", :coming)
  Party { olga, ann, bo, bo_id, night, rosa, ida, sam, tess }
}

pub fn invite_new(client: TestClient, night_id: Str, name: Str, reply: Reply) -> Text {
  details = Details {
    name: Name.of(Text(name)) else panic("that's a name"),
    email: Email.read("guest@example.com"),
    phone: "555 0101",
    wishes: ["saturn"],
  }

  id = client.send(Server.newcomers.record(details))
  log_invitation(client, night_id, id)
  log_reply(client, night_id, id, reply)
  id
}

pub fn Party.replan(self, change_it: fn(edit Plan)) { change_plan(@olga, @night, change_it) }
pub fn Party.move_to(self, starts: Moment) { @replan(it => it.starts = starts) }
pub fn Party.call_off(self) { call_night_off(@olga, @night) }
pub fn Party.put_back_on(self) { @olga.send(Server.outcomes.put_back_on(@night)) }

pub fn Party.invitation(self, id: Str) -> Invited {
  @olga.send(Server.guests.list(@night)).first_where(it => it.person.id == id)?.invited
    else panic("they're invited")
}

pub fn Party.invited_list(self, client: TestClient) -> BrowserTab {
  client.open_tab("/nights/{@night}?tab=invited")
}

pub fn Party.counts(self) -> Text { @invited_list(@olga).texts(css("#replies")).join("") }
