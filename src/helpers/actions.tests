// What greeters and organizers do in a scene, by the calls that the page would make.
import calls { Edit, Seen }
import server/scenarios { TestClient }
import ../../share/situation { Place }
import ../attendance
import ../guests
import ../invitations { Invited }
import ../membership
import ../newcomers { Details }
import ../nights { Plan }
import ../outcomes { Report }
import ../rows { Name, Reply, Standing }
import ../telling { UnheardChange }

// ## Newcomers

pub fn record_newcomer(client: TestClient, name: Name, wishes: List<Text>) -> Text {
  client.send(Server.newcomers.record(Details { name, wishes }))
}

// This confirms every removal, which only counts for an organizer.
pub fn change_details(client: TestClient, id: Str, change_them: fn(edit Details)) {
  saved = client.send(Server.newcomers.details(id))
  var typed = copy saved
  change_them(edit typed)
  _ = client.send(Server.newcomers.change(id, Edit.of(saved, typed), saved.wishes))
}

pub fn log_standing(client: TestClient, id: Str, standing: Standing) {
  shown = client.send(Server.newcomers.one(id)).status
  client.send(Server.membership.log(id, Seen.of(shown), standing))
}

// ## Nights

pub fn plan_for(starts: Moment, planned: List<Text>, place: Place = "Hilltop") -> Plan {
  Plan { starts, place, note: "", planned }
}

pub fn post_night(boss: TestClient, starts: Moment, planned: List<Text>) -> Text {
  boss.send(Server.nights.post(plan_for(starts, planned)))
}

// Reads the plan, as the form would, and saves it with this change.
pub fn change_plan(client: TestClient, night_id: Str, change_it: fn(edit Plan)) {
  shown = client.send(Server.nights.one(night_id)).plan
  var typed = copy shown
  change_it(edit typed)
  _ = client.send(Server.nights.change(night_id, Edit.of(shown, typed)))
}

pub fn call_night_off(client: TestClient, night_id: Str) {
  shown = client.send(Server.nights.one(night_id)).plan
  client.send(Server.outcomes.call_off(night_id, Seen.of(shown)))
}

pub fn report_seen(client: TestClient, night_id: Str, seen: List<Text>) {
  shown = client.send(Server.nights.one(night_id)).report
  _ = client.send(Server.outcomes.report(night_id, Edit.of(shown, Report { ..shown, seen })))
}

pub fn came(client: TestClient, night_id: Str, newcomer_id: Str) {
  client.send(Server.attendance.set(night_id, newcomer_id, true))
}

// Posts a night that's over, checks the guests in and reports it. Returns its id.
pub fn hold_night(
  boss: TestClient,
  starts: Moment,
  planned: List<Text>,
  seen: List<Text>,
  guests: [Text],
) -> Text {
  night = post_night(boss, starts, planned)
  for guest in guests { came(boss, night, guest) }
  report_seen(boss, night, seen)
  night
}

// ## Invitations

pub fn log_invitation(client: TestClient, night_id: Str, newcomer_id: Str) {
  client.send(Server.invitations.invite(night_id, newcomer_id))
}

pub fn invitations_to(client: TestClient, night_id: Str) -> List<Invited> {
  client.send(Server.guests.list(night_id)).filter_map(guest => guest.invited)
}

pub fn log_reply(client: TestClient, night_id: Str, newcomer_id: Str, reply: Reply) {
  shown = invitations_to(client, night_id).first_where(it => it.newcomer_id == newcomer_id)
  heard_start = Seen.of(shown?.heard_start else Moment.epoch())
  client.send(Server.invitations.set_reply(night_id, newcomer_id, reply, heard_start))
}

pub fn take_back_invitation(client: TestClient, night_id: Str) {
  client.send(Server.invitations.take_back(Seen.of(invitations_to(client, night_id)[0])))
}

// ## Telling guests of a change

pub fn to_tell(client: TestClient) -> List<Text> {
  client.send(Server.telling.list()).map(it => it.name)
}

// What this person's first screen shows of a guest.
pub fn change_for(client: TestClient, name: Str) -> Seen<UnheardChange> {
  listed = client.send(Server.telling.list()).first_where(it => it.name == name)
  Seen.of((listed else panic("{name} doesn't need telling")).change)
}

pub fn tell(client: TestClient, name: Str) {
  _ = client.send(Server.telling.log_told(change_for(client, name)))
}
