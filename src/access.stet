// Who may see and do what. Queries and mutations read the club's rows through these functions, and
// leave it to them to say what a user may do. These read rows for themselves:
// - wishes.stet and `State.has_targets`, which the rules share, and so can't take a Greeter.
// - The loops that remove a newcomer's rows, which read only the keys to remove.
// - account.stet and team.stet, whose rows are about accounts.
import calls
import server/backend { User }
import server/private_rows { Private }
import ../share/sky { Target }
import ./roles { Role }
import ./rows { AddedTarget, Invitation, Newcomer, Night, Profile, Visit }
import ./state { State }

// A user who has been let in, as a greeter or an organizer. Only this module can make one, so
// whatever takes one can't skip the check.
pub check Greeter { pub readonly id: Text, pub readonly is_organizer: Bool }

pub spec fn is_let_in(user: User) -> Bool { user.role >= Role.greeter.rank() }

pub fn as_greeter(user: User) -> Greeter {
  claim succeeds == (user.role >= Role.greeter.rank())

  if user.role < Role.greeter.rank() {
    fail calls.forbidden("An organizer has to let you in first.").with_code("waiting")
  }

  Greeter { id: user.id, is_organizer: user.role >= Role.organizer.rank() }
}

// `task` finishes the sentence "Only an organizer can".
pub fn as_organizer(user: User, task: Str) -> Greeter {
  claim succeeds == (user.role >= Role.organizer.rank())

  asker = as_greeter(user)
  if not asker.is_organizer { fail calls.forbidden("Only an organizer can {task}.") }
  asker
}

// The classics, and then what the club has added.
pub fn targets(db: State, _: Greeter) -> List<Target> {
  claim every classic in sky.classics { result.has(classic) }
  claim every id: Text {
    if db.targets.row(id) is some(row) { result.has(Target { id, name: row.name, kind: row.kind }) }
  }

  added =
    db.targets.all().to_list().map(((id, row)) => Target { id, name: row.name, kind: row.kind })

  sky.classics + added
}

// `id` has to come from a saved wish or night.
pub fn target(db: State, _: Greeter, id: Str) -> Target {
  if db.targets.get(id) is some(added) { return Target { id, name: added.name, kind: added.kind } }
  sky.classic(id) else panic("a target is never removed")
}

pub fn added_target(db: State, _: Greeter, id: Str) -> AddedTarget {
  db.targets.get(id) else fail calls.not_found("The club didn't add that target.")
}

pub fn night_ids(db: State, _: Greeter) -> List<Text> { db.nights.all().keys() }

pub fn find_night(db: State, _: Greeter, id: Str) -> Night? { db.nights.get(id) }

pub fn night(db: State, greeter: Greeter, id: Str) -> Night {
  find_night(db, greeter, id) else fail calls.not_found("There's no such night.")
}

// Gives them in the order that they were recorded.
pub fn newcomer_ids(db: State, _: Greeter) -> List<Text> { db.newcomers.all().keys() }

pub fn newcomer(db: State, _: Greeter, id: Str) -> Newcomer {
  db.newcomers.get(id) else fail calls.not_found(unlisted)
}

pub fn may_contact(db: State, _: Greeter, id: Str) -> Bool {
  db.newcomers.get(id)?.may_contact == true
}

const unlisted = "That person isn't on the list. An organizer may have removed them."

// Every profile has this owner, since all of the greeters share them.
const club = "club"

pub fn for_the_club(take row: Profile) -> Private<Profile> { Private(club, row) }

pub fn has_profile(db: State, _: Greeter, id: Str) -> Bool { db.profiles.has(id) }

// No other code can look inside a profile, as main.stet claims.
pub fn profile(db: State, _: Greeter, id: Str) -> Profile {
  stored = db.profiles.get(id) else fail calls.not_found(unlisted)
  stored.read(private_rows.read_as(club)) else panic("the club owns every profile")
}

// `seen` has the names of the wishes that an edit would remove.
pub fn check_may_remove_met_wishes(greeter: Greeter, seen: Str) {
  if not greeter.is_organizer {
    fail calls.forbidden("They've seen {seen}. Only an organizer can remove a wish that was met.")
  }
}

// The newcomers who were checked in at a night.
pub fn visitor_ids(db: State, _: Greeter, night_id: Str) -> List<Text> {
  claim every id: Text {
    result.has(id) == (db.visits.row((id, night_id)) is not none)
  }

  db.visits.all_with_key(it => it.night, night_id).keys().map(key => key.0)
}

pub fn visits_at(db: State, _: Greeter, night_id: Str) -> List<Visit> {
  db.visits.all_with_key(it => it.night, night_id).values()
}

pub fn has_visitors(db: State, _: Greeter, night_id: Str) -> Bool {
  db.visits.count_by(it => it.night, night_id) > 0
}

pub fn did_come(db: State, _: Greeter, night_id: Str, newcomer_id: Str) -> Bool {
  db.visits.has((newcomer_id, night_id))
}

pub fn visited_night_ids(db: State, _: Greeter, newcomer_id: Str) -> List<Text> {
  db.visits.all().under(newcomer_id).keys().map(key => key.1)
}

pub fn invited_night_ids(db: State, _: Greeter, newcomer_id: Str) -> List<Text> {
  db.invitations.all_with_key(it => it.newcomer, newcomer_id).keys().map(key => key.0)
}

pub fn invitee_ids(db: State, _: Greeter, night_id: Str) -> List<Text> {
  claim every id: Text {
    result.has(id) == (db.invitations.row((night_id, id)) is not none)
  }

  db.invitations.all().under(night_id).keys().map(key => key.1)
}

pub fn taken_back_ids(db: State, _: Greeter, night_id: Str) -> List<Text> {
  db.taken_back.all().under(night_id).keys().map(key => key.1)
}

pub fn find_invitation(db: State, _: Greeter, night_id: Str, newcomer_id: Str) -> Invitation? {
  db.invitations.get((night_id, newcomer_id))
}

pub fn invitation(db: State, greeter: Greeter, night_id: Str, newcomer_id: Str) -> Invitation {
  find_invitation(db, greeter, night_id, newcomer_id)
    else fail calls.not_found("That invitation has been taken back.")
}

// If another greeter's invitation of them was taken back, this returns that greeter's id. Nobody
// else may invite them to that night, not even an organizer.
pub fn reserved_for(db: State, greeter: Greeter, night_id: Str, newcomer_id: Str) -> Text? {
  inviter = (try db.taken_back.get((night_id, newcomer_id))).inviter
  if inviter == greeter.id { none } else { inviter }
}

// Returns why this greeter may not take it back, or none if they may. The guest list asks this too,
// so the page offers only what the server would allow.
pub fn take_back_refusal(greeter: Greeter, saved: Invitation) -> Str? {
  if saved.made.by != greeter.id and not greeter.is_organizer {
    return "Only the greeter who made an invitation, or an organizer, can take it back."
  }

  if saved.was_answered() { "They've replied, so the invitation has to stay." } else { none }
}

// Whether they may write to this guest about a change, and log them as told. An organizer may,
// since the guest's own greeter may be away or disabled.
pub fn may_tell(greeter: Greeter, saved: Invitation) -> Bool {
  saved.made.by == greeter.id or greeter.is_organizer
}
