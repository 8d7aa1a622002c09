// Proves that someone who hasn't been let in learns nothing about the club from its queries and
// mutations, not even from how they're refused. Nothing calls this code.
import calls { CallError, Edit, Seen }
import error
import server/backend { Now, Tx, User }
import ./account
import ./attendance
import ./guests
import ./history
import ./invitations { Invited }
import ./membership
import ./newcomers { Details }
import ./nights { Plan }
import ./outcomes { Report }
import ./overview
import ./people { Status }
import ./rows { Reply, Standing }
import ./state { State }
import ./targets { TargetDetails }
import ./telling { UndoableTold, UnheardChange }

// Every export that reads or changes the club's rows, with its arguments. Add a case for a new one.
pub type Call =
  | me
  | set_attendance(night_id: Text, newcomer_id: Text, did_come: Bool)
  | list_guests(night_id: Text)
  | to_invite(night_id: Text)
  | reserved(night_id: Text)
  | history(id: Text)
  | invite(night_id: Text, newcomer_id: Text)
  | set_reply(night_id: Text, newcomer_id: Text, reply: Reply, heard_start: Seen<Moment>)
  | take_back(Seen<Invited>)
  | log_standing(id: Text, shown: Seen<Status>, standing: Standing)
  | list_newcomers
  | one_newcomer(id: Text)
  | details(id: Text)
  | record(details: Details, night_id: Text?)
  | change_newcomer(id: Text, change: Edit<Details>, confirmed: List<Text>)
  | remove_newcomer(id: Text, name: Seen<Text>)
  | list_nights
  | one_night(id: Text)
  | post_night(Plan)
  | change_night(id: Text, plan: Edit<Plan>)
  | report(id: Text, change: Edit<Report>)
  | withdraw_report(id: Text, shown: Seen<Report>)
  | call_off(id: Text, shown: Seen<Plan>)
  | put_back_on(id: Text)
  | progress
  | agenda
  | list_targets
  | demand
  | add_target(TargetDetails)
  | correct_target(id: Text, change: Edit<TargetDetails>)
  | to_tell
  | to_tell_at(night_id: Text)
  | log_told(Seen<UnheardChange>)
  | undone(night_id: Text, newcomer_id: Text)
  | undo_told(Seen<UndoableTold>)

fn make(call: Call, user: User, edit db: State, edit tx: Tx, now: Now) {
  match call {
    :me => _ = account.me(user, db)
    :set_attendance(night_id, id, did_come) =>
      attendance.set(user, edit db, edit tx, night_id, id, did_come)
    :list_guests(night_id) => _ = guests.list(user, db, night_id)
    :to_invite(night_id) => _ = guests.to_invite(user, db, night_id)
    :reserved(night_id) => _ = guests.reserved(user, db, night_id)
    :history(id) => _ = history.of_newcomer(user, db, now, id)
    :invite(night_id, id) => invitations.invite(user, edit db, edit tx, night_id, id)
    :set_reply(night_id, id, reply, heard_start) =>
      invitations.set_reply(user, edit db, night_id, id, reply, heard_start)
    :take_back(shown) => invitations.take_back(user, edit db, shown)
    :log_standing(id, shown, standing) =>
      membership.log(user, edit db, edit tx, id, shown, standing)
    :list_newcomers => _ = newcomers.list(user, db)
    :one_newcomer(id) => _ = newcomers.one(user, db, id)
    :details(id) => _ = newcomers.details(user, db, id)
    :record(details, night_id) => _ = newcomers.record(user, edit db, edit tx, details, night_id)
    :change_newcomer(id, change, confirmed) =>
      _ = newcomers.change(user, edit db, id, change, confirmed)
    :remove_newcomer(id, name) => newcomers.remove(user, edit db, id, name)
    :list_nights => _ = nights.list(user, db, now)
    :one_night(id) => _ = nights.one(user, db, now, id)
    :post_night(plan) => _ = nights.post(user, edit db, edit tx, plan)
    :change_night(id, plan) => _ = nights.change(user, edit db, now, id, plan)
    :report(id, change) => _ = outcomes.report(user, edit db, now, id, change)
    :withdraw_report(id, shown) => outcomes.withdraw_report(user, edit db, id, shown)
    :call_off(id, shown) => outcomes.call_off(user, edit db, id, shown)
    :put_back_on(id) => outcomes.put_back_on(user, edit db, id)
    :progress => _ = overview.progress(user, db)
    :agenda => _ = overview.agenda(user, db, now)
    :list_targets => _ = targets.list(user, db)
    :demand => _ = targets.demand(user, db)
    :add_target(target) => _ = targets.add(user, edit db, edit tx, target)
    :correct_target(id, change) => _ = targets.correct(user, edit db, id, change)
    :to_tell => _ = telling.list(user, db, now)
    :to_tell_at(night_id) => _ = telling.at_night(user, db, now, night_id)
    :log_told(shown) => _ = telling.log_told(user, edit db, edit tx, shown)
    :undone(night_id, id) => _ = telling.undone(user, db, night_id, id)
    :undo_told(shown) => telling.undo_told(user, edit db, shown)
  }
}

type Refusal = by_the_app(CallError) | by_the_server(error.Error)

fn refusal_of(call: Call, user: User, edit db: State, edit tx: Tx, now: Now) -> Refusal? {
  make(call, user, edit db, edit tx, now) catch refusal {
    return match refusal {
      CallError(e) => some(:by_the_app(e))
      error.Error(e) => some(:by_the_server(e))
    }
  }

  none
}

// Whatever rows two clubs have, both refuse the call, and in just the same way.
pub fn outsider_cannot_tell_clubs_apart(
  call: Call,
  user: User,
  edit one_club: State,
  edit another_club: State,
  edit tx: Tx,
  now: Now,
) -> ProofOnly<Bool> fails nothing {
  claim result

  // A waiting account's rank is written out, so that a mistake in access.stet or roles.stet can't
  // change the claim too.
  if user.role > 0 { return proof_only(true) }

  first = refusal_of(call, user, edit one_club, edit tx, now)
  second = refusal_of(call, user, edit another_club, edit tx, now)
  proof_only(first is not none and identical(first, second))
}
