// Who came to each night.
import calls
import server/backend { Tx, User }
import ./access { Greeter }
import ./rows { Stamp, Visit }
import ./state { State }

// This takes the new value and isn't a toggle, so two greeters at one gate can't undo each other.
export mutation set(
  user: User,
  edit db: State,
  edit tx: Tx,
  night_id: Text,
  newcomer_id: Text,
  did_come: Bool,
) {
  claim db.visits.differs_only_at((old db).visits, (newcomer_id, night_id))
  claim if succeeds {
    (db.visits.row((newcomer_id, night_id)) is not none) == did_come
  }

  // The rules would all hold if every check-in were refused.
  claim if access.is_let_in(user)
      and (old db).newcomers.row(newcomer_id) is not none
      and (old db).nights.row(night_id) is some(night)
      and night.outcome is not :called_off
      and night.starts - 2h <= tx.now {
    succeeds
  }

  greeter = access.as_greeter(user)
  _ = access.newcomer(db, greeter, newcomer_id)
  if did_come {
    check_in(edit db, greeter, tx.now, night_id, newcomer_id)
  } else {
    db.visits.remove((newcomer_id, night_id))
  }
}

pub fn check_in(edit db: State, greeter: Greeter, now: Moment, night_id: Str, newcomer_id: Str) {
  night = access.night(db, greeter, night_id)
  if night.outcome is :called_off { fail calls.invalid("That night was called off.") }
  if not night.is_open_for_check_in(now) {
    fail calls.invalid("Check-in opens two hours before the night starts.")
  }

  if access.did_come(db, greeter, night_id, newcomer_id) { return }
  db.visits.insert((newcomer_id, night_id), Visit { logged: Stamp { by: greeter.id, at: now } })
}
