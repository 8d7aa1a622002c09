// How a night turned out: what the clouds allowed, or that it was called off. Only an organizer
// says so.
import calls { Edit, Seen }
import server/backend { Now, User }
import ./access
import ./nights { Plan }
import ./rows { Night }
import ./state { State }

// `is_in` tells a night on which nothing was seen from one that hasn't been reported.
pub data Report { is_in: Bool, seen: List<Text> }

pub fn Report.new(night: Night) -> Report {
  Report { is_in: night.outcome is :reported(_), seen: night.seen() }
}

export mutation report(
  user: User,
  edit db: State,
  now: Now,
  id: Text,
  change: Edit<Report>,
) -> Report {
  // What's saved as seen is what was ticked, on that night alone.
  claim db.nights.differs_only_at((old db).nights, id)
  claim if succeeds {
    (old db).nights.row(id) is some(was)
      and db.nights.row(id) == Night { ..was, outcome: :reported(change.over(Report(was)).seen) }
  }

  var night = access.night(db, access.as_organizer(user, "record what was seen"), id)
  if night.outcome is :called_off { fail calls.invalid("That night was called off.") }
  if now < night.starts { fail calls.invalid("That night hasn't started yet.") }

  seen = change.over(Report(night)).seen
  db.check_on_sky_list(seen)
  night.outcome = :reported(seen)
  db.nights.put(id, night)
  Report(night)
}

// For a report that was put on the wrong night.
export mutation withdraw_report(user: User, edit db: State, id: Text, shown: Seen<Report>) {
  var night = access.night(db, access.as_organizer(user, "record what was seen"), id)
  shown.check_unchanged(Report(night))
  if night.outcome is not :reported(_) { fail calls.invalid("That night has no sky report.") }

  night.outcome = :pending
  db.nights.put(id, night)
}

export mutation call_off(user: User, edit db: State, id: Text, shown: Seen<Plan>) {
  organizer = access.as_organizer(user, "call off a night")
  var night = access.night(db, organizer, id)
  shown.check_unchanged(Plan(night))
  if night.outcome is :reported(_) { fail calls.invalid("That night already has a sky report.") }
  if access.has_visitors(db, organizer, id) {
    fail calls.invalid(
      "People came to this night. Give it a sky report with nothing ticked instead."
    )
  }

  night.outcome = :called_off
  db.nights.put(id, night)
}

export mutation put_back_on(user: User, edit db: State, id: Text) {
  // This can come from a screen that's behind, so it has to leave a report alone.
  claim db.nights.differs_only_at((old db).nights, id)
  claim if succeeds and (old db).nights.row(id) is some(was) {
    db.nights.row(id)
      == if was.outcome is :called_off { Night { ..was, outcome: :pending } } else { was }
  }

  var night = access.night(db, access.as_organizer(user, "put a night back on"), id)
  if night.outcome is not :called_off { return }
  night.outcome = :pending
  db.nights.put(id, night)
}
