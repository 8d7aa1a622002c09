// Observing nights, which an organizer posts and every greeter can see.
import calls { Edit }
import server/backend { Now, Tx, User }
import ../share/names
import ../share/situation { News, Phase, Place }
import ../share/sky { Target }
import ./access { Greeter }
import ./outcomes { Report }
import ./rows { Night, Note, PlannedTargets }
import ./state { State }

pub data Plan { starts: Moment, place: Place, note: Note, planned: List<Text> }

// `is_ahead` is true of a night that was called off, too, until its time has passed.
pub data NightCard {
  key id: Text,
  plan: Plan,
  phase: Phase,
  is_ahead: Bool,
  takes_invitations: Bool,
  is_open_for_check_in: Bool,
  planned: List<Target>,
  report: Report,
  seen: List<Target>,
}

pub fn Plan.new(night: Night) -> Plan {
  Plan { starts: night.starts, place: night.place, note: night.note, planned: night.planned }
}

pub fn phase_of(night: Night, now: Moment) -> Phase {
  match night.outcome {
    :called_off => :called_off
    :reported(_) => :reported
    :pending if now < night.starts => :upcoming
    :pending => if night.is_over(now) { :awaiting_report } else { :under_way }
  }
}

pub fn card(db: State, greeter: Greeter, id: Str, now: Moment) -> NightCard {
  night = access.night(db, greeter, id)
  NightCard {
    id,
    plan: Plan(night),
    phase: phase_of(night, now),
    is_ahead: night.outcome is not :reported(_) and now < night.starts + rows.night_length,
    takes_invitations: not night.is_over(now),
    is_open_for_check_in: night.is_open_for_check_in(now),
    planned: night.planned.map(target_id => access.target(db, greeter, target_id)),
    report: Report(night),
    seen: night.seen().map(target_id => access.target(db, greeter, target_id)),
  }
}

pub fn by_date(db: State, greeter: Greeter, now: Moment) -> List<NightCard> {
  cards = access.night_ids(db, greeter).map(id => card(db, greeter, id, now))
  cards.sorted_by(it => it.plan.starts)
}

export query list(user: User, db: State, now: Now) -> List<NightCard> {
  by_date(db, access.as_greeter(user), now)
}

export query one(user: User, db: State, now: Now, id: Text) -> NightCard {
  card(db, access.as_greeter(user), id, now)
}

// Returns the new night's id.
export mutation post(user: User, edit db: State, edit tx: Tx, plan: Plan) -> Text {
  claim if succeeds {
    db.nights.row(result) is some(posted) and has_plan(posted, plan) and posted.outcome is :pending
  }

  organizer = access.as_organizer(user, "post a night")
  Plan { starts, place, note, .. } = plan
  check_start(starts, tx.now)
  planned = checked_targets(db, plan.planned)
  id = tx.new_id()
  check_not_posted(db, organizer, id, starts, place)
  first_news = News { starts, place, is_on: true }
  db.nights.insert(id, Night { starts, place, note, planned, first_news })
  id
}

export mutation change(user: User, edit db: State, now: Now, id: Text, plan: Edit<Plan>) -> Plan {
  // A change of plan never puts a night back on, or touches its report.
  claim every other: Text {
    db.nights.row(other)?.outcome == (old db).nights.row(other)?.outcome
  }

  claim if succeeds {
    (old db).nights.row(id) is some(was)
      and db.nights.row(id) is some(edited)
      and has_plan(edited, plan.over(Plan(was)))
  }

  organizer = access.as_organizer(user, "change a night")
  saved = access.night(db, organizer, id)
  typed = plan.over(Plan(saved))
  Plan { starts, place, note, .. } = typed
  if starts != saved.starts { check_start(starts, now) }
  changed = Night { ..saved, starts, place, note, planned: checked_targets(db, typed.planned) }
  check_stays_open(db, organizer, now, id, changed)
  if starts != saved.starts { check_same_evening(db, organizer, id, starts) }
  check_report_is_past(now, changed)
  check_not_posted(db, organizer, id, starts, place)
  db.nights.put(id, changed)
  Plan(changed)
}

const people_came = "People came to this night. Post a new night instead."

// Nobody may be left checked in at a night whose check-in hasn't opened.
fn check_stays_open(db: State, organizer: Greeter, now: Moment, id: Str, changed: Night) {
  if access.has_visitors(db, organizer, id) and not changed.is_open_for_check_in(now) {
    fail calls.invalid(people_came, field: "starts")
  }
}

// From a check-in to the start.
const longest_delay = 6h

// A start that's any later would be another evening, with a sky that they didn't see.
fn check_same_evening(db: State, organizer: Greeter, id: Str, starts: Moment) {
  if access.visits_at(db, organizer, id).any(it => starts > it.logged.at + longest_delay) {
    fail calls.invalid(people_came, field: "starts")
  }
}

fn check_report_is_past(now: Moment, changed: Night) {
  if changed.outcome is :reported(_) and now < changed.starts {
    fail calls.invalid("This night has a sky report. Post a new night instead.", field: "starts")
  }
}

spec fn has_plan(night: Night, plan: Plan) -> Bool {
  (night.starts, night.place, night.note) == (plan.starts, plan.place, plan.note)
    and night.planned == plan.planned
}

fn checked_targets(db: State, ids: List<Text>) -> PlannedTargets {
  db.check_on_sky_list(ids)
  PlannedTargets.of(copy ids) else fail calls.invalid("Choose at least one target.")
}

// Two greeters could each invite someone to their own copy of a night.
fn check_not_posted(db: State, organizer: Greeter, own_id: Str, starts: Moment, place: Str) {
  // An earlier release may have saved two alike, and either can still be edited.
  claim succeeds
    == (is_at(db, own_id, starts, place) or every id: Text { not is_at(db, id, starts, place) })

  wanted = names.key(place)
  alike = access.night_ids(db, organizer).filter(id => {
    access.find_night(db, organizer, id) is some(night)
      and night.starts == starts
      and names.key(night.place) == wanted
  })

  if not alike.is_empty() and not alike.has(own_id) {
    fail calls.invalid("A night with this start and place is already posted.", field: "starts")
  }
}

spec fn is_at(db: State, id: Str, starts: Moment, place: Str) -> Bool {
  db.nights.row(id) is some(night)
    and night.starts == starts
    and names.key(night.place) == names.key(place)
}

const two_years = 24h * 731

// A past night may be posted to catch up on it, but a date that's years away is a slip in typing.
fn check_start(starts: Moment, now: Moment) {
  if not (now - two_years <= starts <= now + two_years) {
    fail calls.invalid("That's more than two years away. Check the year.", field: "starts")
  }
}
