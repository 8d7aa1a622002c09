// When a wish is met. That's never saved, but worked out from attendance and the sky reports, so
// correcting either of those corrects every wish too.
import ./rows { Night }
import ./state { State }

// The brief's rule: the person attended a night on which that target was actually seen.
pub spec fn has_seen(db: State, newcomer_id: Str, target_id: Str) -> Bool {
  any night_id: Text { saw_on(db, newcomer_id, target_id, night_id) }
}

spec fn saw_on(db: State, newcomer_id: Str, target_id: Str, night_id: Str) -> Bool {
  db.visits.row((newcomer_id, night_id)) is not none
    and db.nights.row(night_id) is some(night)
    and night.outcome is :reported(seen)
    and seen.has(target_id)
}

pub data Attended { id: Text, night: Night }

pub fn nights_attended(db: State, newcomer_id: Str) -> List<Attended> {
  db.visits.all().under(newcomer_id).keys().map(key => {
    Attended { id: key.1, night: db.nights.get(key.1) else panic("a night is never removed") }
  })
}

// The first night on which they saw the target, or none if they're still waiting.
pub fn first_sighting(db: State, newcomer_id: Str, target_id: Str) -> Attended? {
  claim (result is not none) == has_seen(db, newcomer_id, target_id)
  claim if result is some(first) { saw_on(db, newcomer_id, target_id, first.id) }

  sightings = nights_attended(db, newcomer_id).filter(it => it.night.seen().has(target_id))
  sightings.min_by(it => it.night.starts)
}

pub fn has_seen_any(db: State, newcomer_id: Str, target_ids: [Text]) -> Bool {
  claim result == any target_id in target_ids { has_seen(db, newcomer_id, target_id) }

  target_ids.any(target_id => first_sighting(db, newcomer_id, target_id) is not none)
}

// Whether the clouds let down a guest who is still waiting for the targets in `unmet`.
pub fn was_cloudy(night: Night, unmet: [Text]) -> Bool {
  :reported(seen) = night.outcome else return false
  seen.is_empty() or night.planned.any(target => unmet.has(target) and not seen.has(target))
}
