// When a wish is met. That's never saved, but worked out from attendance and the sky reports, so
// correcting either of those corrects every wish too.
import ./rows { Night }
import ./state { State }

// The brief's rule: the person attended a night on which that target was actually seen.
pub spec fn has_seen(db: State, newcomer_id: Str, target_id: Str) -> Bool {
  any night_id: Text { saw_on(db, newcomer_id, target_id, night_id) }
}

spec fn saw_on(db: State, newcomer_id: Str, target_id: Str, night_id: Str) -> Bool {
  db.visits.row((newcomer_id, night_id)) is not none
    and db.nights.row(night_id) is some(night)
    and night.outcome is :reported(seen)
    and seen.has(target_id)
}

// They first saw it on a night that began at this time.
pub spec fn first_saw_at(db: State, newcomer_id: Str, target_id: Str, time: Moment) -> Bool {
  any night_id: Text {
    saw_on(db, newcomer_id, target_id, night_id) and db.nights.row(night_id)?.starts == time
  } and not had_seen_before(db, newcomer_id, target_id, time)
}

spec fn had_seen_before(db: State, newcomer_id: Str, target_id: Str, time: Moment) -> Bool {
  any night_id: Text {
    saw_on(db, newcomer_id, target_id, night_id)
      and db.nights.row(night_id) is some(night)
      and night.starts < time
  }
}

// They've seen it, and only on nights that began after this time.
pub spec fn first_saw_after(db: State, newcomer_id: Str, target_id: Str, time: Moment) -> Bool {
  has_seen(db, newcomer_id, target_id) and every night_id: Text {
    if saw_on(db, newcomer_id, target_id, night_id) and db.nights.row(night_id) is some(night) {
      night.starts > time
    }
  }
}

pub spec fn is_waiting_for(db: State, newcomer_id: Str, target_id: Str) -> Bool {
  db.newcomers.row(newcomer_id) is some(saved)
    and saved.wishes.has(target_id)
    and not has_seen(db, newcomer_id, target_id)
}

pub spec fn came_on_a_cloudy_night(db: State, newcomer_id: Str) -> Bool {
  any night_id: Text {
    db.visits.row((newcomer_id, night_id)) is not none
      and db.nights.row(night_id) is some(night)
      and let_down(db, newcomer_id, night)
  }
}

// The night showed nothing, or it planned something that they're still waiting for.
spec fn let_down(db: State, newcomer_id: Str, night: Night) -> Bool {
  night.outcome is :reported(seen)
    and (seen.is_empty() or any target in night.planned {
      is_waiting_for(db, newcomer_id, target) and not seen.has(target)
    })
}

pub data Attended { id: Text, night: Night }

fn nights_attended(db: State, newcomer_id: Str) -> List<Attended> {
  claim every it in result {
    db.visits.row((newcomer_id, it.id)) is not none and db.nights.row(it.id) == it.night
  }

  claim every night_id: Text {
    if db.visits.row((newcomer_id, night_id)) is not none {
      any it in result { it.id == night_id }
    }
  }

  db.visits.all().under(newcomer_id).keys().map(key => {
    Attended { id: key.1, night: db.nights.get(key.1) else panic("a night is never removed") }
  })
}

// The first night on which they saw the target, or none if they're still waiting.
pub fn first_sighting(db: State, newcomer_id: Str, target_id: Str) -> Attended? {
  claim (result is not none) == has_seen(db, newcomer_id, target_id)
  claim if result is some(first) { saw_on(db, newcomer_id, target_id, first.id) }
  claim if result is some(first) { first_saw_at(db, newcomer_id, target_id, first.night.starts) }

  sightings = nights_attended(db, newcomer_id).filter(it => it.night.seen().has(target_id))
  sightings.min_by(it => it.night.starts)
}

pub fn has_seen_any(db: State, newcomer_id: Str, target_ids: [Text]) -> Bool {
  claim result == any target_id in target_ids { has_seen(db, newcomer_id, target_id) }

  target_ids.any(target_id => first_sighting(db, newcomer_id, target_id) is not none)
}

pub fn count_cloudy_nights(db: State, newcomer_id: Str, unmet: [Text]) -> Size {
  proved require every target: Text { unmet.has(target) == is_waiting_for(db, newcomer_id, target) }
  claim (result > 0) == came_on_a_cloudy_night(db, newcomer_id)

  nights_attended(db, newcomer_id).count(it => was_cloudy(it.night, unmet))
}

// Whether the clouds let down a guest who is still waiting for the targets in `unmet`.
fn was_cloudy(night: Night, unmet: [Text]) -> Bool {
  :reported(seen) = night.outcome else return false
  seen.is_empty() or night.planned.any(target => unmet.has(target) and not seen.has(target))
}
