// Who to invite to a night, best first.
import ./people { Person }

// `planned` has the ids of the night's targets.
pub fn rank(candidates: [Person], planned: [Text]) -> List<Person> {
  claim is_permutation(result, candidates.filter(it => belongs(it, planned)))
  claim every i in 1..result.size { may_precede(result[i - 1], result[i], planned) }
  claim every i in 1..result.size {
    if is_tie(result[i - 1], result[i], planned) { wins_tie(result[i - 1], result[i]) }
  }

  // Nobody is chased after asking to be left alone, or for something that they've already seen.
  claim every person in result {
    person.may_contact
      and any wish in person.wishes { wish.met_at is none and planned.has(wish.target.id) }
  }

  var ranked = candidates.filter(person => is_worth_inviting(person, planned))
  ranked.sort_by(
    person => (
      -unmet_on(person, planned),
      person.cloudy_nights == 0,
      person.has_met_a_wish(),
      -person.cloudy_nights,
      person.recorded_at,
    )
  )
  ranked
}

// Members hear about every night from the club itself.
pub fn is_worth_inviting(person: Person, planned: [Text]) -> Bool {
  person.may_contact and person.stage is not :joined and unmet_on(person, planned) > 0
}

fn unmet_on(person: Person, planned: [Text]) -> Int {
  person.wishes.count(wish => wish.met_at is none and planned.has(wish.target.id))
}

// How many of their unmet wishes the night could meet.
pub spec fn hopes(person: Person, planned: [Text]) -> Int {
  person.wishes.count(wish => wish.met_at is none and planned.has(wish.target.id))
}

spec fn belongs(person: Person, planned: [Text]) -> Bool {
  person.may_contact and person.stage is not :joined and hopes(person, planned) > 0
}

// The brief's order: by unmet wishes, favoring people who came on a cloudy night.
spec fn may_precede(first: Person, second: Person, planned: [Text]) -> Bool {
  if hopes(first, planned) == hopes(second, planned) {
    first.cloudy_nights > 0 or second.cloudy_nights == 0
  } else {
    hopes(first, planned) > hopes(second, planned)
  }
}

spec fn is_tie(first: Person, second: Person, planned: [Text]) -> Bool {
  may_precede(first, second, planned) and may_precede(second, first, planned)
}

// Whoever has had no wish met, then whoever has had more cloudy nights, then whoever came first.
spec fn wins_tie(first: Person, second: Person) -> Bool {
  if first.has_met_a_wish() != second.has_met_a_wish() {
    second.has_met_a_wish()
  } else if first.cloudy_nights != second.cloudy_nights {
    first.cloudy_nights > second.cloudy_nights
  } else {
    first.recorded_at <= second.recorded_at
  }
}
