// A newcomer as every screen shows them.
import email { Email }
import ../share/sky { Target }
import ./access { Greeter }
import ./account
import ./rows { Membership, Newcomer, Standing }
import ./state { State }
import ./wishes

// `met_at` is when the night began on which they first saw it.
pub data Wish { target: Target, met_at: Moment? }

// The last thing that was logged about their joining.
pub data Status { standing: Standing, by_name: Text, at: Moment }

pub fn Status.new(db: State, saved: Membership) -> Status {
  by_name = account.name_of(db, saved.logged.by)
  Status { standing: saved.standing, by_name, at: saved.logged.at }
}

pub type Stage = hoping | ready | asked | not_now | joined | no_contact

pub data Person {
  key id: Text,
  name: Text,
  email: Email?,
  phone: Text?,
  note: Text,
  may_contact: Bool,
  recorded_at: Moment,
  wishes: List<Wish>,
  cloudy_nights: Size,
  status: Status,
  stage: Stage,
}

pub fn Person.has_met_a_wish(self) -> Bool {
  // The ranking shares this with its claims.
  claim result == any wish in @wishes { wish.met_at is not none }

  @wishes.any(it => it.met_at is not none)
}

// Who is ready to be asked about joining.
pub spec fn is_ready(db: State, id: Str) -> Bool {
  db.newcomers.row(id) is some(saved) and saved.may_contact and match saved.membership.standing {
    :unasked => any target in saved.wishes { wishes.has_seen(db, id, target) }
    :not_now => any target in saved.wishes {
      wishes.first_saw_after(db, id, target, saved.membership.logged.at)
    }
    :asked | :joined => false
  }
}

// `newcomer` has their standing from before they're asked.
pub fn may_be_asked(db: State, id: Str, newcomer: Newcomer) -> Bool {
  // The rule shares this with the mutation, so this ties both to the list of who is ready.
  claim if db.newcomers.row(id) == newcomer { result == is_ready(db, id) }
  claim if result {
    newcomer.may_contact and any target in newcomer.wishes { wishes.has_seen(db, id, target) }
  }

  met_times = newcomer.wishes.map(target => wishes.first_sighting(db, id, target)?.night.starts)
  stage(newcomer, met_times) is :ready
}

// All that the lists go by agrees with the saved rows.
pub spec fn is_true_to(db: State, person: Person) -> Bool {
  db.newcomers.row(person.id) is some(saved)
    and person.may_contact == saved.may_contact
    and person.recorded_at == saved.recorded.at
    and person.wishes.map(it => it.target.id) == saved.wishes
    and every it in person.wishes {
      match it.met_at {
        some(time) => wishes.first_saw_at(db, person.id, it.target.id, time)
        none => not wishes.has_seen(db, person.id, it.target.id)
      }
    }
    and (person.cloudy_nights > 0) == wishes.came_on_a_cloudy_night(db, person.id)
    and (person.stage is :ready) == is_ready(db, person.id)
    and (person.stage is :asked) == (saved.may_contact and saved.membership.standing is :asked)
    and (person.stage is :joined) == (saved.membership.standing is :joined)
}

pub fn everyone(db: State, greeter: Greeter) -> List<Person> {
  claim if succeeds {
    every person in result { is_true_to(db, person) }
  }

  claim if succeeds { result.all_distinct(person => person.id) }
  claim if succeeds {
    every id: Text {
      if db.newcomers.row(id) is not none {
        any person in result { person.id == id }
      }
    }
  }

  access.newcomer_ids(db, greeter).map(id => find(db, greeter, id))
}

pub fn find(db: State, greeter: Greeter, id: Str) -> Person {
  claim if succeeds { result.id == id and is_true_to(db, result) }

  (newcomer, profile) = (access.newcomer(db, greeter, id), access.profile(db, greeter, id))
  their_wishes = newcomer.wishes.map(target_id => wish(db, greeter, id, target_id))
  unmet = their_wishes.filter(it => it.met_at is none).map(it => it.target.id)
  Person {
    id,
    name: profile.name,
    email: profile.email,
    phone: profile.phone,
    note: profile.note,
    may_contact: newcomer.may_contact,
    recorded_at: newcomer.recorded.at,
    wishes: their_wishes,
    cloudy_nights: wishes.count_cloudy_nights(db, id, unmet),
    status: Status(db, newcomer.membership),
    stage: stage(newcomer, their_wishes.map(it => it.met_at)),
  }
}

fn wish(db: State, greeter: Greeter, newcomer_id: Str, target_id: Str) -> Wish {
  Wish {
    target: access.target(db, greeter, target_id),
    met_at: wishes.first_sighting(db, newcomer_id, target_id)?.night.starts,
  }
}

// `met_times` has each wish's `met_at`.
fn stage(newcomer: Newcomer, met_times: [Moment?]) -> Stage {
  Membership { standing, logged } = newcomer.membership
  match standing {
    :joined => :joined
    _ if not newcomer.may_contact => :no_contact
    :asked => :asked
    :unasked => if met_times.any(it => it is not none) { :ready } else { :hoping }
    :not_now => {
      has_seen_more = met_times.any(it => it is some(night) and night > logged.at)
      if has_seen_more { :ready } else { :not_now }
    }
  }
}
