// A newcomer as every screen shows them.
import email { Email }
import ../share/sky { Target }
import ./access { Greeter }
import ./state { State }
import ./wishes

// `met_at` is when the night began on which they first saw it.
pub data Wish { target: Target, met_at: Moment? }

pub data Person {
  key id: Text,
  name: Text,
  email: Email?,
  phone: Text?,
  note: Text,
  may_contact: Bool,
  recorded_at: Moment,
  wishes: List<Wish>,
  cloudy_nights: Size,
}

pub fn Person.has_met_a_wish(self) -> Bool { @wishes.any(it => it.met_at is not none) }

pub fn everyone(db: State, greeter: Greeter) -> List<Person> {
  access.newcomer_ids(db, greeter).map(id => find(db, greeter, id))
}

pub fn find(db: State, greeter: Greeter, id: Str) -> Person {
  (newcomer, profile) = (access.newcomer(db, greeter, id), access.profile(db, greeter, id))
  their_wishes = newcomer.wishes.map(target_id => wish(db, greeter, id, target_id))
  unmet = their_wishes.filter(it => it.met_at is none).map(it => it.target.id)
  Person {
    id,
    name: profile.name,
    email: profile.email,
    phone: profile.phone,
    note: profile.note,
    may_contact: newcomer.may_contact,
    recorded_at: newcomer.recorded.at,
    wishes: their_wishes,
    cloudy_nights: wishes.nights_attended(db, id).count(it => wishes.was_cloudy(it.night, unmet)),
  }
}

fn wish(db: State, greeter: Greeter, newcomer_id: Str, target_id: Str) -> Wish {
  Wish {
    target: access.target(db, greeter, target_id),
    met_at: wishes.first_sighting(db, newcomer_id, target_id)?.night.starts,
  }
}
