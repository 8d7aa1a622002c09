// A newcomer as every screen shows them.
import email { Email }
import ../share/sky { Target }
import ./access { Greeter }
import ./state { State }

pub data Wish { target: Target }

pub data Person {
  key id: Text,
  name: Text,
  email: Email?,
  phone: Text?,
  note: Text,
  may_contact: Bool,
  recorded_at: Moment,
  wishes: List<Wish>,
}

pub fn everyone(db: State, greeter: Greeter) -> List<Person> {
  access.newcomer_ids(db, greeter).map(id => find(db, greeter, id))
}

pub fn find(db: State, greeter: Greeter, id: Str) -> Person {
  (newcomer, profile) = (access.newcomer(db, greeter, id), access.profile(db, greeter, id))
  Person {
    id,
    name: profile.name,
    email: profile.email,
    phone: profile.phone,
    note: profile.note,
    may_contact: newcomer.may_contact,
    recorded_at: newcomer.recorded.at,
    wishes: newcomer.wishes.map(wish => Wish { target: access.target(db, greeter, wish) }),
  }
}
