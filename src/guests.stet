// The people who are part of one night.
import server/backend { User }
import ./access
import ./people { Person }
import ./ranking
import ./state { State }

pub data Guest { person: Person, did_come: Bool }

export query list(user: User, db: State, night_id: Text) -> List<Guest> {
  greeter = access.as_greeter(user)
  access.visitor_ids(db, greeter, night_id).map(id => {
    Guest { person: people.find(db, greeter, id), did_come: true }
  })
}

// Those who aren't guests yet and are waiting for something on the night's plan, best first.
export query to_invite(user: User, db: State, night_id: Text) -> List<Person> {
  greeter = access.as_greeter(user)
  night = access.night(db, greeter, night_id)
  guests = Set.of(access.visitor_ids(db, greeter, night_id))
  ranking.rank(people.everyone(db, greeter).filter(it => not guests.has(it.id)), night.planned)
}
