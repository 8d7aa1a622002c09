// The people who are part of one night.
import server/backend { User }
import ./access
import ./people { Person }
import ./state { State }

pub data Guest { person: Person, did_come: Bool }

export query list(user: User, db: State, night_id: Text) -> List<Guest> {
  greeter = access.as_greeter(user)
  access.visitor_ids(db, greeter, night_id).map(id => {
    Guest { person: people.find(db, greeter, id), did_come: true }
  })
}
