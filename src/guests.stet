// The people who are part of one night, and those who could be.
import server/backend { User }
import ./access { Greeter }
import ./invitations { Invited }
import ./people { Person }
import ./ranking
import ./state { State }

// Someone who was invited, or came, or both.
pub data Guest {
  person: Person,
  invited: Invited?,
  is_my_guest: Bool,
  may_take_back: Bool,
  did_come: Bool,
}

export query list(user: User, db: State, night_id: Text) -> List<Guest> {
  greeter = access.as_greeter(user)
  visitors = Set.of(access.visitor_ids(db, greeter, night_id))
  guest_ids(db, greeter, night_id).map(id => {
    saved = access.find_invitation(db, greeter, night_id, id)
    Guest {
      person: people.find(db, greeter, id),
      invited: saved.map(it => Invited(db, night_id, id, it)),
      is_my_guest: saved?.made.by == greeter.id,
      may_take_back: saved is some(it) and access.take_back_refusal(greeter, it) is none,
      did_come: visitors.has(id),
    }
  })
}

// Those who aren't guests yet and are waiting for something on the night's plan, best first.
export query to_invite(user: User, db: State, night_id: Text) -> List<Person> {
  greeter = access.as_greeter(user)
  night = access.night(db, greeter, night_id)
  guests = Set.of(guest_ids(db, greeter, night_id))
  ranking.rank(people.everyone(db, greeter).filter(it => not guests.has(it.id)), night.planned)
}

fn guest_ids(db: State, greeter: Greeter, night_id: Str) -> List<Text> {
  var ids = access.invitee_ids(db, greeter, night_id) + access.visitor_ids(db, greeter, night_id)
  ids.sort()
  ids.dedup()
  ids
}
