// The nights that one newcomer was invited to, or came to.
import server/backend { Now, User }
import ./access
import ./invitations { Invited }
import ./nights { NightCard }
import ./state { State }

pub data Entry { night: NightCard, invited: Invited?, did_come: Bool }

// Gives the latest night first.
export query of_newcomer(user: User, db: State, now: Now, id: Text) -> List<Entry> {
  greeter = access.as_greeter(user)
  _ = access.newcomer(db, greeter, id)
  visited = access.visited_night_ids(db, greeter, id)
  missed = access.invited_night_ids(db, greeter, id).filter(it => not visited.has(it))
  entries = (visited + missed).map(night_id => Entry {
    night: nights.card(db, greeter, night_id, now),
    invited: access.find_invitation(db, greeter, night_id, id)
      .map(it => Invited(db, greeter, night_id, id, it)),
    did_come: visited.has(night_id),
  })

  entries.sorted_by(entry => entry.night.plan.starts).reversed()
}
