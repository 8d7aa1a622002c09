// The sky list, from which wishes and a night's plan are both chosen. Sharing one list is what lets
// "Saturn" on a plan meet a wish for Saturn.
import calls { Edit }
import server/backend { Tx, User }
import ../share/names
import ../share/sky { Kind, Target }
import ./access
import ./people
import ./ranking
import ./rows { AddedTarget, TargetName }
import ./state { State }

pub data TargetDetails { name: TargetName, kind: Kind }

export query list(user: User, db: State) -> List<Target> {
  access.targets(db, access.as_greeter(user))
}

// `waiting` counts only those who could be invited for it.
pub data Demand { target: Target, waiting: Int, met: Int }

// Gives first the target that the most people are waiting for.
export query demand(user: User, db: State) -> List<Demand> {
  greeter = access.as_greeter(user)
  everyone = people.everyone(db, greeter)
  demands = access.targets(db, greeter).map(target => Demand {
    target,
    waiting: everyone.count(person => ranking.is_worth_inviting(person, [target.id])),
    met: everyone.count(
      person => person.wishes.any(it => it.target == target and it.met_at is not none)
    ),
  })

  demands.sorted_by(it => -it.waiting)
}

// Returns the new target's id.
export mutation add(user: User, edit db: State, edit tx: Tx, target: TargetDetails) -> Text {
  check_name_is_free(access.targets(db, access.as_greeter(user)), target.name)
  id = tx.new_id()
  db.targets.insert(id, AddedTarget { name: target.name, kind: target.kind })
  id
}

export mutation correct(
  user: User,
  edit db: State,
  id: Text,
  change: Edit<TargetDetails>,
) -> TargetDetails {
  organizer = access.as_organizer(user, "correct the sky list")
  saved = access.added_target(db, organizer, id)
  corrected = change.over(TargetDetails { name: saved.name, kind: saved.kind })
  check_name_is_free(access.targets(db, organizer).filter(other => other.id != id), corrected.name)
  db.targets.put(id, AddedTarget { name: corrected.name, kind: corrected.kind })
  corrected
}

fn check_name_is_free(others: [Target], name: Str) {
  wanted = names.key(name)
  if others.first_where(other => names.key(other.name) == wanted) is some(twin) {
    fail calls.invalid("{twin.name} is already on the sky list.", field: "name")
  }
}
