// The sky list, from which wishes and a night's plan are both chosen. Sharing one list is what lets
// "Saturn" on a plan meet a wish for Saturn.
import calls
import unicode
import server/backend { Tx, User }
import ../share/sky { Kind, Target }
import ./access
import ./state { AddedTarget, State, TargetName }

export query list(user: User, db: State) -> List<Target> {
  access.targets(db, access.as_greeter(user))
}

// Returns the new target's id.
export mutation add(user: User, edit db: State, edit tx: Tx, name: TargetName, kind: Kind) -> Text {
  check_name_is_free(access.targets(db, access.as_greeter(user)), name)
  id = tx.new_id()
  db.targets.insert(id, AddedTarget { name, kind })
  id
}

fn check_name_is_free(others: [Target], name: Str) {
  wanted = unicode.name_key(name)
  if others.first_where(other => unicode.name_key(other.name) == wanted) is some(twin) {
    fail calls.invalid("{twin.name} is already on the sky list.", field: "name")
  }
}
