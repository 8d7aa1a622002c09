// Who may see and do what. Queries and mutations get their rows from these functions, and don't
// test the user themselves.
import server/backend { User }
import ../share/sky { Target }
import ./state { State }

// The classics, and then what the club has added.
pub fn targets(db: State, _user: User) -> List<Target> {
  added = db.targets.all().map(row => {
    Target { id: row.key(), name: row.value().name, kind: row.value().kind }
  })

  sky.classics + added
}
