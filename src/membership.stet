// Asking a newcomer to join, and what they decide.
import calls { Seen }
import server/backend { Tx, User }
import ./access
import ./people { Status }
import ./rows { Membership, Newcomer, Stamp, Standing }
import ./state { State }
import ./wishes

// `shown` keeps a greeter from asking again, or undoing a decision, from a screen that's behind.
export mutation log(
  user: User,
  edit db: State,
  edit tx: Tx,
  id: Text,
  shown: Seen<Status>,
  standing: Standing,
) {
  // Whether "not now" has run out is judged from the time that's saved here.
  claim if succeeds {
    (old db).newcomers.row(id) is some(was)
      and db.newcomers.row(id) == Newcomer {
        ..was,
        membership: Membership { standing, logged: Stamp { by: user.id, at: tx.now } },
      }
  }

  var newcomer = access.newcomer(db, access.as_greeter(user), id)
  shown.check_unchanged(Status(db, newcomer.membership))
  if standing is :asked { check_can_ask(db, id, newcomer) }

  newcomer.membership = Membership { standing, logged: Stamp { by: user.id, at: tx.now } }
  db.newcomers.put(id, newcomer)
}

// Only the asking waits. Someone may make up their own mind at any time.
fn check_can_ask(db: State, id: Str, newcomer: Newcomer) {
  claim if db.newcomers.row(id) == newcomer { succeeds == people.is_ready(db, id) }

  if not newcomer.may_contact { fail calls.invalid("They've asked not to be contacted.") }
  if not wishes.has_seen_any(db, id, newcomer.wishes) {
    fail calls.invalid("Wait to ask until they've seen something that they wished for.")
  }

  if not people.may_be_asked(db, id, newcomer) {
    fail calls.invalid("They've already been asked, or given their answer.")
  }
}
