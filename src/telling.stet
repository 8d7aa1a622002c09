// Telling guests that their night has moved, or is off, or is back on. Who needs telling is never
// saved, but worked out from what each guest last heard, so undoing a change takes them off the
// list.
//
// "Told" is the button that logs that a guest has heard of a change. In the order of its story:
// - News is what a guest has to know of a night: its start, its place, and whether it's on.
// - An UnheardChange has the News that one guest last heard, and the News that's true now.
// - A GuestToTell is a row of a list, with that change and how to reach the guest.
// - Told saves a GuestSnapshot of how the guest was before it, in their invitation's SavedUndo.
// - It gives the page an UndoableTold, which is what Undo sends back.
// - The page shows who told them, and when, from a ToldBy.
import calls { Seen }
import email { Email }
import server/backend { Now, Tx, User }
import ../share/names
import ../share/situation { News, Situation }
import ./access { Greeter }
import ./account
import ./nights
import ./roles { Role }
import ./rows { GuestSnapshot, Night, Reply, SavedUndo, Stamp }
import ./state { State }

// The parts share this file's names and imports, and their exports are at its address.
part telling/lists, telling/told, telling/undo, telling/undo_proof, telling/specs

// What one guest last heard, and what's true now.
pub data UnheardChange { night_id: Text, newcomer_id: Text, heard: News, current: News }

pub fn needs_telling(
  db: State,
  greeter: Greeter,
  now: Moment,
  night_id: Str,
  night: Night,
  newcomer_id: Str,
) -> Bool {
  claim if db.nights.row(night_id) == night { result == is_due(db, now, night_id, newcomer_id) }

  saved = access.find_invitation(db, greeter, night_id, newcomer_id) else return false
  (heard, current) = (saved.last_heard(night), night.news())
  has_news = if current.is_on { heard != current } else { heard.is_on }
  has_news
    and now < max(heard.starts, current.starts) + rows.night_length
    and (saved.reply is not :cannot_come or saved.is_out_of_date(night))
    and not access.did_come(db, greeter, night_id, newcomer_id)
    and access.may_contact(db, greeter, newcomer_id)
}
