// Telling guests that their night has moved, or is off, or is back on. Who needs telling is never
// saved, but worked out from what each guest last heard, so undoing a change takes them off the
// list.
import calls { Seen }
import email { Email }
import text_search
import server/backend { Now, Tx, User }
import ./access { Greeter }
import ./account
import ./rows { News, Night, Reply, Stamp }
import ./state { State }

// What one guest last heard, and what's true now.
pub data Change { night_id: Text, newcomer_id: Text, heard: News, current: News }

// A guest who needs telling.
pub data Notice {
  change: Change,
  name: Text,
  email: Email?,
  phone: Text?,
  by_name: Text,
  heard_at: Moment,
  said: Reply,  // Their reply, even if it's out of date.
  is_out_of_date: Bool,
  is_held: Bool,  // The night has taken place already.
  may_tell: Bool,
}

// "Guests to tell": a greeter's own, or everyone's for an organizer.
export query list(user: User, db: State, now: Now) -> List<Notice> {
  greeter = access.as_greeter(user)

  // A night that's long over counts too, since a guest may have heard that it's still to come.
  all = access.night_ids(db, greeter).flat_map(night_id => notices(db, greeter, now, night_id))
  most_urgent_first(all.filter(it => it.may_tell))
}

fn most_urgent_first(listed: [Notice]) -> List<Notice> {
  listed.sorted_by(
    it => (
      min(it.change.heard.starts, it.change.current.starts),
      it.said is not :coming,
      text_search.fold(it.name),
    )
  )
}

// `if_called_off` is how many guests would need telling then.
pub data ToTell { notices: List<Notice>, if_called_off: Int }

// Everyone who needs telling about one night, whoever invited them.
export query at_night(user: User, db: State, now: Now, night_id: Text) -> ToTell {
  greeter = access.as_greeter(user)
  off = Night { ..access.night(db, greeter, night_id), outcome: :called_off }
  ToTell {
    notices: notices(db, greeter, now, night_id),
    if_called_off: access.invitee_ids(db, greeter, night_id)
      .count(id => needs_telling(db, greeter, now, night_id, off, id)),
  }
}

// Logs that a guest has heard the night as it now stands.
export mutation log_told(user: User, edit db: State, edit tx: Tx, shown: Seen<Change>) {
  greeter = access.as_greeter(user)
  Change { night_id, newcomer_id, .. } = shown.value
  var invitation = access.invitation(db, greeter, night_id, newcomer_id)
  if not access.may_tell(greeter, invitation) {
    fail calls.forbidden("Only their greeter or an organizer can log them as told.")
  }

  night = access.night(db, greeter, night_id)
  change = Change { ..shown.value, current: night.news() }
  shown.check_unchanged(change, "The night has changed again. Tell them how it stands now.")
  if not needs_telling(db, greeter, tx.now, night_id, night, newcomer_id) { return }

  // The night may have been changed, and changed back, and someone else told them in between.
  shown.check_unchanged(
    Change { ..change, heard: invitation.last_heard(night) },
    "They've heard something else meanwhile. Tell them how it stands now.",
  )

  if invitation.is_out_of_date(night) { invitation.set_reply(:awaited) }
  invitation.heard = night.news()
  invitation.told = Stamp { by: user.id, at: tx.now }
  db.invitations.put((night_id, newcomer_id), invitation)
}

fn notices(db: State, greeter: Greeter, now: Moment, night_id: Str) -> List<Notice> {
  night = access.night(db, greeter, night_id)
  access.invitee_ids(db, greeter, night_id)
    .filter(id => needs_telling(db, greeter, now, night_id, night, id))
    .map(id => notice(db, greeter, now, night_id, night, id))
}

fn notice(
  db: State,
  greeter: Greeter,
  now: Moment,
  night_id: Str,
  night: Night,
  newcomer_id: Str,
) -> Notice {
  saved = access.invitation(db, greeter, night_id, newcomer_id)
  profile = access.profile(db, greeter, newcomer_id)
  Notice {
    change: Change { night_id, newcomer_id, heard: saved.last_heard(night), current: night.news() },
    name: profile.name,
    email: profile.email,
    phone: profile.phone,
    by_name: account.name_of(db, saved.made.by),
    heard_at: (saved.told else saved.made).at,
    said: saved.reply,
    is_out_of_date: saved.is_out_of_date(night),
    is_held: night.outcome is not :called_off and night.is_over(now),
    may_tell: access.may_tell(greeter, saved),
  }
}

pub fn needs_telling(
  db: State,
  greeter: Greeter,
  now: Moment,
  night_id: Str,
  night: Night,
  newcomer_id: Str,
) -> Bool {
  saved = access.invitation(db, greeter, night_id, newcomer_id)
  (heard, current) = (saved.last_heard(night), night.news())
  has_news = if current.is_on { heard != current } else { heard.is_on }
  has_news
    and now < max(heard.starts, current.starts) + rows.night_length
    and (saved.reply is not :cannot_come or saved.is_out_of_date(night))
    and not access.did_come(db, greeter, night_id, newcomer_id)
    and access.newcomer(db, greeter, newcomer_id).may_contact
}
