// Invitations. A greeter logs one before they send it, so that nobody else sends a second.
import calls { Seen }
import server/backend { Tx, User }
import ../share/situation { News }
import ./access { Greeter }
import ./account
import ./rows { Invitation, Reply, Stamp, TakenBack }
import ./state { State }

// Who last told a guest of a change, and when.
pub data ToldBy { by_name: Text, at: Moment }

// An invitation as the page shows it.
pub data Invited {
  night_id: Text,
  newcomer_id: Text,
  by_name: Text,
  at: Moment,
  reply: Reply,  // The one that counts.
  said: Reply,   // It differs from `reply` if it's out of date.
  heard_start: Moment,
  told: ToldBy?,
}

pub fn Invited.new(
  db: State,
  greeter: Greeter,
  night_id: Str,
  newcomer_id: Str,
  saved: Invitation,
) -> Invited {
  night = access.night(db, greeter, night_id)
  Invited {
    night_id,
    newcomer_id,
    by_name: account.name_of(db, saved.made.by),
    at: saved.made.at,
    reply: if saved.is_out_of_date(night) { :awaited } else { saved.reply },
    said: saved.reply,
    heard_start: saved.last_heard(night).starts,
    told: saved.told.map(it => ToldBy { by_name: account.name_of(db, it.by), at: it.at }),
  }
}

pub spec fn counted_reply(db: State, night_id: Str, newcomer_id: Str) -> Reply? {
  (night, saved) = (try db.nights.row(night_id), try db.invitations.row((night_id, newcomer_id)))
  heard = saved.heard else night.first_news
  counts = night.outcome is :called_off or (heard.is_on and heard.starts == night.starts)
  if counts { saved.reply } else { :awaited }
}

export mutation invite(user: User, edit db: State, edit tx: Tx, night_id: Text, newcomer_id: Text) {
  // The rules would all hold if every invitation were refused, or never saved.
  claim succeeds
    == (access.is_let_in(user) and can_invite(old db, user.id, tx.now, night_id, newcomer_id))
  claim if succeeds {
    db.nights.row(night_id) is some(night)
      and db.invitations.row((night_id, newcomer_id)) == Invitation {
        made: Stamp { by: user.id, at: tx.now },
        reply: :awaited,
        heard: News { starts: night.starts, place: night.place, is_on: true },
      }
  }

  greeter = access.as_greeter(user)
  check_can_invite(db, greeter, tx.now, night_id, newcomer_id)
  heard = access.night(db, greeter, night_id).news()
  made = Stamp { by: user.id, at: tx.now }
  db.invitations.insert((night_id, newcomer_id), Invitation { made, heard })
}

spec fn can_invite(db: State, user_id: Str, now: Moment, night_id: Str, newcomer_id: Str) -> Bool {
  db.invitations.row((night_id, newcomer_id)) is none
    and (db.taken_back.row((night_id, newcomer_id)) is none
      or db.taken_back.row((night_id, newcomer_id))?.inviter == user_id)
    and db.nights.row(night_id) is some(posted)
    and posted.outcome is :pending
    and now < posted.starts + 6h
    and db.newcomers.row(newcomer_id)?.may_contact == true
}

fn check_can_invite(db: State, greeter: Greeter, now: Moment, night_id: Str, newcomer_id: Str) {
  claim succeeds == can_invite(db, greeter.id, now, night_id, newcomer_id)

  night = access.night(db, greeter, night_id)
  if night.outcome is :called_off { fail calls.invalid("That night was called off.") }
  if night.is_over(now) { fail calls.invalid("That night is over.") }
  if not access.newcomer(db, greeter, newcomer_id).may_contact {
    fail calls.invalid("They've asked not to be contacted.")
  }

  if access.find_invitation(db, greeter, night_id, newcomer_id) is some(earlier) {
    inviter = account.name_of(db, earlier.made.by)
    who: Text = if earlier.made.by == greeter.id { "You have" } else { "{inviter} has" }
    fail calls.invalid("{who} already invited them to this night.")
  }

  if access.reserved_for(db, greeter, night_id, newcomer_id) is some(inviter) {
    fail calls.invalid("Only {account.name_of(db, inviter)} can invite them to this night.")
  }
}

// Any greeter may log a reply, since it doesn't always come to the one who asked.
export mutation set_reply(
  user: User,
  edit db: State,
  night_id: Text,
  newcomer_id: Text,
  reply: Reply,
  heard_start: Seen<Moment>,
) {
  // The rule that keeps an answered invitation would hold if no reply were ever saved.
  claim if succeeds { db.invitations.row((night_id, newcomer_id))?.reply == reply }

  // It's saved only for the start that the screen showed them as having heard.
  claim if succeeds {
    db.nights.row(night_id) is some(night)
      and db.invitations.row((night_id, newcomer_id)) is some(saved)
      and (saved.heard else night.first_news).starts == heard_start.value
  }

  greeter = access.as_greeter(user)
  var invitation = access.invitation(db, greeter, night_id, newcomer_id)
  night = access.night(db, greeter, night_id)
  heard = invitation.last_heard(night)
  if invitation.is_out_of_date(night) {
    news = if heard.is_on { "has moved" } else { "is back on" }
    fail calls.invalid("No reply can be logged until they've been told that the night {news}.")
  }

  // A reply that comes late would otherwise count for a start that they've been told of since.
  heard_start.check_unchanged(heard.starts, "They've been told of another start. Ask them again.")
  invitation.set_reply(reply)
  db.invitations.put((night_id, newcomer_id), invitation)
}

// For a slip. It may have been sent all the same, so only its greeter can invite that person again.
export mutation take_back(user: User, edit db: State, shown: Seen<Invited>) {
  greeter = access.as_greeter(user)
  Invited { night_id, newcomer_id, .. } = shown.value
  saved = access.invitation(db, greeter, night_id, newcomer_id)
  if access.take_back_refusal(greeter, saved) is some(reason) { fail calls.forbidden(reason) }
  shown.check_unchanged(Invited(db, greeter, night_id, newcomer_id, saved))
  db.invitations.remove((night_id, newcomer_id))
  db.taken_back.put((night_id, newcomer_id), TakenBack { inviter: saved.made.by })
}
