// Telling guests that their night has moved, or is off, or is back on. Who needs telling is never
// saved, but worked out from what each guest last heard, so undoing a change takes them off the
// list.
import calls { Seen }
import email { Email }
import server/backend { Now, Tx, User }
import ../share/names
import ./access { Greeter }
import ./account
import ./roles { Role }
import ./rows { GuestSnapshot, News, Night, Reply, SavedUndo, Stamp }
import ./state { State }

// What one guest last heard, and what's true now.
pub data UnheardChange { night_id: Text, newcomer_id: Text, heard: News, current: News }

// A guest who needs telling.
pub data GuestToTell {
  change: UnheardChange,
  name: Text,
  email: Email?,
  phone: Text?,
  by_name: Text,
  heard_at: Moment,
  said: Reply,  // Their reply, even if it's out of date.
  is_out_of_date: Bool,
  is_held: Bool,  // The night has taken place already.
  may_tell: Bool,
}

// "Guests to tell": a greeter's own, or everyone's for an organizer.
export query list(user: User, db: State, now: Now) -> List<GuestToTell> {
  // It has everyone who needs telling and is theirs to tell, and nobody else.
  claim if succeeds {
    every night_id: Text {
      every id: Text {
        (is_due(db, now, night_id, id) and is_theirs(db, user, night_id, id))
          == has_guest(result, night_id, id)
      }
    }
  }

  claim if succeeds {
    every it in result { is_true_to(db, it.change) }
  }

  // Nobody who said that they're coming is left to drive to an empty field.
  claim if succeeds {
    every night_id: Text {
      every id: Text {
        if is_theirs(db, user, night_id, id) and will_find_nobody(db, now, night_id, id) {
          has_guest(result, night_id, id)
        }
      }
    }
  }

  // No greeter is led to write to someone who has asked to be left alone.
  claim if succeeds {
    every it in result { db.newcomers.row(it.change.newcomer_id)?.may_contact == true }
  }

  all = everyone_to_tell(db, access.as_greeter(user), now)
  most_urgent_first(all.filter(it => it.may_tell))
}

// A night that's long over counts too, since a guest may have heard that it's still to come.
fn everyone_to_tell(db: State, greeter: Greeter, now: Moment) -> List<GuestToTell> {
  claim if succeeds {
    every it in result { is_right(db, greeter, now, it) }
  }

  claim if succeeds {
    every night_id: Text {
      every id: Text {
        if is_due(db, now, night_id, id) { has_guest(result, night_id, id) }
      }
    }
  }

  night_ids = access.night_ids(db, greeter)
  var found = List<GuestToTell>()
  for done, night_id in night_ids {
    invariant every it in found { is_right(db, greeter, now, it) }
    invariant every i in 0..done {
      every id: Text {
        if is_due(db, now, night_ids[i], id) { has_guest(found, night_ids[i], id) }
      }
    }

    found.append(guests_to_tell(db, greeter, now, night_id))
  }

  found
}

fn most_urgent_first(listed: [GuestToTell]) -> List<GuestToTell> {
  claim is_permutation(result, listed)

  listed.sorted_by(
    it => (
      min(it.change.heard.starts, it.change.current.starts),
      it.said is not :coming,
      names.sort_key(it.name),
    )
  )
}

// `if_called_off` is how many guests would need telling then. Renaming `notices` would change
// what's sent, and pages that are open would be refused.
pub data ToTellAtNight { notices: List<GuestToTell>, if_called_off: Int }

// Everyone who needs telling about one night, whoever invited them.
export query at_night(user: User, db: State, now: Now, night_id: Text) -> ToTellAtNight {
  claim if succeeds {
    every id: Text {
      is_due(db, now, night_id, id) == any it in result.notices { it.change.newcomer_id == id }
    }
  }

  claim if succeeds {
    every it in result.notices { it.change.night_id == night_id and is_true_to(db, it.change) }
  }

  greeter = access.as_greeter(user)
  off = Night { ..access.night(db, greeter, night_id), outcome: :called_off }
  ToTellAtNight {
    notices: guests_to_tell(db, greeter, now, night_id),
    if_called_off: access.invitee_ids(db, greeter, night_id)
      .count(id => needs_telling(db, greeter, now, night_id, off, id)),
  }
}

// Names one Told, so that Undo can say which it means.
pub data UndoableTold { night_id: Text, newcomer_id: Text, id: Text }

// Logs that a guest has heard the night as it now stands. Returns none if that changed nothing.
export mutation log_told(
  user: User,
  edit db: State,
  edit tx: Tx,
  shown: Seen<UnheardChange>,
) -> UndoableTold? {
  spec key = (shown.value.night_id, shown.value.newcomer_id)
  spec was_due = is_due(old db, (old tx).now, key.0, key.1)
  spec may_log = access.is_let_in(user) and is_theirs(old db, user, key.0, key.1)
  claim db.invitations.differs_only_at((old db).invitations, key)
  claim identical(db, State { ..old db, invitations: db.invitations })

  // Nobody is logged as told of a change that the teller wasn't shown. Nor is a true one refused.
  claim if was_due { succeeds == (may_log and is_true_to(old db, shown.value)) }
  claim if not was_due { db.invitations.row(key) == (old db).invitations.row(key) }
  claim if succeeds and was_due and (old db).invitations.row(key) is some(was) {
    UnheardChange { heard, current, .. } = shown.value
    starts_afresh = current.is_on and (not heard.is_on or heard.starts != current.starts)
    db.invitations.row(key) is some(saved)
      and saved.heard == current
      and saved.told == Stamp { by: user.id, at: tx.now }
      and saved.reply == if starts_afresh { :awaited } else { was.reply }
  }

  // It offers an Undo exactly when it changed something, and that's for the Told that it saved.
  claim if succeeds {
    result == if was_due { open_to_undo(db, key.0, key.1) } else { none }
  }

  claim if succeeds and was_due { result is not none }

  greeter = access.as_greeter(user)
  UnheardChange { night_id, newcomer_id, .. } = shown.value
  var invitation = access.invitation(db, greeter, night_id, newcomer_id)
  if not access.may_tell(greeter, invitation) {
    fail calls.forbidden("Only their greeter or an organizer can log them as told.")
  }

  night = access.night(db, greeter, night_id)
  change = UnheardChange { ..shown.value, current: night.news() }
  shown.check_unchanged(change, "The night has changed again. Tell them how it stands now.")
  if not needs_telling(db, greeter, tx.now, night_id, night, newcomer_id) { return none }

  // The night may have been changed, and changed back, and someone else told them in between.
  shown.check_unchanged(
    UnheardChange { ..change, heard: invitation.last_heard(night) },
    "They've heard something else meanwhile. Tell them how it stands now.",
  )

  before = GuestSnapshot {
    heard: invitation.last_heard(night),
    told: invitation.told,
    reply: invitation.reply,
  }

  id = tx.new_id()
  invitation.latest_told = SavedUndo { id, before }
  if invitation.is_out_of_date(night) { invitation.set_reply(:awaited) }
  invitation.heard = night.news()
  invitation.told = Stamp { by: user.id, at: tx.now }
  db.invitations.put((night_id, newcomer_id), invitation)
  UndoableTold { night_id, newcomer_id, id }
}

pub fn undoable(db: State, greeter: Greeter, night_id: Str, newcomer_id: Str) -> UndoableTold? {
  saved = try access.find_invitation(db, greeter, night_id, newcomer_id)
  latest = try saved.latest_told
  if latest.before is none or not access.may_tell(greeter, saved) { return none }
  UndoableTold { night_id, newcomer_id, id: latest.id }
}

// The id of a guest's latest Told, if that has been undone.
export query undone(user: User, db: State, night_id: Text, newcomer_id: Text) -> Text? {
  saved = try access.find_invitation(db, access.as_greeter(user), night_id, newcomer_id)
  latest = try saved.latest_told
  if latest.before is none { latest.id } else { none }
}

// Takes back a guest's latest Told.
export mutation undo_told(user: User, edit db: State, shown: Seen<UndoableTold>) {
  spec key = (shown.value.night_id, shown.value.newcomer_id)
  spec may_undo = access.is_let_in(user) and is_theirs(old db, user, key.0, key.1)

  // It only takes back the Told that its screen showed, and changes no other invitation.
  claim succeeds
    == (may_undo
      and open_to_undo(old db, key.0, key.1) == shown.value
      and (old db).nights.row(key.0) is not none)
  claim db.invitations.differs_only_at((old db).invitations, key)
  claim identical(db, State { ..old db, invitations: db.invitations })
  claim if succeeds { open_to_undo(db, key.0, key.1) is none }
  claim if succeeds and (old db).invitations.row(key)?.latest_told?.before is some(replaced) {
    db.invitations.row(key) is some(saved)
      and saved.heard == replaced.heard
      and saved.told == replaced.told
  }

  // Nobody comes to count as coming, or not, on a day that they weren't answering for.
  claim if succeeds and (old db).invitations.row(key) is some(was) and was.heard is some(known) {
    db.invitations.row(key) is some(saved)
      and (saved.reply == was.latest_told?.before?.reply
        or (saved.reply == was.reply and saved.heard?.starts == known.starts))
  }

  greeter = access.as_greeter(user)
  UndoableTold { night_id, newcomer_id, .. } = shown.value
  var invitation = access.invitation(db, greeter, night_id, newcomer_id)
  if not access.may_tell(greeter, invitation) {
    fail calls.forbidden("Only their greeter or an organizer can undo a Told.")
  }

  // With none, they've been invited afresh since.
  latest = copy invitation.latest_told
  SavedUndo { id, before } =
    latest else fail calls.not_found("That invitation has been taken back.")
  shown.check_unchanged(
    UndoableTold { night_id, newcomer_id, id },
    "They've been logged as told again since, so that Told can't be undone.",
  )
  earlier = before else fail calls.invalid("That Told has already been undone.")

  // A reply that was logged since is for the start that they were told of, and mustn't come to
  // count for the earlier one.
  heard = invitation.last_heard(access.night(db, greeter, night_id))
  was_cleared = earlier.reply is not :awaited and not earlier.heard.is_on
  if was_cleared or earlier.heard.starts != heard.starts { invitation.set_reply(earlier.reply) }
  invitation.heard = earlier.heard
  invitation.told = earlier.told
  invitation.latest_told = SavedUndo { id, before: none }
  db.invitations.put((night_id, newcomer_id), invitation)
}

// Proves that Told and then Undo, by anyone who may, is accepted and leaves the guest as they were.
// Nothing calls this.
pub fn undo_reverses_told(
  teller: User,
  undoer: User,
  edit db: State,
  edit tx: Tx,
  shown: Seen<UnheardChange>,
) -> ProofOnly<Bool> fails nothing {
  claim result

  UnheardChange { night_id, newcomer_id, .. } = shown.value
  night = db.nights.get(night_id) else return proof_only(true)
  was = db.invitations.get((night_id, newcomer_id)) else return proof_only(true)
  may_undo = undoer.role >= Role.organizer.rank()
    or (undoer.role >= Role.greeter.rank() and undoer.id == was.made.by)
  logged = log_told(teller, edit db, edit tx, shown) catch _ { return proof_only(true) }
  told = logged else return proof_only(true)
  undo_told(undoer, edit db, Seen.of(told)) catch _ { return proof_only(not may_undo) }

  saved = db.invitations.get((night_id, newcomer_id)) else return proof_only(false)
  proof_only(
    (saved.made, saved.reply, saved.was_answered(), saved.last_heard(night), saved.told)
      == (was.made, was.reply, was.was_answered(), was.last_heard(night), was.told)
  )
}

fn guests_to_tell(db: State, greeter: Greeter, now: Moment, night_id: Str) -> List<GuestToTell> {
  claim if succeeds {
    every it in result {
      it.change.night_id == night_id and is_right(db, greeter, now, it)
    }
  }

  claim if succeeds {
    every id: Text {
      if is_due(db, now, night_id, id) { has_guest(result, night_id, id) }
    }
  }

  night = access.night(db, greeter, night_id)
  access.invitee_ids(db, greeter, night_id)
    .filter(id => needs_telling(db, greeter, now, night_id, night, id))
    .map(id => guest_to_tell(db, greeter, now, night_id, night, id))
}

fn guest_to_tell(
  db: State,
  greeter: Greeter,
  now: Moment,
  night_id: Str,
  night: Night,
  newcomer_id: Str,
) -> GuestToTell {
  saved = access.invitation(db, greeter, night_id, newcomer_id)
  profile = access.profile(db, greeter, newcomer_id)
  GuestToTell {
    change: UnheardChange {
      night_id,
      newcomer_id,
      heard: saved.last_heard(night),
      current: night.news(),
    },
    name: profile.name,
    email: profile.email,
    phone: profile.phone,
    by_name: account.name_of(db, saved.made.by),
    heard_at: (saved.told else saved.made).at,
    said: saved.reply,
    is_out_of_date: saved.is_out_of_date(night),
    is_held: night.outcome is not :called_off and night.is_over(now),
    may_tell: access.may_tell(greeter, saved),
  }
}

pub fn needs_telling(
  db: State,
  greeter: Greeter,
  now: Moment,
  night_id: Str,
  night: Night,
  newcomer_id: Str,
) -> Bool {
  claim if db.nights.row(night_id) == night { result == is_due(db, now, night_id, newcomer_id) }

  saved = access.find_invitation(db, greeter, night_id, newcomer_id) else return false
  (heard, current) = (saved.last_heard(night), night.news())
  has_news = if current.is_on { heard != current } else { heard.is_on }
  has_news
    and now < max(heard.starts, current.starts) + rows.night_length
    and (saved.reply is not :cannot_come or saved.is_out_of_date(night))
    and not access.did_come(db, greeter, night_id, newcomer_id)
    and access.may_contact(db, greeter, newcomer_id)
}

// Who needs telling, in NOTES.md's words.
spec fn is_due(db: State, now: Moment, night_id: Str, id: Str) -> Bool {
  night = db.nights.row(night_id) else return false
  saved = db.invitations.row((night_id, id)) else return false
  heard = saved.heard else night.first_news
  is_off = night.outcome is :called_off
  is_reply_stale = not is_off and (not heard.is_on or heard.starts != night.starts)
  ((is_off and heard.is_on) or is_reply_stale or (not is_off and heard.place != night.place))
    and (now < heard.starts + 6h or now < night.starts + 6h)
    and db.visits.row((id, night_id)) is none
    and db.newcomers.row(id)?.may_contact == true
    and (saved.reply is not :cannot_come or is_reply_stale)
}

// A guest's latest Told, unless it has been undone or is from an earlier release.
pub spec fn open_to_undo(db: State, night_id: Str, newcomer_id: Str) -> UndoableTold? {
  latest = try db.invitations.row((night_id, newcomer_id))?.latest_told
  if latest.before is none { none } else { UndoableTold { night_id, newcomer_id, id: latest.id } }
}

pub spec fn is_theirs(db: State, user: User, night_id: Str, id: Str) -> Bool {
  user.role >= Role.organizer.rank() or db.invitations.row((night_id, id))?.made.by == user.id
}

spec fn is_true_to(db: State, change: UnheardChange) -> Bool {
  db.nights.row(change.night_id) is some(night)
    and db.invitations.row((change.night_id, change.newcomer_id)) is some(saved)
    and change.heard == (saved.heard else night.first_news)
    and (change.current.starts, change.current.place) == (night.starts, night.place)
    and change.current.is_on == (night.outcome is not :called_off)
}

spec fn is_right(db: State, greeter: Greeter, now: Moment, listed: GuestToTell) -> Bool {
  key = (listed.change.night_id, listed.change.newcomer_id)
  is_due(db, now, key.0, key.1)
    and is_true_to(db, listed.change)
    and listed.may_tell == (greeter.is_organizer or db.invitations.row(key)?.made.by == greeter.id)
}

spec fn has_guest(listed: [GuestToTell], night_id: Str, id: Str) -> Bool {
  any it in listed {
    it.change.night_id == night_id and it.change.newcomer_id == id
  }
}

// They can be reached, and still mean to come at a time and to a place where there's no night.
spec fn will_find_nobody(db: State, now: Moment, night_id: Str, id: Str) -> Bool {
  night = db.nights.row(night_id) else return false
  saved = db.invitations.row((night_id, id)) else return false
  plan = saved.heard else night.first_news
  saved.reply is :coming
    and plan.is_on
    and now <= plan.starts
    and (night.outcome is :called_off or (night.starts, night.place) != (plan.starts, plan.place))
    and db.visits.row((id, night_id)) is none
    and db.newcomers.row(id)?.may_contact == true
}
