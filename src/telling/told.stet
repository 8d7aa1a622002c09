// The Told button.
part of telling

// Logs that a guest has heard the night as it now stands. Returns none if that changed nothing.
export mutation log_told(
  user: User,
  edit db: State,
  edit tx: Tx,
  shown: Seen<UnheardChange>,
) -> UndoableTold? {
  spec key = (shown.value.night_id, shown.value.newcomer_id)
  spec was_due = is_due(old db, (old tx).now, key.0, key.1)
  spec may_log = access.is_let_in(user) and is_theirs(old db, user, key.0, key.1)
  claim db.invitations.differs_only_at((old db).invitations, key)
  claim identical(db, State { ..old db, invitations: db.invitations })

  // Nobody is logged as told of a change that the teller wasn't shown. Nor is a true one refused.
  claim if was_due { succeeds == (may_log and is_true_to(old db, shown.value)) }
  claim if not was_due { db.invitations.row(key) == (old db).invitations.row(key) }
  claim if succeeds and was_due and (old db).invitations.row(key) is some(was) {
    UnheardChange { heard, current, .. } = shown.value
    starts_afresh = current.is_on and (not heard.is_on or heard.starts != current.starts)
    db.invitations.row(key) is some(saved)
      and saved.heard == current
      and saved.told == Stamp { by: user.id, at: tx.now }
      and saved.reply == if starts_afresh { :awaited } else { was.reply }
  }

  // It offers an Undo exactly when it changed something, and that's for the Told that it saved.
  claim if succeeds {
    result == if was_due { open_to_undo(db, key.0, key.1) } else { none }
  }

  claim if succeeds and was_due { result is not none }

  greeter = access.as_greeter(user)
  UnheardChange { night_id, newcomer_id, .. } = shown.value
  var invitation = access.invitation(db, greeter, night_id, newcomer_id)
  if not access.may_tell(greeter, invitation) {
    fail calls.forbidden("Only their greeter or an organizer can log them as told.")
  }

  night = access.night(db, greeter, night_id)
  change = UnheardChange { ..shown.value, current: night.news() }
  shown.check_unchanged(change, "The night has changed again. Tell them how it stands now.")
  if not needs_telling(db, greeter, tx.now, night_id, night, newcomer_id) { return none }

  // The night may have been changed, and changed back, and someone else told them in between.
  shown.check_unchanged(
    UnheardChange { ..change, heard: invitation.last_heard(night) },
    "They've heard something else meanwhile. Tell them how it stands now.",
  )

  before = GuestSnapshot {
    heard: invitation.last_heard(night),
    told: invitation.told,
    reply: invitation.reply,
  }

  id = tx.new_id()
  invitation.latest_told = SavedUndo { id, before }
  if invitation.is_out_of_date(night) { invitation.set_reply(:awaited) }
  invitation.heard = night.news()
  invitation.told = Stamp { by: user.id, at: tx.now }
  db.invitations.put((night_id, newcomer_id), invitation)
  UndoableTold { night_id, newcomer_id, id }
}
