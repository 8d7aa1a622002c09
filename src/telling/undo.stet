// Undoing a Told.
part of telling

// Names one Told, so that Undo can say which it means.
pub data UndoableTold { night_id: Text, newcomer_id: Text, id: Text }

pub fn undoable(db: State, greeter: Greeter, night_id: Str, newcomer_id: Str) -> UndoableTold? {
  saved = try access.find_invitation(db, greeter, night_id, newcomer_id)
  latest = try saved.latest_told
  if latest.before is none or not access.may_tell(greeter, saved) { return none }
  UndoableTold { night_id, newcomer_id, id: latest.id }
}

// The id of a guest's latest Told, if that has been undone. The first screen then takes away its
// line about that Told.
export query undone(user: User, db: State, night_id: Text, newcomer_id: Text) -> Text? {
  saved = try access.find_invitation(db, access.as_greeter(user), night_id, newcomer_id)
  latest = try saved.latest_told
  if latest.before is none { latest.id } else { none }
}

// Takes back a guest's latest Told.
export mutation undo_told(user: User, edit db: State, shown: Seen<UndoableTold>) {
  spec key = (shown.value.night_id, shown.value.newcomer_id)
  spec may_undo = access.is_let_in(user) and is_theirs(old db, user, key.0, key.1)

  // It only takes back the Told that its screen showed, and changes no other invitation.
  claim succeeds
    == (may_undo
      and open_to_undo(old db, key.0, key.1) == shown.value
      and (old db).nights.row(key.0) is not none)
  claim db.invitations.differs_only_at((old db).invitations, key)
  claim identical(db, State { ..old db, invitations: db.invitations })
  claim if succeeds { open_to_undo(db, key.0, key.1) is none }
  claim if succeeds and (old db).invitations.row(key)?.latest_told?.before is some(replaced) {
    db.invitations.row(key) is some(saved)
      and saved.heard == replaced.heard
      and saved.told == replaced.told
  }

  // Nobody comes to count as coming, or not, on a day that they weren't answering for.
  claim if succeeds and (old db).invitations.row(key) is some(was) and was.heard is some(known) {
    db.invitations.row(key) is some(saved)
      and (saved.reply == was.latest_told?.before?.reply
        or (saved.reply == was.reply and saved.heard?.starts == known.starts))
  }

  greeter = access.as_greeter(user)
  UndoableTold { night_id, newcomer_id, .. } = shown.value
  var invitation = access.invitation(db, greeter, night_id, newcomer_id)
  if not access.may_tell(greeter, invitation) {
    fail calls.forbidden("Only their greeter or an organizer can undo a Told.")
  }

  // With none, they've been invited afresh since.
  latest = copy invitation.latest_told
  SavedUndo { id, before } =
    latest else fail calls.not_found("That invitation has been taken back.")
  shown.check_unchanged(
    UndoableTold { night_id, newcomer_id, id },
    "They've been logged as told again since, so that Told can't be undone.",
  )
  earlier = before else fail calls.invalid("That Told has already been undone.")

  // A reply that was logged since is for the start that they were told of, and mustn't come to
  // count for the earlier one.
  heard = invitation.last_heard(access.night(db, greeter, night_id))
  was_cleared = earlier.reply is not :awaited and not earlier.heard.is_on
  if was_cleared or earlier.heard.starts != heard.starts { invitation.set_reply(earlier.reply) }
  invitation.heard = earlier.heard
  invitation.told = earlier.told
  invitation.latest_told = SavedUndo { id, before: none }
  db.invitations.put((night_id, newcomer_id), invitation)
}
