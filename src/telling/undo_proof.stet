part of telling

// Proves that Told and then Undo, by anyone who may, is accepted and leaves the guest as they were.
// Nothing calls this.
pub fn undo_reverses_told(
  teller: User,
  undoer: User,
  edit db: State,
  edit tx: Tx,
  shown: Seen<UnheardChange>,
) -> ProofOnly<Bool> fails nothing {
  claim result

  UnheardChange { night_id, newcomer_id, .. } = shown.value
  night = db.nights.get(night_id) else return proof_only(true)
  was = db.invitations.get((night_id, newcomer_id)) else return proof_only(true)
  may_undo = undoer.role >= Role.organizer.rank()
    or (undoer.role >= Role.greeter.rank() and undoer.id == was.made.by)
  logged = log_told(teller, edit db, edit tx, shown) catch _ { return proof_only(true) }
  told = logged else return proof_only(true)
  undo_told(undoer, edit db, Seen.of(told)) catch _ { return proof_only(not may_undo) }

  saved = db.invitations.get((night_id, newcomer_id)) else return proof_only(false)
  proof_only(
    (saved.made, saved.reply, saved.was_answered(), saved.last_heard(night), saved.told)
      == (was.made, was.reply, was.was_answered(), was.last_heard(night), was.told)
  )
}
