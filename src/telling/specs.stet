// What the claims about telling go by. These read the saved rows for themselves, and call none of
// the code that they check.
part of telling

// Who needs telling, in NOTES.md's words.
spec fn is_due(db: State, now: Moment, night_id: Str, id: Str) -> Bool {
  night = db.nights.row(night_id) else return false
  saved = db.invitations.row((night_id, id)) else return false
  heard = saved.heard else night.first_news
  is_off = night.outcome is :called_off
  is_reply_stale = not is_off and (not heard.is_on or heard.starts != night.starts)
  ((is_off and heard.is_on) or is_reply_stale or (not is_off and heard.place != night.place))
    and (now < heard.starts + 6h or now < night.starts + 6h)
    and db.visits.row((id, night_id)) is none
    and db.newcomers.row(id)?.may_contact == true
    and (saved.reply is not :cannot_come or is_reply_stale)
}

// They can be reached, and still mean to come at a time and to a place where there's no night.
spec fn will_find_nobody(db: State, now: Moment, night_id: Str, id: Str) -> Bool {
  night = db.nights.row(night_id) else return false
  saved = db.invitations.row((night_id, id)) else return false
  plan = saved.heard else night.first_news
  saved.reply is :coming
    and plan.is_on
    and now <= plan.starts
    and (night.outcome is :called_off or (night.starts, night.place) != (plan.starts, plan.place))
    and db.visits.row((id, night_id)) is none
    and db.newcomers.row(id)?.may_contact == true
}

pub spec fn is_theirs(db: State, user: User, night_id: Str, id: Str) -> Bool {
  user.role >= Role.organizer.rank() or db.invitations.row((night_id, id))?.made.by == user.id
}

spec fn is_true_to(db: State, change: UnheardChange) -> Bool {
  db.nights.row(change.night_id) is some(night)
    and db.invitations.row((change.night_id, change.newcomer_id)) is some(saved)
    and change.heard == (saved.heard else night.first_news)
    and (change.current.starts, change.current.place) == (night.starts, night.place)
    and change.current.is_on == (night.outcome is not :called_off)
}

spec fn is_right(db: State, greeter: Greeter, now: Moment, listed: GuestToTell) -> Bool {
  key = (listed.change.night_id, listed.change.newcomer_id)
  is_due(db, now, key.0, key.1)
    and is_true_to(db, listed.change)
    and listed.may_tell == (greeter.is_organizer or db.invitations.row(key)?.made.by == greeter.id)
}

spec fn has_guest(listed: [GuestToTell], night_id: Str, id: Str) -> Bool {
  any it in listed {
    it.change.night_id == night_id and it.change.newcomer_id == id
  }
}

// A guest's latest Told, unless it has been undone or is from an earlier release.
pub spec fn open_to_undo(db: State, night_id: Str, newcomer_id: Str) -> UndoableTold? {
  latest = try db.invitations.row((night_id, newcomer_id))?.latest_told
  if latest.before is none { none } else { UndoableTold { night_id, newcomer_id, id: latest.id } }
}
