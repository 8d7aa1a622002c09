// How the saved rows agree with one another. These are tested after every change, and on all of the
// rows when a new release first starts.
import ./state { State }

pub fn targets_exist(before: State, after: State) -> Bool {
  after.newcomers.all_new_values(before.newcomers, it => it.wishes, ids => after.has_targets(ids))
    and after.nights.all_new_values(before.nights, it => it.planned, ids => after.has_targets(ids))
    and after.nights.all_new_values(before.nights, it => it.seen(), ids => after.has_targets(ids))
}

// Neither an edit nor taking back an invitation can break this, since they leave the key alone.
// Nights are never removed, and `removals_leave_nothing` covers newcomers.
pub fn guests_exist(before: State, after: State) -> Bool {
  after.visits.all_changes(before.visits, (key, old_row, _) => {
    old_row is not none or (after.newcomers.has(key.0) and after.nights.has(key.1))
  })
    and after.invitations.all_changes(before.invitations, (key, old_row, _) => {
      old_row is not none or (after.nights.has(key.0) and after.newcomers.has(key.1))
    })
    and after.taken_back.all_changes(before.taken_back, (key, old_row, _) => {
      old_row is not none
        or before.invitations.has(key)
        or (after.nights.has(key.0) and after.newcomers.has(key.1))
    })
}

// The two rows are added and removed together.
pub fn profiles_match_newcomers(before: State, after: State) -> Bool {
  after.newcomers.all_changes(before.newcomers, (id, old_row, row) => {
    (old_row is not none and row is not none) or after.profiles.has(id) == (row is not none)
  })
    and after.profiles.all_changes(before.profiles, (id, old_row, row) => {
      (old_row is not none and row is not none) or after.newcomers.has(id) == (row is not none)
    })
}

pub fn removals_leave_nothing(before: State, after: State) -> Bool {
  after.newcomers.all_changes(before.newcomers, (id, _, row) => {
    row is not none
      or (after.visits.count_under(id) == 0
        and after.invitations.count_by(it => it.newcomer, id) == 0
        and after.taken_back.count_by(it => it.newcomer, id) == 0)
  })
}
