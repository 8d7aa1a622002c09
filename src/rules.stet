// What a change may do to the saved rows. Each of these is a rule in State.rules, which gives it
// its name, and is tested in state.tests.
import server/private_rows { Private }
import server/saved_state { Tx }
import ../share/names
import ../share/sky
import ./people
import ./roles { Role }
import ./rows { GuestSnapshot, Invitation, Newcomer, Night, Profile, SavedUndo, Stamp }
import ./state { State }
import ./wishes

fn is_greeter(tx: Tx) -> Bool { tx.role >= Role.greeter.rank() }
fn is_organizer(tx: Tx) -> Bool { tx.role >= Role.organizer.rank() }

pub fn sets_only_own_name(before: State, after: State, tx: Tx) -> Bool {
  after.names.all_changes(before.names, (id, _, _) => is_organizer(tx) or id == tx.user_id)
}

// A link is in the name of whoever sent it, and that isn't forgotten while it could still be used.
pub fn keeps_link_senders(before: State, after: State, tx: Tx) -> Bool {
  after.link_senders.all_changes(before.link_senders, (invitee, _, row) => {
    if row is some(sender) { sender == tx.user_id } else { not has_unused_link(tx, invitee) }
  })
}

// This walks every link, since disabling or demoting someone changes none of the State's rows.
pub fn links_are_from_organizers(after: State, tx: Tx) -> Bool {
  after.link_senders.all().to_list().all(((invitee, sender_id)) => {
    if not has_unused_link(tx, invitee) { return true }
    sender = tx.members.get(sender_id) else return false
    not sender.disabled and sender.role >= Role.organizer.rank()
  })
}

fn has_unused_link(tx: Tx, user_id: Str) -> Bool { tx.members.get(user_id)?.invited == true }

pub fn keeps_sky_list(before: State, after: State, tx: Tx) -> Bool {
  after.targets.all_changes(before.targets, (_, old_target, new_target) => {
    new_target is not none and if old_target is none { is_greeter(tx) } else { is_organizer(tx) }
  })
}

pub fn gives_no_target_name_twice(before: State, after: State) -> Bool {
  after.targets.all_changes(before.targets, (id, _, row) => {
    name = names.key((row else return true).name)
    sky.classics.all(classic => classic.id == id or names.key(classic.name) != name)
      and after.targets.all().keys().all(other => {
        other == id or after.targets.get(other).map(it => names.key(it.name)) != name
      })
  })
}

// A night's row has what was seen, as well as its plan.
pub fn only_organizers_change_nights(before: State, after: State, tx: Tx) -> Bool {
  after.nights.all_changes(before.nights, (_, _, _) => is_organizer(tx))
}

pub fn reports_follow_nights(before: State, after: State, tx: Tx) -> Bool {
  after.nights.all_changes(before.nights, (_, _, row) => {
    row is some(night) and (night.outcome is not :reported(_) or night.starts <= tx.now)
  })
}

// An organizer has to withdraw the report, or put the night back on, as a step of its own.
pub fn keeps_reports_and_calling_off_apart(before: State, after: State) -> Bool {
  after.nights.all_changes(before.nights, (_, old_night, new_night) => {
    match (old_night?.outcome, new_night?.outcome) {
      (some(:reported(_)), some(:called_off)) | (some(:called_off), some(:reported(_))) => false
      else => true
    }
  })
}

// Only a new start is tested, so a night that has since grown old can still be edited.
pub fn starts_nights_within_two_years(before: State, after: State, tx: Tx) -> Bool {
  after.nights.all_new_values(
    before.nights,
    night => night.starts,
    starts => tx.now - 24h * 731 <= starts <= tx.now + 24h * 731,
  )
}

// Two greeters could each invite someone to their own copy. Only a new start or place is tested, so
// copies that an earlier release saved can still be edited.
pub fn posts_no_night_twice(before: State, after: State) -> Bool {
  after.nights.all_changes(before.nights, (id, old_night, new_night) => {
    given = when_and_where(new_night)
    given == when_and_where(old_night) or after.nights.all().keys().all(other => {
      other == id or when_and_where(after.nights.get(other)) != given
    })
  })
}

fn when_and_where(row: Night?) -> (Moment, Text)? {
  row.map(it => (it.starts, names.key(it.place)))
}

pub fn only_greeters_change_newcomers(before: State, after: State, tx: Tx) -> Bool {
  after.newcomers.all_changes(before.newcomers, (_, _, _) => is_greeter(tx))
    and after.profiles.all_changes(before.profiles, (_, _, _) => is_greeter(tx))
    and after.visits.all_changes(before.visits, (_, _, _) => is_greeter(tx))
    and after.invitations.all_changes(before.invitations, (_, _, _) => is_greeter(tx))
    and after.taken_back.all_changes(before.taken_back, (_, _, _) => is_greeter(tx))
}

pub fn only_organizers_remove_newcomers(before: State, after: State, tx: Tx) -> Bool {
  after.newcomers.all_changes(before.newcomers, (_, _, row) => row is not none or is_organizer(tx))
}

// A corrected report or check-in can still undo a wish, since that doesn't change this row.
pub fn only_organizers_remove_met_wishes(before: State, after: State, tx: Tx) -> Bool {
  after.newcomers.all_changes(before.newcomers, (id, old_row, new_row) => {
    (some(was), some(edited)) = (old_row, new_row) else return true
    is_organizer(tx) or was.wishes.all(target => {
      edited.wishes.has(target) or wishes.first_sighting(before, id, target) is none
    })
  })
}

// A corrected report or check-in may leave more than five unmet, and they all stay.
pub fn adds_wishes_only_up_to_five(before: State, after: State) -> Bool {
  after.newcomers.all_changes(before.newcomers, (id, old_row, new_row) => {
    wished = (new_row else return true).wishes
    was = old_row else return wished.size <= 5
    wished.all(target => was.wishes.has(target))
      or wished.count(target => wishes.first_sighting(before, id, target) is none) <= 5
  })
}

// Someone who was recorded twice could be invited twice. An index would do this with no walk, but
// any code could then search it for a name.
pub fn gives_no_name_twice(before: State, after: State) -> Bool {
  after.profiles.all_changes(before.profiles, (id, _, _) => takes_nobodys_name(before, after, id))
}

pub fn takes_nobodys_name(before: State, after: State, id: Str) -> Bool {
  name = name_in(after.profiles.get(id))
  name is none
    or name == name_in(before.profiles.get(id))
    or after.newcomers.all()
      .keys()
      .all(other => { other == id or name_in(after.profiles.get(other)) != name })
}

// The name, in the form in which it's compared. Only the rules and claims may call this, which
// main.stet's claim sees to.
pub fn name_in(row: Private<Profile>?) -> Text? {
  stored = try row
  names.key((try stored.read(private_rows.read_as(stored.owner))).name)
}

pub fn checks_in_only_while_open(before: State, after: State, tx: Tx) -> Bool {
  after.visits.all_changes(before.visits, (key, _, visit) => {
    visit is none or after.nights.get(key.1)?.is_open_for_check_in(tx.now) == true
  })
}

pub fn visited_nights_stay_open(before: State, after: State, tx: Tx) -> Bool {
  after.nights.all_changes(before.nights, (id, old_night, new_night) => {
    closes = old_night?.is_open_for_check_in(tx.now) == true
      and new_night?.is_open_for_check_in(tx.now) != true
    not closes or after.visits.count_by(it => it.night, id) == 0
  })
}

// Otherwise someone who came on one evening would count as having seen another's sky. Only a new
// start is tested, so a night that an earlier release moved too far can still be edited.
pub fn keeps_starts_near_check_ins(before: State, after: State) -> Bool {
  after.nights.all_changes(before.nights, (id, old_night, new_night) => {
    (some(was), some(edited)) = (old_night, new_night) else return true
    edited.starts == was.starts
      or after.visits
        .all_with_key(it => it.night, id)
        .values()
        .all(visit => edited.starts <= visit.logged.at + 6h)
  })
}

// The rule above goes by this time.
pub fn logs_check_ins_when_made(before: State, after: State, tx: Tx) -> Bool {
  after.visits.all_changes(before.visits, (_, old_row, new_row) => {
    new_row is none or new_row?.logged.at == (old_row?.logged.at else tx.now)
  })
}

// A night and a person have one row between them. So a second greeter's invitation would have to
// replace the first one's, or be made in another's name.
pub fn invites_once(before: State, after: State, tx: Tx) -> Bool {
  after.invitations.all_changes(before.invitations, (_, old_row, new_row) => {
    match (old_row, new_row) {
      (none, some(added)) => added.made.by == tx.user_id
      (some(first), some(edited)) => edited.made == first.made
      else => true
    }
  })
}

// The app can't know whether an invitation was sent, so one that's taken back still counts.
pub fn keeps_first_inviter(before: State, after: State) -> Bool {
  after.invitations.all_changes(
    before.invitations,
    (key, _, _) => keeps_inviter(before, after, key),
  )
    and after.taken_back.all_changes(
      before.taken_back,
      (key, _, _) => keeps_inviter(before, after, key),
    )
}

fn keeps_inviter(before: State, after: State, key: (Text, Text)) -> Bool {
  first = inviter(before, key) else return true
  inviter(after, key) == first or not after.newcomers.has(key.1)
}

fn inviter(db: State, key: (Text, Text)) -> Text? {
  if db.invitations.get(key) is some(standing) { return standing.made.by }
  db.taken_back.get(key)?.inviter
}

pub fn takes_back_only_own_invitations(before: State, after: State, tx: Tx) -> Bool {
  after.invitations.all_changes(before.invitations, (_, old_row, new_row) => {
    new_row is not none or is_organizer(tx) or old_row?.made.by == tx.user_id
  })
}

// A reply shows that the invitation was sent, and wasn't a slip. No edit may hide that there was a
// reply either, or the next change could take it back.
pub fn keeps_answered_invitations(before: State, after: State) -> Bool {
  after.invitations.all_changes(before.invitations, (key, old_row, new_row) => {
    not shows_a_reply(old_row) or shows_a_reply(new_row) or not after.newcomers.has(key.1)
  })
}

// This doesn't call `was_answered`, so that a mistake there can't loosen the rule too.
fn shows_a_reply(row: Invitation?) -> Bool {
  row is some(saved) and saved is not Invitation { reply: :awaited, had_reply: false, .. }
}

pub fn invites_only_in_time_and_with_consent(before: State, after: State, tx: Tx) -> Bool {
  after.invitations.all_changes(before.invitations, (key, old_row, _) => {
    old_row is not none
      or (after.nights.get(key.0)?.is_over(tx.now) == false
        and after.newcomers.get(key.1)?.may_contact == true)
  })
}

// Otherwise a guest could drop off "Guests to tell" with nobody answering for having told them.
pub fn guests_hear_only_when_told(before: State, after: State, tx: Tx) -> Bool {
  after.invitations.all_changes(before.invitations, (key, old_row, new_row) => {
    edited = new_row else return true
    is_current = after.nights.get(key.0) is some(night) and edited.last_heard(night) == night.news()
    was = old_row else return is_current and edited.told is none
    (edited.heard, edited.told) == (was.heard, was.told)
      or ((is_organizer(tx) or was.made.by == tx.user_id)
        and (restored_by_undo(was, edited) is not none
          or (is_current and edited.told == Stamp { by: tx.user_id, at: tx.now })))
  })
}

// If this edit takes back the latest Told, and uses up its Undo, returns what that Told replaced.
fn restored_by_undo(was: Invitation, edited: Invitation) -> GuestSnapshot? {
  latest = try was.latest_told
  earlier = try latest.before
  is_undo = edited.heard == earlier.heard
    and edited.told == earlier.told
    and edited.latest_told == SavedUndo { id: latest.id, before: none }
  if is_undo { earlier } else { none }
}

// Undo puts back what's saved here, so nothing else may be.
pub fn tolds_save_what_they_replace(before: State, after: State) -> Bool {
  after.invitations.all_changes(before.invitations, (key, old_row, new_row) => {
    edited = new_row else return true
    was = old_row else return edited.latest_told is none
    if restored_by_undo(was, edited) is not none { return true }
    if (edited.heard, edited.told) == (was.heard, was.told) {
      return edited.latest_told == was.latest_told
    }

    night = after.nights.get(key.0) else return false
    edited.latest_told?.before
      == GuestSnapshot { heard: was.last_heard(night), told: was.told, reply: was.reply }
  })
}

// A reply is about the start that its guest last heard. So one that's out of date stays as it is
// until they're told, and then starts afresh, and Undo carries none back to another start. This
// doesn't call `is_out_of_date`, so that a mistake there can't loosen the rule too.
pub fn keeps_replies_to_their_start(before: State, after: State) -> Bool {
  after.invitations.all_changes(before.invitations, (key, old_row, new_row) => {
    (some(was), some(edited)) = (old_row, new_row) else return true
    night = after.nights.get(key.0) else return false
    known = was.last_heard(night)
    if restored_by_undo(was, edited) is some(earlier) {
      stays =
        earlier.heard.starts == known.starts and (earlier.heard.is_on or earlier.reply is :awaited)
      return edited.reply == if stays { was.reply } else { earlier.reply }
    }

    night.outcome is :called_off
      or (known.is_on and known.starts == night.starts)
      or edited.reply == if edited.last_heard(night) == known { was.reply } else { :awaited }
  })
}

// It's what the guests of an earlier release have heard.
pub fn keeps_first_news(before: State, after: State) -> Bool {
  after.nights.all_changes(before.nights, (_, old_night, new_night) => {
    old_night is none or new_night?.first_news == old_night?.first_news
  })
}

// This is about the moment of asking. Someone stays asked if a report is corrected afterward.
pub fn asks_only_the_ready(before: State, after: State) -> Bool {
  after.newcomers.all_changes(before.newcomers, (id, old_row, new_row) => {
    newcomer = new_row else return true
    if newcomer.membership.standing is not :asked { return true }
    earlier = (old_row else return false).membership
    earlier == newcomer.membership
      or people.may_be_asked(before, id, Newcomer { ..newcomer, membership: earlier })
  })
}
