// What the server saves, and the rules that it follows. Rows are held in memory, and each change is
// synced to a log on disk before the reply is sent.
import calls
import server/members
import server/private_rows { Private }
import server/saved_state
import server/store
import ../share/sky
import ./invariants
import ./roles { Role }
import ./rows { AddedTarget, Invitation, Name, Newcomer, Night, Profile, TakenBack, Visit }
import ./rules

pub data VisitIndexes { night: store.Index<Text> }

pub VisitIndexes is store.Indexes<(Text, Text), Visit> {
  fn add_keys(edit self, key: (Text, Text), _visit: Visit) { @night.add(key.1) }
}

pub data InvitationIndexes { newcomer: store.Index<Text> }

pub InvitationIndexes is store.Indexes<(Text, Text), Invitation> {
  fn add_keys(edit self, key: (Text, Text), _invitation: Invitation) { @newcomer.add(key.1) }
}

pub data TakenBackIndexes { newcomer: store.Index<Text> }

pub TakenBackIndexes is store.Indexes<(Text, Text), TakenBack> {
  fn add_keys(edit self, key: (Text, Text), _row: TakenBack) { @newcomer.add(key.1) }
}

pub type State {
  // By user id. Show these to others, and not email addresses.
  pub names: store.Table<Text, Name> = store.Table(),

  // The id of the organizer who last sent each user a link to join. The row stays once it's used.
  pub link_senders: store.Table<Text, Text> = store.Table(),

  pub targets: store.Table<Text, AddedTarget> = store.Table(),        // by id
  pub nights: store.Table<Text, Night> = store.Table(),               // by id
  pub newcomers: store.Table<Text, Newcomer> = store.Table(),         // by id
  pub profiles: store.Table<Text, Private<Profile>> = store.Table(),  // by newcomer

  // By newcomer and night.
  pub visits: store.Table<(Text, Text), Visit, store.InMemory, VisitIndexes> = store.Table(),

  // By night and newcomer.
  pub invitations: store.Table<(Text, Text), Invitation, store.InMemory, InvitationIndexes> =
    store.Table(),

  // By night and newcomer. A row stays if its greeter invites them again.
  pub taken_back: store.Table<(Text, Text), TakenBack, store.InMemory, TakenBackIndexes> =
    store.Table(),
}

pub State is store.Tables

pub const database = saved_state.Database<State>.new()

// Users sign in with an email address that they've shown is theirs. Their session is in a cookie.
pub const store_options: saved_state.Options = saved_state.Options {
  members: members.Options {
    token_transport: :cookie,
    names: :confirmed_emails,
    // So that an organizer who leaves can be removed by another.
    top_role: Role.organizer.rank(),
  },
}

pub State is saved_state.Stored {
  keeps_members = true
  keeps_jobs = true
  staff_role = Role.organizer.rank()  // The lowest rank for an export that takes `Staff`.

  // This runs after every change, whichever mutation, job or sign-up made it. If a rule is broken,
  // nothing is saved.
  fn rules(before: State, after: State, edit tx: saved_state.Tx) {
    // A new table won't compile until it's listed here, as a reminder to give it a rule.
    State {
      names: _,
      link_senders: _,
      targets: _,
      nights: _,
      newcomers: _,
      profiles: _,
      visits: _,
      invitations: _,
      taken_back: _,
    } = after

    tx.guard_rule(
      "only an organizer can set someone else's name",
      rules.sets_only_own_name(before, after, tx),
    )

    tx.guard_rule(
      "no unused link outlasts its sender's being an organizer",
      rules.keeps_link_senders(before, after, tx) and rules.links_are_from_organizers(after, tx),
    )

    kept_sky_list = tx.keeps_rule(
      "greeters add targets, only an organizer corrects one, and none is removed",
      rules.keeps_sky_list(before, after, tx),
    )
    proved require kept_sky_list

    kept_target_names =
      tx.keeps_rule("no two targets share a name", rules.gives_no_target_name_twice(before, after))
    proved require kept_target_names

    kept_nights = tx.keeps_rule(
      "only an organizer can post or change a night, or record what was seen",
      rules.only_organizers_change_nights(before, after, tx),
    )
    proved require kept_nights

    kept_reports = tx.keeps_rule(
      "no night is removed, or reported before it starts",
      rules.reports_follow_nights(before, after, tx),
    )
    proved require kept_reports

    kept_outcomes = tx.keeps_rule(
      "a night with a report isn't called off, and one that's called off isn't reported",
      rules.keeps_reports_and_calling_off_apart(before, after),
    )
    proved require kept_outcomes

    kept_starts = tx.keeps_rule(
      "no night is posted, or moved, more than two years away",
      rules.starts_nights_within_two_years(before, after, tx),
    )
    proved require kept_starts

    kept_nights_apart = tx.keeps_rule(
      "no two nights are given the same start and place",
      rules.posts_no_night_twice(before, after),
    )
    proved require kept_nights_apart

    kept_newcomers = tx.keeps_rule(
      "only a greeter can change anything about a newcomer",
      rules.only_greeters_change_newcomers(before, after, tx),
    )
    proved require kept_newcomers

    kept_removals = tx.keeps_rule(
      "only an organizer can remove a newcomer",
      rules.only_organizers_remove_newcomers(before, after, tx),
    )
    proved require kept_removals

    kept_met_wishes = tx.keeps_rule(
      "only an organizer can remove a met wish",
      rules.only_organizers_remove_met_wishes(before, after, tx),
    )
    proved require kept_met_wishes

    kept_five_wishes = tx.keeps_rule(
      "no wish is added that leaves more than five unmet",
      rules.adds_wishes_only_up_to_five(before, after),
    )
    proved require kept_five_wishes

    kept_names =
      tx.keeps_rule("no two newcomers share a name", rules.gives_no_name_twice(before, after))
    proved require kept_names

    kept_check_in = tx.keeps_rule(
      "nobody is checked in on a night that's still to come or was called off",
      rules.checks_in_only_while_open(before, after, tx)
        and rules.visited_nights_stay_open(before, after, tx),
    )
    proved require kept_check_in

    kept_evenings = tx.keeps_rule(
      "no night is moved to start more than six hours after a check-in there was logged",
      rules.keeps_starts_near_check_ins(before, after)
        and rules.logs_check_ins_when_made(before, after, tx),
    )
    proved require kept_evenings

    kept_one_inviter = tx.keeps_rule(
      "two greeters can't both invite the same person to one night",
      rules.invites_once(before, after, tx),
    )
    proved require kept_one_inviter

    kept_first_inviter = tx.keeps_rule(
      "a person's inviter to a night never changes, whatever is taken back",
      rules.keeps_first_inviter(before, after),
    )
    proved require kept_first_inviter

    kept_take_backs = tx.keeps_rule(
      "only its greeter or an organizer can take back an invitation",
      rules.takes_back_only_own_invitations(before, after, tx),
    )
    proved require kept_take_backs

    kept_replies = tx.keeps_rule(
      "an invitation that has had a reply stays for as long as its newcomer does",
      rules.keeps_answered_invitations(before, after),
    )
    proved require kept_replies

    kept_invitations = tx.keeps_rule(
      "nobody is invited to a night that's over, or after asking not to be contacted",
      rules.invites_only_in_time_and_with_consent(before, after, tx),
    )
    proved require kept_invitations

    kept_hearing = tx.keeps_rule(
      "only a guest's greeter or an organizer changes what they've heard, by Told or Undo",
      rules.guests_hear_only_when_told(before, after, tx) and rules.keeps_first_news(before, after),
    )
    proved require kept_hearing

    kept_tolds = tx.keeps_rule(
      "a Told saves what it replaced, and nothing else does",
      rules.tolds_save_what_they_replace(before, after),
    )
    proved require kept_tolds

    kept_reply_starts = tx.keeps_rule(
      "a reply that's out of date is only changed by Told or Undo, and never moves to another start",
      rules.keeps_replies_to_their_start(before, after),
    )
    proved require kept_reply_starts

    kept_asking = tx.keeps_rule(
      "nobody is asked to join unless they're ready",
      rules.asks_only_the_ready(before, after),
    )
    proved require kept_asking
  }

  fn invariants(before: State, after: State, edit checks: saved_state.Checks) {
    kept_targets =
      checks.keeps_rule("every target is on the sky list", invariants.targets_exist(before, after))
    proved require kept_targets

    kept_guests =
      checks.keeps_rule("a guest and their night exist", invariants.guests_exist(before, after))
    proved require kept_guests

    kept_profiles = checks.keeps_rule(
      "each newcomer has a profile",
      invariants.profiles_match_newcomers(before, after),
    )
    proved require kept_profiles

    kept_removals = checks.keeps_rule(
      "a removed newcomer leaves no rows",
      invariants.removals_leave_nothing(before, after),
    )
    proved require kept_removals
  }
}

pub fn State.has_targets(self, target_ids: [Text]) -> Bool {
  target_ids.all(id => sky.classic(id) is not none or @targets.has(id))
}

pub fn State.check_on_sky_list(self, target_ids: [Text]) {
  if not @has_targets(target_ids) { fail calls.invalid("Choose targets from the sky list.") }
  if Set.of(target_ids).size < target_ids.size { fail calls.invalid("Choose each target once.") }
}
