// What the server saves, and the rules that it follows. Rows are held in memory, and each change is
// synced to a log on disk before the reply is sent.
import calls
import server/members
import server/private_rows { Private }
import server/saved_state
import server/store
import ../share/sky
import ./roles { Role }
import ./rows { AddedTarget, Name, Newcomer, Night, Profile, Visit }

pub data VisitIndexes { night: store.Index<Text> }

pub VisitIndexes is store.Indexes<(Text, Text), Visit> {
  fn add_keys(edit self, key: (Text, Text), _visit: Visit) { @night.add(key.1) }
}

pub type State {
  // By user id. Show these to others, and not email addresses.
  pub names: store.Table<Text, Name> = store.Table(),
  pub targets: store.Table<Text, AddedTarget> = store.Table(),        // by id
  pub nights: store.Table<Text, Night> = store.Table(),               // by id
  pub newcomers: store.Table<Text, Newcomer> = store.Table(),         // by id
  pub profiles: store.Table<Text, Private<Profile>> = store.Table(),  // by newcomer

  // By newcomer and night.
  pub visits: store.Table<(Text, Text), Visit, store.InMemory, VisitIndexes> = store.Table(),
}

pub State is store.Tables

pub const database = saved_state.Database<State>.new()

// Users sign in with an email address that they've shown is theirs. Their session is in a cookie.
pub const store_options: saved_state.Options = saved_state.Options {
  members: members.Options {
    token_transport: :cookie,
    names: :confirmed_emails,
    // So that an organizer who leaves can be removed by another.
    top_role: Role.organizer.rank(),
  },
}

pub State is saved_state.Stored {
  keeps_members = true
  keeps_jobs = true
  staff_role = Role.organizer.rank()  // The lowest rank for an export that takes `Staff`.

  // This runs after every change, whichever mutation, job or sign-up made it. If a rule is broken,
  // nothing is saved.
  fn rules(before: State, after: State, edit tx: saved_state.Tx) {
    // A new table won't compile until it's listed here.
    State { names, targets, nights, newcomers, profiles, visits } = after
    is_greeter = tx.role >= Role.greeter.rank()
    is_organizer = tx.role >= Role.organizer.rank()

    only_own_name = names.all_changes(before.names, (id, _, _) => is_organizer or id == tx.user_id)
    tx.guard_rule("only an organizer can set someone else's name", only_own_name)

    may_list = targets.all_changes(before.targets, (_, old_target, new_target) => {
      new_target is not none and if old_target is none { is_greeter } else { is_organizer }
    })

    kept_sky_list = tx.keeps_rule(
      "greeters add targets, only an organizer corrects one, and none is removed",
      may_list,
    )
    proved require kept_sky_list

    // A night's row has what was seen, as well as its plan.
    may_change_nights = nights.all_changes(before.nights, (_, _, _) => is_organizer)
    kept_nights = tx.keeps_rule(
      "only an organizer can post or change a night, or record what was seen",
      may_change_nights,
    )
    proved require kept_nights

    has_started = nights.all_changes(before.nights, (_, _, row) => {
      row is some(night) and (night.outcome is not :reported(_) or night.starts <= tx.now)
    })

    kept_reports = tx.keeps_rule("no night is removed, or reported before it starts", has_started)
    proved require kept_reports

    may_record = newcomers.all_changes(before.newcomers, (_, _, _) => is_greeter)
      and profiles.all_changes(before.profiles, (_, _, _) => is_greeter)
      and visits.all_changes(before.visits, (_, _, _) => is_greeter)
    kept_greeters_only =
      tx.keeps_rule("only a greeter can change anything about a newcomer", may_record)
    proved require kept_greeters_only

    in_time = visits.all_changes(before.visits, (key, _, visit) => {
      visit is none or (nights.get(key.1) is some(night) and night.is_open_for_check_in(tx.now))
    })

    stays_open = nights.all_changes(before.nights, (id, _, night) => {
      visits.count_by(it => it.night, id) == 0 or night?.is_open_for_check_in(tx.now) == true
    })

    kept_check_in = tx.keeps_rule(
      "nobody is checked in on a night that's still to come or was called off",
      in_time and stays_open,
    )
    proved require kept_check_in
  }
}

pub fn State.check_on_sky_list(self, target_ids: [Text]) {
  if not target_ids.all(id => sky.classic(id) is not none or @targets.has(id)) {
    fail calls.invalid("Choose targets from the sky list.")
  }

  if Set.of(target_ids).size < target_ids.size { fail calls.invalid("Choose each target once.") }
}
