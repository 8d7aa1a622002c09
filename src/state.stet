// What the server saves, and the rules that it follows. Rows are held in memory, and each change is
// synced to a log on disk before the reply is sent.
import server/members
import server/saved_state
import server/store
import ../share/sky { Kind }
import ./roles { Role }

// A form shows the message that follows each `where`.
pub type UserName = Text
  where not it.is_blank() and it.char_count() <= 100, "Enter a name of up to 100 characters."

pub type TargetName = Text
  where not it.is_blank() and it.char_count() <= 40, "Enter a name of up to 40 characters."

// A target that the club has added to the classics in share/sky.stet.
pub data AddedTarget { name: TargetName, kind: Kind }

pub type State {
  // By user id. Show these to others, and not email addresses.
  pub names: store.Table<Text, UserName> = store.Table(),
  pub targets: store.Table<Text, AddedTarget> = store.Table(),  // by id
}

pub State is store.Tables

pub const database = saved_state.Database<State>.new()

// Users sign in with an email address that they've shown is theirs. Their session is in a cookie.
pub const store_options: saved_state.Options = saved_state.Options {
  members: members.Options {
    token_transport: :cookie,
    names: :confirmed_emails,
    // So that an organizer who leaves can be removed by another.
    top_role: Role.organizer.rank(),
  },
}

pub State is saved_state.Stored {
  keeps_members = true
  keeps_jobs = true
  staff_role = Role.organizer.rank()  // The lowest rank for an export that takes `Staff`.

  // This runs after every change, whichever mutation, job or sign-up made it. If a rule is broken,
  // nothing is saved.
  fn rules(before: State, after: State, edit tx: saved_state.Tx) {
    // A new table won't compile until it's listed here.
    State { names, targets } = after
    is_greeter = tx.role >= Role.greeter.rank()
    is_organizer = tx.role >= Role.organizer.rank()

    only_own_name = names.all_changes(before.names, (id, _, _) => is_organizer or id == tx.user_id)
    tx.guard_rule("only an organizer can set someone else's name", only_own_name)

    may_list = targets.all_changes(before.targets, (_, old_target, new_target) => {
      new_target is not none and if old_target is none { is_greeter } else { is_organizer }
    })

    kept_sky_list = tx.keeps_rule(
      "greeters add targets, only an organizer corrects one, and none is removed",
      may_list,
    )
    proved require kept_sky_list
  }
}
