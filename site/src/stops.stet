// Stops a press, once, if its guest's row has changed since the greeter may have read it. They're
// often away meanwhile, sending their message. `calls.deciding_on` won't do, since it forgets a
// change that's ten minutes old, or whose button has left the screen.
//
// Each press has a Watch on what it goes by. If that has changed, the press is stopped and the
// Watch starts afresh. It also does so if the server refuses the press because of a change, since
// that counts as the stop. The presses differ only in this:
//
//   Press   Goes by                         Is watched until   Also starts afresh after
//   Told    the night, and what they heard  the page reloads   anyone's Told for that guest
//   Undo    their latest Told               the row goes       the row's own Told or Undo
//   Reply   the start that they heard       the row goes       the row's own Told or Undo
//
// A view that draws a guest's row makes one `guest_row`, and has each StoppableButton call that.
import calls { CallError, Seen }
import ../../share/situation { News }
import ../../src/invitations { Invited }
import ../../src/rows { Reply }
import ../../src/telling { GuestToTell, UndoableTold }

// The first value that was shown, and whether another has been since. None doesn't count as one.
type Watch<T: Owned + Copy + Equal> { first: T? = none, has_changed: Bool = false }

fn Watch.see<T: Owned + Copy + Equal>(edit self, shown: T?) {
  if @first is none { @first = shown }
  if shown is not none and shown != @first { @has_changed = true }
}

// Told goes by two things. A change to what they heard is no surprise after this page's own Undo.
type ToldWatch {
  heard_at: Moment,
  night: Watch<News> = Watch {},
  heard: Watch<News> = Watch {},
  was_undone_here: Bool = false,
}

// By night and newcomer. They're kept here so as to outlast the row, and its screen.
var told_watches = Map<(Text, Text), ToldWatch>()

fn key_of(guest: GuestToTell) -> (Text, Text) { (guest.change.night_id, guest.change.newcomer_id) }

fn see_for_told(guest: GuestToTell) {
  fresh = ToldWatch { heard_at: guest.heard_at }
  edit watch = @told_watches.get_or_insert(key_of(guest), fresh)
  if guest.heard_at > watch.heard_at { watch = fresh }
  watch.night.see(guest.change.current)
  watch.heard.see(guest.change.heard)
}

fn stop_or<R>(has_changed: Bool, start_afresh: fn(), save: fn() -> R fails CallError) -> R {
  if has_changed {
    start_afresh()
    reason = "That wasn't saved, because this has changed since you opened it."
    fail calls.invalid("{reason} Please check it and try again.").with_code("stopped")
  }

  await save() catch error {
    if error.code == "changed_elsewhere" { start_afresh() }
    fail error
  }
}

// It's given whatever the row shows: `to_tell` for Told, `undoable` for Undo, and `invited` for a
// reply.
pub helper guest_row(
  to_tell: GuestToTell? = none,
  undoable: UndoableTold? = none,
  invited: Invited? = none,
) {
  var undo_watch = Watch<UndoableTold> {}
  var reply_watch = Watch<Moment> {}
  live is_told_watched = to_tell is some(guest) and @told_watches.has(key_of(guest))

  // A Watch that has started afresh is shown the row again.
  task look {
    restart on to_tell, undoable, invited, @is_told_watched, @undo_watch, @reply_watch

    if to_tell is some(guest) and guest.may_tell { see_for_told(guest) }
    @undo_watch.see(undoable)
    @reply_watch.see(invited?.heard_start)
  }

  fn excuse_own_change() { (@undo_watch, @reply_watch) = (Watch {}, Watch {}) }

  pub fn tell(guest: GuestToTell) -> UndoableTold? {
    see_for_told(guest)
    watch = @told_watches[key_of(guest)]
    told = await stop_or(
      watch.night.has_changed or (watch.heard.has_changed and not watch.was_undone_here),
      () => { @told_watches.swap_remove(key_of(guest)) },
      // allow(unchecked-edit): `stop_or` checks it
      () => await Server.telling.log_told(Seen.of(guest.change)),
    )

    excuse_own_change()
    told
  }

  pub fn undo(told: UndoableTold) {
    await stop_or(
      @undo_watch.has_changed,
      () => @undo_watch = Watch {},
      // allow(unchecked-edit): `stop_or` checks it
      () => await undo_told(Seen.of(told)),
    )
    excuse_own_change()
  }

  pub fn log_reply(shown: Invited, reply: Reply) {
    Invited { night_id, newcomer_id, heard_start, .. } = shown
    await stop_or(
      @reply_watch.has_changed,
      () => @reply_watch = Watch {},
      // allow(unchecked-edit): `stop_or` checks it
      () => await Server.invitations.set_reply(night_id, newcomer_id, reply, Seen.of(heard_start)),
    )
  }
}

// The first screen's Undo isn't in a row and has no stop, so it calls this itself.
pub fn undo_told(shown: Seen<UndoableTold>) {
  await Server.telling.undo_told(shown)
  if edit @told_watches.get((shown.value.night_id, shown.value.newcomer_id)) is some(watch) {
    watch.was_undone_here = true
  }
}

// A stop puts a new button in this one's place, so that the page drops the rest of a double tap.
pub view StoppableButton(children: view(), on.press, ...button) {
  var stops = 0

  <button
    key={@stops}
    autofocus={@stops > 0}
    on.click={await on.press() catch error {
      if error.code == "stopped" { @stops += 1 }
      fail error
    }}
    ...
  >
    children()
  </button>
}
