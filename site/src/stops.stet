// Stops a press, once, if its row has changed since the greeter may have read it. They're often
// away meanwhile, sending their message. `calls.deciding_on` won't do, since it forgets a change
// that's ten minutes old, or whose button has left the screen.
import calls { CallError, Seen }
import ../../src/rows { News }
import ../../src/telling { Change, Notice, Telling }

fn stop_press() {
  reason = "That wasn't saved, because this has changed since you opened it."
  fail calls.invalid("{reason} Please check it and try again.").with_code("stopped")
}

// A stop puts a new button in this one's place, so that the page drops the rest of a double tap.
pub view StoppableButton(children: view(), on.press, ...button) {
  var stops = 0

  <button
    key={@stops}
    autofocus={@stops > 0}
    on.click={await on.press() catch error {
      if error.code == "stopped" { @stops += 1 }
      fail error
    }}
    ...
  >
    children()
  </button>
}

// Watches one value for as long as its view is drawn, passing over any time when there's none.
pub helper watching<T: Owned + Copy + Equal>(shown: T?) {
  var first: T? = none
  var has_changed = false

  task watch {
    restart on shown, @first

    if @first is none { @first = shown }
    if shown is not none and shown != @first { @has_changed = true }
  }

  // For a change that the greeter has made, or has just been told of.
  pub fn start_afresh() { (@first, @has_changed) = (none, false) }

  pub fn stop_or(save: fn() fails CallError) {
    if @has_changed {
      start_afresh()
      stop_press()
    }

    await save() catch error {
      if error.code == "changed_elsewhere" { start_afresh() }
      fail error
    }
  }
}

// A guest's row as this page first showed it, since they were last told or Told was last stopped.
// `heard` is none once this page's own Undo has changed it, which is no surprise.
data FirstShown { heard_at: Moment, heard: News?, current: News, has_changed: Bool = false }

fn FirstShown.new(notice: Notice) -> FirstShown {
  Change { heard, current, .. } = notice.change
  FirstShown { heard_at: notice.heard_at, heard, current }
}

// By night and newcomer. These outlast the row, and its screen.
var first_shown = Map<(Text, Text), FirstShown>()

pub fn note_shown(notice: Notice) {
  Change { night_id, newcomer_id, current, .. } = notice.change
  edit first = @first_shown.get_or_insert((night_id, newcomer_id), FirstShown(notice))
  if notice.heard_at > first.heard_at { first = FirstShown(notice) }
  if current != first.current { first.has_changed = true }
}

// The rows are noted again whenever this goes up.
pub var refusals = 0

pub fn log_told(notice: Notice) -> Telling? {
  note_shown(notice)
  Change { night_id, newcomer_id, heard, .. } = notice.change
  first = @first_shown[(night_id, newcomer_id)]
  if first.has_changed or (first.heard else heard) != heard {
    @first_shown[(night_id, newcomer_id)] = FirstShown(notice)
    stop_press()
  }

  // allow(unchecked-edit): it was checked just above
  await Server.telling.log_told(Seen.of(notice.change)) catch error {
    // The server has stopped it, so the change that comes with its answer needs no second stop.
    if error.code == "changed_elsewhere" {
      @first_shown.swap_remove((night_id, newcomer_id))
      @refusals += 1
    }

    fail error
  }
}

pub fn undo_told(shown: Seen<Telling>) {
  await Server.telling.undo_told(shown)
  if edit @first_shown.get((shown.value.night_id, shown.value.newcomer_id)) is some(first) {
    first.heard = none
  }
}
