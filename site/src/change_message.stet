// The message that tells a guest that their night has moved, or is off, or is back on.
import ../../share/situation { Situation }
import ../../src/newcomers
import ../../src/nights
import ../../src/telling { GuestToTell, UnheardChange }
import ./message_dialog { Message, MessageDialog }
import ./night_parts { day_and_time, day_name, time_and_place }
import ./rewording { Rewording, situation_of }

// A guest knows the night by the day that they last heard.
fn subject(guest: GuestToTell) -> Text {
  UnheardChange { heard, current, .. } = guest.change
  match (heard.is_on, current.is_on) {
    (_, false) => "Our night on {day_name(heard.starts)} is off"
    _ if guest.is_held => "Our observing night has already been held"
    (false, _) => "Our night is back on, on {day_name(current.starts)}"
    else => "Our night on {day_name(heard.starts)} has moved"
  }
}

fn what_changed(change: UnheardChange) -> Text {
  UnheardChange { heard, current, .. } = change
  (was, is_now) = (day_and_time(heard.starts), day_and_time(current.starts))
  if not current.is_on {
    "I'm sorry, but our observing night on {was} is off."
  } else if not heard.is_on {
    "Our observing night is back on, on {time_and_place(current)}."
  } else if heard.starts == current.starts {
    "Our observing night on {was} has moved from {heard.place} to {current.place}."
  } else if heard.place == current.place {
    "Our observing night at {heard.place} has moved from {was} to {is_now}."
  } else {
    "Our observing night has moved from {time_and_place(heard)}, to {time_and_place(current)}."
  }
}

fn first_draft(guest: GuestToTell, sender: Str) -> Text {
  closing = if guest.is_held {
    "I'm sorry, but it has already been held.\n"
  } else if guest.is_out_of_date {
    "Can you come?\n"
  } else {
    ""
  }

  "Hi {guest.name},\n\n{what_changed(guest.change)}\n\n{closing}{sender}"
}

fn is_same_guest(one: UnheardChange, other: UnheardChange) -> Bool {
  one.night_id == other.night_id and one.newcomer_id == other.newcomer_id
}

// By night, newcomer and when they last heard of it, so that once they've been told, the next
// change gets a fresh draft. These outlast the dialog, which a stray tap can close.
var rewordings = Map<(Text, Text, Moment), Rewording>()

fn topic_of(guest: GuestToTell) -> (Text, Text, Moment) {
  (guest.change.night_id, guest.change.newcomer_id, guest.heard_at)
}

// Follows the guest whose Write was pressed, who may leave `to_tell` while their message is open.
helper following(opened: GuestToTell, to_tell: [GuestToTell]) {
  live listed = to_tell.first_where(it => it.may_tell and is_same_guest(it.change, opened.change))
  live person = Server.newcomers.one(opened.change.newcomer_id)
  live night = Server.nights.one(opened.change.night_id)

  pub live guest = @listed else opened

  // A row brings this with it, so it's known at once. The night's card is for once the row has
  // gone.
  pub live situation = @listed.map(it => Situation { news: it.change.current, is_held: it.is_held })
    else @night.map(situation_of)

  pub live objection: Text? = if @person?.may_contact == false {
    "They've asked not to be contacted."
  } else if @person.failure?.kind == :not_found {
    "They've been removed from the newcomers."
  } else if @listed is none {
    "They no longer need telling."
  } else {
    none
  }
}

pub view ChangeDialog(opened: GuestToTell, to_tell: [GuestToTell], sender: Str, on.close) {
  live latest = following(opened, to_tell)
  live own = @rewordings.get(topic_of(opened))

  guest = @latest.guest

  <MessageDialog
    message={Message {
      name: guest.name,
      email: guest.email,
      phone: guest.phone,
      subject: subject(guest),
      body: @own?.text else first_draft(guest, sender),
    }}
    hint="Once you've sent it, press Told."
    objection={@latest.objection}
    warning={if @latest.situation is some(current) { @own?.warning(current) } else { none }}
    on.reword={@rewordings[topic_of(opened)] = Rewording(@own, value, @latest.situation)}
    on.close={on.close()}
  />
}
