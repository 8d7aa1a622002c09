// The message that invites someone to a night.
import locale
import ../../src/nights { NightCard }
import ../../src/people { Person }
import ./message_dialog { Message, MessageDialog }
import ./night_parts { day_and_time, day_name }
import ./rewording { Rewording, situation_of }

fn first_draft(person: Person, night: NightCard, sender: Str) -> Text {
  hoped = person.wishes
    .filter(wish => wish.met_at is none and night.planned.has(wish.target))
    .map(wish => wish.target.in_a_sentence())
  when = "on {day_and_time(night.plan.starts)}"

  var body = ""
  if hoped.is_empty() {
    body.add("We're taking the telescopes out {when}, and you'd be very welcome.")
  } else {
    body.add("You wanted to see {locale.list(hoped)}. Your next chance is {when}.")
  }

  if person.cloudy_nights > 0 { body.add(" We owe you a clear sky!") }
  where_to = "We'll be at {night.plan.place}. {night.plan.note}"
  "Hi {person.name},\n\n{body}\n\n{where_to.trim()}\n\nCan you come?\n{sender}"
}

// A message can be open for a while, and the greeter can't see the screen behind it.
fn reason_not_to_write(person: Person, night: NightCard) -> Text? {
  if not person.may_contact { return "They've asked not to be contacted." }
  if night.phase is :called_off { return "The night was called off." }
  if night.takes_invitations { none } else { "The night is over." }
}

// By night and newcomer. These outlast the dialog, which a stray tap can close.
var rewordings = Map<(Text, Text), Rewording>()

pub view InvitationDialog(person: Person, night: NightCard, sender: Str, on.close) {
  live own = @rewordings.get((night.id, person.id))

  <MessageDialog
    message={Message {
      name: person.name,
      email: person.email,
      phone: person.phone,
      subject: "Come and look up with us on {day_name(night.plan.starts)}",
      body: @own?.text else first_draft(person, night, sender),
    }}
    hint="The invitation is logged in your name, so nobody else will send one."
    objection={reason_not_to_write(person, night)}
    warning={@own?.warning(situation_of(night))}
    on.reword={@rewordings[(night.id, person.id)] = Rewording(@own, value, situation_of(night))}
    on.close={on.close()}
  />
}
