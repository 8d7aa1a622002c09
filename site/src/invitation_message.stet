// A message for a greeter to send from their own mail or phone. The app sends none itself, since an
// invitation from the person whom they met is likelier to be answered.
import icons { Icon }
import locale
import widgets/dialog
import widgets/toasts
import ../../src/nights { NightCard, Plan }
import ../../src/people { Person }
import ./night_parts { day_name }

fn on_day_at_time(starts: Moment) -> Text {
  "on {day_name(starts)} at {locale.moment_time(starts)}"
}

fn first_draft(person: Person, night: NightCard, sender: Str) -> Text {
  hoped = person.wishes
    .filter(wish => wish.met_at is none and night.planned.has(wish.target))
    .map(wish => wish.target.in_a_sentence())
  when = on_day_at_time(night.plan.starts)

  var body = ""
  if hoped.is_empty() {
    body.add("We're taking the telescopes out {when}, and you'd be very welcome.")
  } else {
    body.add("You wanted to see {locale.list(hoped)}. Your next chance is {when}.")
  }

  if person.cloudy_nights > 0 { body.add(" We owe you a clear sky!") }
  where_to = "We'll be at {night.plan.place}. {night.plan.note}"
  "Hi {person.name},\n\n{body}\n\n{where_to.trim()}\n\nCan you come?\n{sender}"
}

// A message can be open for a while, and the greeter can't see the screen behind it.
fn reason_not_to_write(person: Person, night: NightCard) -> Text? {
  if not person.may_contact { return "They've asked not to be contacted." }
  if night.phase is :called_off { return "The night was called off." }
  if night.takes_invitations { none } else { "The night is over." }
}

// A greeter's own words, and the plan as it was when they began them.
data Rewording { text: Text, plan: Plan }

// By night and newcomer. These outlast the dialog, which a stray tap can close.
var rewordings = Map<(Text, Text), Rewording>()

pub view MessageDialog(person: Person, night: NightCard, sender: Str, on.close) {
  live own = @rewordings.get((night.id, person.id))
  live message = @own?.text else first_draft(person, night, sender)
  live written_for = @own?.plan else night.plan

  <dialog.Dialog class="message" aria-label="Write to {person.name}" on.close={on.close()}>
    <div class="stack">
      <hgroup>
        <h2>"Write to {person.name}"</h2>
        <p>"The invitation is logged in your name, so nobody else will send one."</p>
      </hgroup>
      objection = reason_not_to_write(person, night)
      if objection is some(reason) {
        <p class="alert warning" role="alert">"Don't send this. {reason}"</p>
      } else if (@written_for.starts, @written_for.place) != (night.plan.starts, night.plan.place) {
        <p class="alert warning" role="alert">
          "The night has changed. "
          "It's now {on_day_at_time(night.plan.starts)}, at {night.plan.place}."
        </p>
      }
      <textarea
        aria-label="Message"
        data-never-store=""
        value={@message}
        on.input={@rewordings[(night.id, person.id)] = Rewording {
          text: value,
          plan: @written_for,
        }}
      ></textarea>
      <div class="row">
        if objection is none {
          <SendButtons person={person} starts={night.plan.starts} message={@message}/>
        }
        <button class="ghost end" on.click={on.close()}>"Done"</button>
      </div>
    </div>
  </dialog.Dialog>
}

view SendButtons(person: Person, starts: Moment, message: Text) {
  action copy_message() {
    skip if running

    if await Clipboard.write(message) {
      toasts.show("The message has been copied.", kind: :success)
    } else {
      toasts.show("This browser wouldn't copy it. Select the text instead.", kind: :error)
    }
  }

  if person.email is some(address) {
    to: Text = "{address}"
    subject = "Come and look up with us on {day_name(starts)}"
    <a class="button primary" href="mailto:{to}?subject={subject}&body={message}">
      <Icon name={icons.mail}/>
      "Email"
    </a>
  }
  if person.phone is some(number) and Href.sms(number, body: message) is some(link) {
    <a class="button" href={link}><Icon name={icons.message_square}/>"Text"</a>
  }
  <button on.click={copy_message()}><Icon name={icons.clipboard}/>"Copy"</button>
}
