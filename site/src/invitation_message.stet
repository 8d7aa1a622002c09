// A message for a greeter to send from their own mail or phone. The app sends none itself, since an
// invitation from the person whom they met is likelier to be answered.
import icons { Icon }
import locale
import widgets/dialog
import widgets/toasts
import ../../src/nights { NightCard }
import ../../src/people { Person }
import ./night_parts { day_name }

fn first_draft(person: Person, night: NightCard, sender: Str) -> Text {
  hoped = person.wishes
    .filter(wish => wish.met_at is none and night.planned.has(wish.target))
    .map(wish => wish.target.in_a_sentence())
  when = "on {day_name(night.plan.starts)} at {locale.moment_time(night.plan.starts)}"

  var body = ""
  if hoped.is_empty() {
    body.add("We're taking the telescopes out {when}, and you'd be very welcome.")
  } else {
    body.add("You wanted to see {locale.list(hoped)}. Your next chance is {when}.")
  }

  if person.cloudy_nights > 0 { body.add(" We owe you a clear sky!") }
  where_to = "We'll be at {night.plan.place}. {night.plan.note}"
  "Hi {person.name},\n\n{body}\n\n{where_to.trim()}\n\nCan you come?\n{sender}"
}

pub view MessageDialog(person: Person, night: NightCard, sender: Str, on.close) {
  var message = first_draft(person, night, sender)

  action copy_message() {
    skip if running

    if await Clipboard.write(@message) {
      toasts.show("The message has been copied.", kind: :success)
    } else {
      toasts.show("This browser wouldn't copy it. Select the text instead.", kind: :error)
    }
  }

  <dialog.Dialog class="message" aria-label="Write to {person.name}" on.close={on.close()}>
    <div class="stack">
      <hgroup>
        <h2>"Write to {person.name}"</h2>
        <p>"The invitation is logged in your name, so nobody else will send one."</p>
      </hgroup>
      <textarea aria-label="Message" data-never-store="" value={edit @message}></textarea>
      <div class="row">
        if person.email is some(address) {
          to: Text = "{address}"
          subject = "Come and look up with us on {day_name(night.plan.starts)}"
          <a class="button primary" href="mailto:{to}?subject={subject}&body={@message}">
            <Icon name={icons.mail}/>
            "Email"
          </a>
        }
        if person.phone is some(number) and Href.sms(number, body: @message) is some(link) {
          <a class="button" href={link}><Icon name={icons.message_square}/>"Text"</a>
        }
        <button on.click={copy_message()}><Icon name={icons.clipboard}/>"Copy"</button>
        <button class="ghost end" on.click={on.close()}>"Done"</button>
      </div>
    </div>
  </dialog.Dialog>
}
