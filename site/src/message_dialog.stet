// A message for a greeter to send from their own mail or phone. The app sends none itself, since
// one from the person whom they met is likelier to be answered.
import email { Email }
import icons { Icon }
import widgets/dialog
import widgets/toasts

pub data Message { name: Text, email: Email?, phone: Text?, subject: Text, body: Text }

// An `objection` is a reason not to send it at all. `on.reword` is given the greeter's own words.
pub view MessageDialog(
  message: Message,
  hint: Str,
  objection: Text?,
  warning: Text?,
  on.reword: Text,
  on.close,
) {
  <dialog.Dialog class="message" aria-label="Write to {message.name}" on.close={on.close()}>
    <div class="stack">
      <hgroup><h2>"Write to {message.name}"</h2><p>{hint}</p></hgroup>
      if objection is some(reason) {
        <p class="alert warning" role="alert">"Don't send this. {reason}"</p>
      } else if warning is some(news) {
        <p class="alert warning" role="alert">{news}</p>
      }
      <textarea
        aria-label="Message"
        data-never-store=""
        value={message.body}
        on.input={on.reword(value)}
      ></textarea>
      <div class="row">
        if objection is none { <SendButtons message={message}/> }
        <button class="ghost end" on.click={on.close()}>"Done"</button>
      </div>
    </div>
  </dialog.Dialog>
}

view SendButtons(message: Message) {
  action copy_message() {
    skip if running

    if await Clipboard.write(message.body) {
      toasts.show("The message has been copied.", kind: :success)
    } else {
      toasts.show("This browser wouldn't copy it. Select the text instead.", kind: :error)
    }
  }

  if message.email is some(address) {
    to: Text = "{address}"
    <a class="button primary" href="mailto:{to}?subject={message.subject}&body={message.body}">
      <Icon name={icons.mail}/>
      "Email"
    </a>
  }
  if message.phone is some(number) and Href.sms(number, body: message.body) is some(link) {
    <a class="button" href={link}><Icon name={icons.message_square}/>"Text"</a>
  }
  <button on.click={copy_message()}><Icon name={icons.clipboard}/>"Copy"</button>
}
