// The organizer's list of accounts. Anyone else's query is refused, so they get the error page.
import avatar { Avatar }
import widgets/dialog
import ../../src/roles { Role }
import ../../src/team { Teammate }
import ./layout { Field, Shell }

view TeamScreen() at "/team" in Shell {
  live everyone = await Server.team.list()

  <title>"Team"</title>
  <header>
    <hgroup>
      <h1>"Team"</h1>
      <p>"Greeters see every newcomer's contact details, so only let in people whom you know."</p>
    </hgroup>
  </header>
  <div class="columns">
    <section class="wide">
      <h2>"Accounts"</h2>
      <ul class="people">
        for teammate in @everyone { <TeammateRow teammate={teammate}/> }
      </ul>
    </section>
    <section>
      <h2>"Add someone by email"</h2>
      <AddTeammateForm/>
    </section>
  </div>
}

view AddTeammateForm() {
  <form
    class="card"
    on.submit={
      await Server.team.invite(form)
      form.reset()
    }
  >
    <Field label="Their name" name="name" required autocomplete="off"/>
    <Field label="Their email" name="email" type="email" required autocomplete="off"/>
    <label>
      "Their role"
      <select name="role">
        <option value="greeter">"Greeter"</option>
        <option value="organizer">"Organizer"</option>
      </select>
    </label>
    <p class="muted">"An organizer can demote or disable any other organizer, including you."</p>
    <button class="primary">"Send them a link"</button>
  </form>
}

view TeammateRow(teammate: Teammate) {
  <li tabindex="-1">
    <Avatar name={teammate.name}/>
    <div class="summary"><h3>{teammate.name}</h3><small class="muted">{teammate.email}</small></div>
    if teammate.is_disabled {
      <span class="badge danger">"disabled"</span>
    } else if teammate.is_invited {
      <span class="badge">"link sent"</span>
    }
    <span class="badge" class.warning={teammate.role is :waiting}>{teammate.role.name}</span>
    if teammate.may_change { <TeammateButtons teammate={teammate}/> }
  </li>
}

table next_role(role: Role) -> (Role, Str) {
  :waiting   => (:greeter, "Let in")
  :greeter   => (:organizer, "Make organizer")
  :organizer => (:greeter, "Make greeter")
}

// Another organizer's change can turn "Let in" into "Make organizer", or "Disable" into "Enable",
// just before it's pressed. So those two ask first.
view TeammateButtons(teammate: Teammate) {
  action set_role(new_role: Role) {
    skip if running

    question = "Make {teammate.name} an organizer?"
    detail = "They'll be able to record what was seen, and to demote or disable you."
    if new_role is not :organizer
        or await dialog.confirm(question, detail, accept: "Promote them") {
      await Server.team.set_role(teammate.id, new_role)
    }
  }

  action set_disabled(is_disabled: Bool) {
    skip if running

    question = "Let {teammate.name} sign in again?"
    if is_disabled or await dialog.confirm(question, accept: "Let them sign in") {
      await Server.team.set_disabled(teammate.id, is_disabled)
    }
  }

  (role, label) = next_role(teammate.role)

  <button class="small" aria-label="{label}: {teammate.email}" on.click={set_role(role)}>
    {label}
  </button>
  if teammate.is_invited {
    <button
      class="small ghost"
      aria-label="Withdraw: {teammate.email}"
      on.click={await Server.team.withdraw(teammate.id)}
    >
      "Withdraw"
    </button>
  } else {
    verb = if teammate.is_disabled { "Enable" } else { "Disable" }
    <button
      class="small ghost"
      aria-label="{verb}: {teammate.email}"
      on.click={set_disabled(not teammate.is_disabled)}
    >
      {verb}
    </button>
  }
}
