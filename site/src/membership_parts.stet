// Where a newcomer stands on joining, and the buttons that log the next step.
import calls
import locale
import widgets/dialog
import ../../src/membership
import ../../src/people { Person, Stage }
import ../../src/rows { Standing }

pub table stage_label(stage: Stage) -> Str {
  :hoping     => "Still hoping"
  :ready      => "Ready to ask"
  :asked      => "Asked"
  :not_now    => "Not now"
  :joined     => "Member"
  :no_contact => "No contact"
}

pub view StageBadge(stage: Stage) {
  <span
    class="badge"
    class.primary={stage is :ready}
    class.success={stage is :joined}
    class.danger={stage is :no_contact}
  >
    {stage_label(stage)}
  </span>
}

// A sentence that says how they got to their stage.
pub fn stage_story(person: Person) -> Text {
  logged = "by {person.status.by_name} on {locale.moment_date(person.status.at)}"
  seen = person.wishes.filter(it => it.met_at is not none).map(it => it.target.in_a_sentence())
  match person.stage {
    :hoping => "Don't bring up joining until they've seen something that they wished for."
    :ready if person.status.standing is :not_now =>
      "They said “not now”, but have had another wish met since."
    :ready => "They've seen {locale.list(seen)}."
    :asked => "Asked {logged}."
    :not_now => "They said “not now”. Logged {logged}."
    :joined => "They joined. Logged {logged}."
    :no_contact => "They don't want to hear from the club, so don't ask."
  }
}

table next_steps(stage: Stage) -> List<Standing> {
  :hoping or :no_contact => [:joined]
  :ready                 => [:asked, :joined, :not_now]
  :asked                 => [:joined, :not_now, :unasked]
  :not_now               => [:joined, :unasked]
  :joined                => [:unasked]
}

table step_label(standing: Standing) -> Str {
  :unasked => "Clear"
  :asked   => "I asked"
  :not_now => "Not now"
  :joined  => "They joined"
}

// Finishes the question "Erase that Ida".
table logged_event(standing: Standing) -> Str {
  :unasked => "hasn't been asked"
  :asked   => "was asked to join"
  :not_now => "said “not now”"
  :joined  => "joined"
}

fn confirm_clearing(person: Person) -> Bool {
  question = "Erase that {person.name} {logged_event(person.status.standing)}?"
  detail = "No earlier answer comes back. It will be as if they had never been asked to join."
  await dialog.confirm(question, detail, accept: "Erase it", is_destructive: true)
}

pub view MembershipButtons(person: Person) {
  live decision = calls.deciding_on(person.status)

  <div class="row steps">
    for step in next_steps(person.stage) {
      <button
        class.ghost={step is :unasked}
        aria-label="{step_label(step)}: {person.name}"
        on.click={
          if step is not :unasked or await confirm_clearing(person) {
            await Server.membership.log(person.id, @decision.seen, step)
          }
        }
      >
        {step_label(step)}
      </button>
    }
  </div>
}
