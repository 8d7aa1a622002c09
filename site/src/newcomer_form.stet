// The screens that record a newcomer, and edit one. Their typing isn't kept on the device, since
// it's about someone else and the device may be passed around.
import calls { Edit }
import editing { Draft }
import locale
import router
import widgets/dialog
import ../../share/sky { Target }
import ../../src/account
import ../../src/newcomers { Details }
import ../../src/nights { NightCard }
import ../../src/targets
import ./layout { Field, Shell }
import ./target_forms { NewTargetDialog }
import ./target_picker { TargetPicker }

// `night` is the one whose check-in the greeter came from.
view RecordScreen(night: Text? = none) at "/record" in Shell {
  live nights = await Server.nights.list()
  var draft = Draft<Details>.blank()
  var is_adding_target = false

  // Once the form is being filled in, neither a report nor the clock may change its night.
  var settled_night: Text? = none
  live first_night = night else @settled_night else night_that_is_on(@nights) else ""

  <title>"Record a newcomer"</title>
  <h1>"Record a newcomer"</h1>
  <form
    data-never-store=""
    edits={edit @draft}
    key={1}
    on.input={@settled_night = @first_night}
    on.submit={
      id = await Server.newcomers.record(form)
      if night is some(from) {
        router.replace("/nights/{from}")
      } else {
        router.replace("/newcomers/{id}")
      }
    }
  >
    <DetailFields details={edit @draft} on.other={@is_adding_target = true}/>
    <FirstNightField nights={@nights} chosen={@first_night}/>
    <footer>
      <button
        type="button"
        on.click={router.return_to(
          if night is some(from) { "/nights/{from}" } else { "/newcomers" }
        )}
      >
        "Cancel"
      </button>
      <button class="primary">"Save newcomer"</button>
    </footer>
  </form>
  <NewTargetDialog is_open={edit @is_adding_target} on.add={@draft.wishes.push(Draft.of(value))}/>
}

view EditNewcomerScreen(id: Text) at "/newcomers/{id}/edit" in Shell {
  live me = await Server.account.me()
  live details = await Server.newcomers.details(id)
  live person = await Server.newcomers.one(id)
  live met = @person.wishes.filter(wish => wish.met_at is not none).map(wish => wish.target)
  var draft = Draft.of(@details)
  var is_adding_target = false

  action save(change: Edit<Details>) {
    skip if running

    // A greeter isn't asked, since the server refuses them and says why.
    ticked = @draft.wishes.value() else []
    to_confirm = @met.filter(target => @me.is_organizer and not ticked.has(target.id))
    if not to_confirm.is_empty() and not await confirm_removing(to_confirm, @details.name) {
      return
    }

    await Server.newcomers.change(id, change, to_confirm.map(target => target.id))
    router.replace("/newcomers/{id}")
  }

  <title>"Edit {@details.name}"</title>
  <h1>"Edit {@details.name}"</h1>
  <form data-never-store="" edits={edit @draft} key={id} on.submit={save(form)}>
    <DetailFields details={edit @draft} met={@met} on.other={@is_adding_target = true}/>
    <footer>
      <button type="button" on.click={router.push("/newcomers/{id}")}>"Cancel"</button>
      <button class="primary">"Save changes"</button>
    </footer>
  </form>
  <NewTargetDialog is_open={edit @is_adding_target} on.add={@draft.wishes.push(Draft.of(value))}/>
}

fn confirm_removing(met: [Target], name: Str) -> Bool {
  question = "Remove {met.map(target => target.name).join(" and ")} from {name}'s wishes?"
  detail = "Only remove a met wish to correct a slip. It will stop counting toward joining."
  await dialog.confirm(question, detail, accept: "Remove and save", is_destructive: true)
}

view DetailFields(edit details: Draft<Details>, met: [Target] = [], on.other) {
  live targets = Server.targets.list()
  live besides = if met.is_empty() { "" } else { ", besides those marked as seen" }

  <div class="fields">
    <Field label="Name" value={edit @details.name} required autocomplete="off"/>
    <Field label="Email" type="email" value={edit @details.email} autocomplete="off"/>
    <Field label="Phone" type="tel" value={edit @details.phone} autocomplete="off"/>
  </div>
  <TargetPicker
    legend="What do they long to see? Choose up to five{@besides}."
    targets={@targets else []}
    chosen={edit @details.wishes}
    on.other={on.other()}
  >
    view caption(target) {
      if met.any(it => it.id == target.id) { <span class="badge success">"Seen"</span> }
    }
  </TargetPicker>
  <label>"Note" <textarea value={edit @details.note}></textarea></label>
  <label>
    <input type="checkbox" checked={edit @details.may_contact}/>
    "They're happy to hear from us"
  </label>
}

// The last to have begun of those under way, or else the next to begin. `nights` is by date.
fn night_that_is_on(nights: [NightCard]) -> Text? {
  if nights.last_where(it => it.phase is :under_way) is some(begun) { return begun.id }
  nights.first_where(it => it.phase is :upcoming and it.is_open_for_check_in)?.id
}

view FirstNightField(nights: [NightCard], chosen: Text) {
  live open = nights.filter(night => night.is_open_for_check_in).reversed()

  <div class="fields">
    <label>
      "Check them in at"
      <select name="night_id" value={chosen}>
        <option value="">"No night"</option>
        for night in @open {
          <option value={night.id}>
            "{locale.moment_date(night.plan.starts)}, {night.plan.place}"
          </option>
        }
      </select>
    </label>
  </div>
}
