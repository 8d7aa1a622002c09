// The screens on which an organizer posts a night, and changes one.
import editing { Draft }
import router
import ../../src/nights { Plan }
import ../../src/targets
import ./layout { Field, Shell }
import ./night_parts { moonlight }
import ./target_forms { NewTargetDialog }
import ./target_picker { TargetPicker }

view NewNightScreen() at "/new-night" in Shell {
  var draft = Draft<Plan>.blank()
  var is_adding_target = false

  <title>"Post a night"</title>
  <h1>"Post a night"</h1>
  <form
    edits={edit @draft}
    key={1}
    on.submit={
      id = await Server.nights.post(form)
      router.replace("/nights/{id}")
    }
  >
    <PlanFields plan={edit @draft} on.other={@is_adding_target = true}/>
    <footer>
      <button type="button" on.click={router.push("/nights")}>"Cancel"</button>
      <button class="primary">"Post night"</button>
    </footer>
  </form>
  <NewTargetDialog is_open={edit @is_adding_target} on.add={@draft.planned.push(Draft.of(value))}/>
}

view ChangeNightScreen(id: Text) at "/nights/{id}/edit" in Shell {
  live night = await Server.nights.one(id)
  var draft = Draft.of(@night.plan)
  var is_adding_target = false

  <title>"Change a night"</title>
  <hgroup>
    <h1>"Change a night"</h1>
    <p>"If the time or the place changes, tell whoever has been invited."</p>
  </hgroup>
  <form
    edits={edit @draft}
    key={id}
    on.submit={
      await Server.nights.change(id, form)
      router.replace("/nights/{id}")
    }
  >
    <PlanFields plan={edit @draft} on.other={@is_adding_target = true}/>
    <footer>
      <button type="button" on.click={router.push("/nights/{id}")}>"Cancel"</button>
      <button class="primary">"Save night"</button>
    </footer>
  </form>
  <NewTargetDialog is_open={edit @is_adding_target} on.add={@draft.planned.push(Draft.of(value))}/>
}

view PlanFields(edit plan: Draft<Plan>, on.other) {
  live targets = Server.targets.list()
  live demands = Server.targets.demand()

  <div class="fields">
    <div>
      <Field label="Starts" type="datetime-local" value={edit @plan.starts} required/>
      if @plan.starts.value() is some(starts) { <small class="muted">{moonlight(starts)}</small> }
    </div>
    <Field label="Place" value={edit @plan.place} required/>
    <Field label="Note for guests" value={edit @plan.note} placeholder="Dress warmly"/>
  </div>
  <TargetPicker
    legend="Planned targets"
    targets={@targets else []}
    chosen={edit @plan.planned}
    on.other={on.other()}
  >
    view caption(target) {
      demand = (@demands else []).first_where(it => it.target.id == target.id) else return
      if demand.waiting > 0 {
        <span class="badge primary">"{demand.waiting} waiting"</span>
      }
    }
  </TargetPicker>
}
