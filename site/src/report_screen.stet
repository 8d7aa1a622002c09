// Where an organizer ticks what the clouds allowed.
import editing { Draft }
import router
import ../../src/nights
import ../../src/outcomes
import ../../src/targets
import ./layout { Shell }
import ./night_parts { day_name }
import ./target_forms { NewTargetDialog }
import ./target_picker { TargetPicker }

view ReportScreen(id: Text) at "/nights/{id}/report" in Shell {
  live night = await Server.nights.one(id)
  live targets = await Server.targets.list()
  live unplanned = @targets.filter(target => not @night.planned.has(target))
  var draft = Draft.of(@night.report)
  var is_adding_target = false

  <title>"Sky report"</title>
  <hgroup>
    <h1>"What did the clouds allow?"</h1>
    <p>"{day_name(@night.plan.starts)} · {@night.plan.place}"</p>
  </hgroup>
  <form
    edits={edit @draft}
    key={id}
    on.submit={
      await Server.outcomes.report(id, form)
      router.replace("/nights/{id}")
    }
  >
    <TargetPicker
      legend="Tick what the guests really saw."
      targets={@night.planned}
      chosen={edit @draft.seen}
      may_add={false}
    />
    <details open={@night.seen.any(target => @unplanned.has(target))}>
      <summary>"We saw something that wasn't planned"</summary>
      <TargetPicker
        legend="Also seen"
        targets={@unplanned}
        chosen={edit @draft.seen}
        on.other={@is_adding_target = true}
      />
    </details>
    <footer>
      <button type="button" on.click={router.push("/nights/{id}")}>"Cancel"</button>
      <button class="primary">
        if @draft.seen.is_empty() { "Save as clouded out" } else { "Save sky report" }
      </button>
    </footer>
  </form>
  <NewTargetDialog is_open={edit @is_adding_target} on.add={@draft.seen.push(Draft.of(value))}/>
}
