// The dialogs that add a target to the sky list, and correct one.
import editing { Draft }
import widgets/dialog
import ../../share/sky { Kind, Target }
import ../../src/targets { TargetDetails }
import ./layout { Field }

// `on.add` is given the new target's id.
pub view NewTargetDialog(edit is_open: Bool, on.add: Text) {
  if @is_open {
    <NewTargetForm
      on.add={
        @is_open = false
        on.add(value)
      }
      on.close={@is_open = false}
    />
  }
}

view NewTargetForm(on.add: Text, on.close) {
  var draft = Draft<TargetDetails>.blank().preset((edit new) => new.kind.set(:planet))

  <dialog.Dialog aria-label="Add to the sky list" on.close={on.close()}>
    <form
      edits={edit @draft}
      key={1}
      on.submit={
        id = await Server.targets.add(form)
        await on.add(id)
      }
    >
      <h2>"Add to the sky list"</h2>
      <TargetFields target={edit @draft} on.cancel={on.close()}/>
    </form>
  </dialog.Dialog>
}

pub view TargetEditor(target: Target, on.close) {
  var draft = Draft.of(TargetDetails { name: target.name, kind: target.kind })

  <dialog.Dialog aria-label="Correct a target" on.close={on.close()}>
    <form
      edits={edit @draft}
      key={target.id}
      on.submit={
        await Server.targets.correct(target.id, form)
        on.close()
      }
    >
      <h2>"Correct a target"</h2>
      <p class="muted">"The new name will show in every wish and on every night that has it."</p>
      <TargetFields target={edit @draft} on.cancel={on.close()}/>
    </form>
  </dialog.Dialog>
}

view TargetFields(edit target: Draft<TargetDetails>, on.cancel) {
  <Field label="Target's name" value={edit @target.name} required autofocus/>
  <label>
    "Kind"
    <select value={edit @target.kind}>
      for kind in Kind.all { <option value={kind.name}>{kind.label}</option> }
    </select>
  </label>
  <footer>
    <button type="button" on.click={on.cancel()}>"Cancel"</button>
    <button class="primary">"Save target"</button>
  </footer>
}
