// Everything that can be wished for.
import ../../share/sky { Kind }
import ../../src/targets
import ./layout { Field, Shell }

view SkyScreen() at "/" in Shell {
  live targets = await Server.targets.list()

  <h1>"Sky list"</h1>
  <ul class="list">
    for target in @targets { <li>{target.name}</li> }
  </ul>
  <form
    on.submit={
      _ = await Server.targets.add(form)
      form.reset()
    }
  >
    <Field label="Target's name" name="name" required/>
    <label>
      "Kind"
      <select name="kind">
        for kind in Kind.all { <option value={kind.name}>{kind.label}</option> }
      </select>
    </label>
    <button class="primary">"Add to the sky list"</button>
  </form>
}
