// Tiles to tick, with pictures that a newcomer can point at.
import editing { Draft }
import icons { Icon }
import ../../share/sky { Target }
import ./target_art { TargetArt }

// `on.other` asks for a target that isn't on the sky list. Its dialog has a form, so the screen has
// to draw that outside its own.
pub view TargetPicker(
  legend: Str,
  targets: [Target],
  edit chosen: Draft<List<Text>>,
  may_add: Bool = true,
  caption: view(Target),
  on.other,
) {
  <fieldset>
    <legend>{legend}</legend>
    <div class="tiles">
      for target in targets {
        <label class="tile">
          <TargetArt target={target}/>
          <span>{target.name}</span>
          caption(target)
          <input type="checkbox" aria-label={target.name} value={target.id} checked={edit @chosen}/>
        </label>
      }
      if may_add {
        <button type="button" class="plain tile" on.click={on.other()}>
          <Icon name={icons.plus}/>
          "Something else"
        </button>
      }
    </div>
  </fieldset>
}
