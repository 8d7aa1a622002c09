// Everything that can be wished for.
import icons { Icon }
import ../../share/sky { Target }
import ../../src/account
import ../../src/targets
import ./layout { Shell }
import ./target_art { TargetArt }
import ./target_forms { NewTargetDialog, TargetEditor }

view SkyScreen() at "/sky" in Shell {
  live me = await Server.account.me()
  live targets = await Server.targets.list()
  var is_adding = false

  <title>"Sky list"</title>
  <header>
    <hgroup><h1>"Sky list"</h1><p>"What a newcomer can wish for."</p></hgroup>
    <button class="primary" on.click={@is_adding = true}>
      <Icon name={icons.plus}/>
      "Add a target"
    </button>
  </header>
  <ul class="cards">
    for target in @targets {
      <TargetCard target={target} may_correct={@me.is_organizer}/>
    }
  </ul>
  <NewTargetDialog is_open={edit @is_adding}/>
}

view TargetCard(target: Target, may_correct: Bool) {
  var is_editing = false

  <li class="card target-card">
    <TargetArt target={target}/>
    <div><h3>{target.name}</h3><small class="muted">{target.kind.label}</small></div>
    if may_correct and sky.classic(target.id) is none {
      <button class="ghost icon" aria-label="Correct {target.name}" on.click={@is_editing = true}>
        <Icon name={icons.pencil}/>
      </button>
    }
    if @is_editing {
      <TargetEditor target={target} on.close={@is_editing = false}/>
    }
  </li>
}
