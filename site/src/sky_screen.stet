// Everything that can be wished for.
import icons { Icon }
import ../../share/sky
import ../../src/account
import ../../src/targets { Demand }
import ./layout { Shell }
import ./target_art { TargetArt }
import ./target_forms { NewTargetDialog, TargetEditor }

view SkyScreen() at "/sky" in Shell {
  live me = await Server.account.me()
  live demands = await Server.targets.demand()
  live most = @demands.first()?.waiting else 0
  var is_adding = false

  <title>"Sky list"</title>
  <header>
    <hgroup>
      <h1>"Sky list"</h1><p>"What a newcomer can wish for, with the most wanted first."</p>
    </hgroup>
    <button class="primary" on.click={@is_adding = true}>
      <Icon name={icons.plus}/>
      "Add a target"
    </button>
  </header>
  <ul class="cards">
    for demand in @demands key demand.target.id {
      <TargetCard demand={demand} most={@most} may_correct={@me.is_organizer}/>
    }
  </ul>
  <NewTargetDialog is_open={edit @is_adding}/>
}

// `most` is the largest number who are waiting for any target.
view TargetCard(demand: Demand, most: Int, may_correct: Bool) {
  var is_editing = false

  target = demand.target

  <li class="card target-card">
    <TargetArt target={target}/>
    <div>
      <h3>{target.name}</h3>
      <small class="muted">"{demand.waiting} waiting · {demand.met} met"</small>
      if demand.waiting > 0 {
        <div class="bar" style.width="{100 * demand.waiting / max(most, 1)}%"></div>
      }
    </div>
    if may_correct and sky.classic(target.id) is none {
      <button class="ghost icon" aria-label="Correct {target.name}" on.click={@is_editing = true}>
        <Icon name={icons.pencil}/>
      </button>
    }
    if @is_editing {
      <TargetEditor target={target} on.close={@is_editing = false}/>
    }
  </li>
}
