// What an organizer can do to a night.
import calls
import icons { Icon }
import widgets/dialog
import widgets/menus
import ../../src/nights { NightCard }
import ../../src/outcomes

pub view OrganizerButtons(night: NightCard, to_tell_if_off: Int) {
  live plan = calls.deciding_on(night.plan)
  live report = calls.deciding_on(night.report)

  action call_off() {
    skip if running

    detail = "{to_tell_if_off.with_noun("guest", "guests")} will need telling. The app doesn't send messages."
    if await dialog.confirm(
      "Call off this night?",
      detail,
      accept: "Call it off",
      decline: "Keep it",
    ) {
      await Server.outcomes.call_off(night.id, @plan.seen)
    }
  }

  action withdraw_report() {
    skip if running

    detail = "The wishes that it met will count as unmet again."
    if await dialog.confirm(
      "Withdraw the sky report?",
      detail,
      accept: "Withdraw",
      is_destructive: true,
    ) {
      await Server.outcomes.withdraw_report(night.id, @report.seen)
    }
  }

  <div class="row end">
    match night.phase {
      :upcoming => {}
      :under_way | :awaiting_report => {
        <a class="button primary" href="/nights/{night.id}/report">"Record what was seen"</a>
      }
      :reported => <a class="button" href="/nights/{night.id}/report">"Correct the report"</a>
      :called_off => <button on.click={await Server.outcomes.put_back_on(night.id)}>
        "Put it back on"
      </button>
    }
    <menus.Menu class="icon" aria-label="More">
      view label() { <Icon name={icons.ellipsis}/> }
      <menus.MenuLink href="/nights/{night.id}/edit">"Change the plan"</menus.MenuLink>
      if night.phase is :reported {
        <menus.MenuItem on.click={withdraw_report()}>"Withdraw the report"</menus.MenuItem>
      } else if night.phase is not :called_off {
        <menus.MenuItem on.click={call_off()}>"Call off"</menus.MenuItem>
      }
    </menus.Menu>
  </div>
}
