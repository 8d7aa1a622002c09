// The pieces that show a night, on any screen.
import locale
import ../../share/sky { Target }
import ../../src/nights { NightCard }
import ./target_art { TargetArt }

// Such as "Friday, March 5".
pub fn day_name(at: Moment) -> Text {
  "{locale.moment_date(at, :weekday)}, {locale.moment_date(at, :month_and_day)}"
}

pub view NightLink(night: NightCard) {
  starts = night.plan.starts

  <li class="card night-link">
    <div class="leaf" aria-hidden="true">
      <b>{locale.moment_date(starts, :month_and_day)}</b>
      if locale.local_date(starts) is some(date) { "{date.year}" }
    </div>
    <div class="stack">
      <div class="row">
        <h3><a class="cover" href="/nights/{night.id}">{night.plan.place}</a></h3>
        <PhaseBadge night={night}/>
      </div>
      <small class="muted">
        "{locale.moment_date(starts, :weekday)} at {locale.moment_time(starts)}"
      </small>
      <NightTargets night={night}/>
    </div>
  </li>
}

pub view PhaseBadge(night: NightCard) {
  match night.phase {
    :upcoming => {}
    :under_way => <span class="badge primary">"Under way"</span>
    :awaiting_report => <span class="badge warning">"Needs a sky report"</span>
    :reported => <span class="badge success">"Reported"</span>
    :called_off => <span class="badge danger">"Called off"</span>
  }
}

pub view NightTargets(night: NightCard) {
  <ul class="pills">
    for target in night.planned { <TargetPill target={target}/> }
  </ul>
}

pub view TargetPill(target: Target) {
  <li class="pill"><TargetArt target={target}/>{target.name}</li>
}
