// The pieces that show a night, on any screen.
import icons { Icon }
import locale
import ../../share/moon
import ../../share/situation { News }
import ../../src/nights { NightCard, Plan }
import ./target_pill { Mark, TargetPill }

// Such as "Friday, Mar 5".
pub fn day_name(at: Moment) -> Text {
  "{locale.moment_date(at, :weekday)}, {locale.moment_date(at, :month_and_day)}"
}

// Such as "Friday, Mar 5 at 8:00 PM".
pub fn day_and_time(at: Moment) -> Text { "{day_name(at)} at {locale.moment_time(at)}" }

pub fn time_and_place(news: News) -> Text { "{day_and_time(news.starts)}, at {news.place}" }

pub fn news_label(news: News) -> Text {
  if news.is_on { time_and_place(news) } else { "Called off ({time_and_place(news)})" }
}

pub fn moonlight(at: Moment) -> Text { "Moon {moon.percent_lit(at)}% lit" }

// Such as "8:00 PM · Hilltop · Moon 12% lit".
pub fn particulars(plan: Plan) -> Text {
  "{locale.moment_time(plan.starts)} · {plan.place} · {moonlight(plan.starts)}"
}

// `children` goes under its targets.
pub view NightLink(night: NightCard, children: view()) {
  starts = night.plan.starts

  <li class="card night-link">
    <div class="leaf" aria-hidden="true">
      <b>{locale.moment_date(starts, :month_and_day)}</b>
      if locale.local_date(starts) is some(date) { "{date.year}" }
    </div>
    <div class="stack">
      <div class="row">
        <h3><a class="cover" href="/nights/{night.id}">{night.plan.place}</a></h3>
        <PhaseBadge night={night}/>
      </div>
      <small class="muted">
        "{locale.moment_date(starts, :weekday)} at {locale.moment_time(starts)} · {moonlight(starts)}"
      </small>
      <NightTargets night={night}/>
      children()
    </div>
  </li>
}

pub view PhaseBadge(night: NightCard) {
  match night.phase {
    :upcoming => {}
    :under_way => <span class="badge primary">"Under way"</span>
    :awaiting_report => <span class="badge warning">"Needs a sky report"</span>
    :reported => <WeatherBadge night={night}/>
    :called_off => <span class="badge danger">"Called off"</span>
  }
}

view WeatherBadge(night: NightCard) {
  if night.seen.is_empty() {
    <span class="badge"><Icon name={icons.cloud}/>"Clouded out"</span>
  } else if night.planned.all(target => night.seen.has(target)) {
    <span class="badge success"><Icon name={icons.sparkles}/>"Clear"</span>
  } else {
    <span class="badge"><Icon name={icons.cloud_moon}/>"Partly cloudy"</span>
  }
}

// What was planned, and then whatever else was seen.
pub view NightTargets(night: NightCard) {
  <ul class="pills">
    for target in night.planned + night.seen.filter(it => not night.planned.has(it)) {
      mark: Mark = if night.seen.has(target) {
        :seen
      } else if night.report.is_in {
        :hidden
      } else {
        :plain
      }
      <TargetPill target={target} mark={mark}/>
    }
  </ul>
}
