// The ranked list of who to invite to a night.
import ../../src/nights { NightCard }
import ../../src/people { Person }
import ./person_parts { CloudyBadge, PersonSummary }

pub view Suggestions(night: NightCard, ranked: [Person]) {
  <p class="muted">
    "Whoever has the most unmet wishes on the plan comes first, and then whoever came on a cloudy night."
  </p>
  if ranked.is_empty() {
    <p class="empty">"Nobody else is waiting for what's planned."</p>
  }
  <ol class="people" id="suggestions">
    for i, person in ranked {
      <li>
        <span class="rank">{i + 1}</span>
        <PersonSummary person={person} planned={night.plan.planned}>
          if person.cloudy_nights > 0 { <div><CloudyBadge person={person}/></div> }
        </PersonSummary>
      </li>
    }
  </ol>
}
