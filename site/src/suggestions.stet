// The ranked list of who to invite to a night.
import icons { Icon }
import ../../src/guests { Guest, Reserved }
import ../../src/nights { NightCard }
import ../../src/people { Person }
import ./person_finder { PersonFinder, Presence }
import ./person_parts { CloudyBadge, PersonSummary }

const page_size = 25

fn presence(guest: Guest) -> Presence {
  if guest.invited is none { :checked_in } else { :invited }
}

// `on.invite` is given the person's id.
pub view Suggestions(
  night: NightCard,
  ranked: [Person],
  reserved: [Reserved],
  guests: [Guest],
  on.invite: Text,
) {
  var limit = page_size

  <p class="muted">
    "Whoever has the most unmet wishes on the plan comes first, and then whoever came on a cloudy night."
  </p>
  if ranked.is_empty() {
    <p class="empty">"Nobody else is waiting for what's planned."</p>
  }
  <ol class="people" id="suggestions">
    for i, person in ranked[..min(ranked.size, @limit)] {
      <li>
        <span class="rank">{i + 1}</span>
        <PersonSummary person={person} planned={night.plan.planned}>
          if person.cloudy_nights > 0 { <div><CloudyBadge person={person}/></div> }
        </PersonSummary>
        if reserved.first_where(it => it.newcomer_id == person.id) is some(held) {
          <small class="muted">"Only {held.inviter_name} can invite them to this night"</small>
        } else {
          <button aria-label="Invite {person.name}" on.click={await on.invite(person.id)}>
            <Icon name={icons.send}/>"Invite"
          </button>
        }
      </li>
    }
  </ol>
  if ranked.size > @limit {
    <button on.click={@limit += page_size}>"Show more"</button>
  }
  <div class="row finder">
    <PersonFinder
      label="Invite someone else"
      already={Map.of(guests, guest => (guest.person.id, presence(guest)))}
      on.pick={await on.invite(value)}
    />
  </div>
}
