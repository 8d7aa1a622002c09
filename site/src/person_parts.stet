// The pieces that show a newcomer, on any screen.
import avatar { Avatar }
import icons { Icon }
import ../../src/people { Person, Wish }
import ./target_pill { Mark, TargetPill }

// An unmet wish stands out if it's among the `planned` targets.
pub view WishPills(wishes: [Wish], planned: [Text] = []) {
  <ul class="pills">
    for wish in wishes key wish.target.id {
      <TargetPill target={wish.target} mark={mark_of(wish, planned)}/>
    }
  </ul>
}

fn mark_of(wish: Wish, planned: [Text]) -> Mark {
  if wish.met_at is not none { return :seen }
  if planned.has(wish.target.id) { :hoped } else { :plain }
}

pub view ContactLinks(person: Person) {
  <div class="row contact">
    if not person.may_contact {
      <span class="badge danger">"Asked not to be contacted"</span>
    } else if person.email is none and person.phone is none {
      <span class="muted">"No contact details"</span>
    } else {
      if person.email is some(address) {
        written: Text = "{address}"
        <a href="mailto:{written}"><Icon name={icons.mail}/>{written}</a>
      }
      if person.phone is some(number) {
        <a href={Href.tel(number)}><Icon name={icons.phone}/>{number}</a>
      }
    }
  </div>
}

// The start of a row in a list of people. `children` goes under their wishes.
pub view PersonSummary(person: Person, planned: [Text] = [], children: view()) {
  <Avatar name={person.name}/>
  <div class="summary">
    <h3><a href="/newcomers/{person.id}">{person.name}</a></h3>
    <WishPills wishes={person.wishes} planned={planned}/>
    children()
  </div>
}

pub view CloudyBadge(person: Person) {
  if person.cloudy_nights > 0 {
    <span class="badge hue-1">
      <Icon name={icons.cloud}/>
      "Came on {person.cloudy_nights.with_noun("cloudy night", "cloudy nights")}"
    </span>
  }
}
