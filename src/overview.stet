// What the first screen shows: what needs doing, and how the club's newcomers are getting on.
import server/backend { Now, User }
import ./access { Greeter }
import ./invitations { Invited }
import ./nights { NightCard }
import ./people { Person }
import ./state { State }
import ./telling
import ./wishes

pub data Progress {
  newcomers: Int,
  wishes: Int,
  wishes_met: Int,
  members: Int,
  ready: List<Person>,
  asked: List<Person>,
}

export query progress(user: User, db: State) -> Progress {
  // The list has everyone who is ready to be asked, once each, and nobody else.
  claim if succeeds {
    every id: Text {
      people.is_ready(db, id) == any person in result.ready { person.id == id }
    }
  }

  claim if succeeds { result.ready.all_distinct(person => person.id) }

  // Nobody is suggested before a wish of theirs is met, or after asking to be left alone.
  claim if succeeds {
    every person in result.ready {
      db.newcomers.row(person.id) is some(saved)
        and saved.may_contact
        and any target in saved.wishes { wishes.has_seen(db, person.id, target) }
    }
  }

  claim if succeeds {
    every person in result.ready { people.is_true_to(db, person) }
  }

  claim if succeeds {
    every i in 1..result.ready.size {
      last_wish_met(result.ready[i - 1]).ms() >= last_wish_met(result.ready[i]).ms()
    }
  }

  everyone = people.everyone(db, access.as_greeter(user))
  Progress {
    newcomers: everyone.size,
    wishes: everyone.sum(person => person.wishes.size),
    wishes_met: everyone.sum(person => person.wishes.count(wish => wish.met_at is not none)),
    members: everyone.count(person => person.stage is :joined),
    ready: freshest_first(everyone.filter(person => person.stage is :ready)),
    asked: everyone.filter(person => person.stage is :asked),
  }
}

// The best time to ask is while it's fresh.
fn freshest_first(ready: [Person]) -> List<Person> {
  proved require every person in ready { person.has_met_a_wish() }
  claim is_permutation(result, ready)
  claim every i in 1..result.size {
    last_wish_met(result[i - 1]).ms() >= last_wish_met(result[i]).ms()
  }

  ready.sorted_by(it => -last_wish_met(it).ms())
}

fn last_wish_met(person: Person) -> Moment {
  claim any wish in person.wishes { wish.met_at == result }
  claim every wish in person.wishes {
    if wish.met_at is some(time) { time <= result }
  }

  person.wishes.filter_map(wish => wish.met_at).max() else panic("whoever is ready has met a wish")
}

// One of the user's own invitations, which has had no reply.
pub data Unanswered { name: Text, starts: Moment, invited: Invited }

pub data Agenda { next: NightCard?, to_report: List<NightCard>, unanswered: List<Unanswered> }

export query agenda(user: User, db: State, now: Now) -> Agenda {
  greeter = access.as_greeter(user)
  all = nights.by_date(db, greeter, now)
  coming = all.filter(night => night.takes_invitations)
  Agenda {
    next: coming.first(),
    to_report: all.filter(night => night.phase is :awaiting_report),
    unanswered: coming.flat_map(night => unanswered(db, greeter, now, night)),
  }
}

// This leaves out anyone who shouldn't be chased, since they've come or asked to be left alone,
// or have first to be told of a change.
fn unanswered(db: State, greeter: Greeter, now: Moment, night: NightCard) -> List<Unanswered> {
  posted = access.night(db, greeter, night.id)
  visitors = access.visitor_ids(db, greeter, night.id)
  access.invitee_ids(db, greeter, night.id).filter_map(id => {
    saved = access.invitation(db, greeter, night.id, id)
    if saved.made.by != greeter.id or saved.reply is not :awaited { return none }
    if visitors.has(id) or not access.newcomer(db, greeter, id).may_contact { return none }
    if telling.needs_telling(db, greeter, now, night.id, posted, id) { return none }

    name = access.profile(db, greeter, id).name
    some(Unanswered {
      name,
      starts: night.plan.starts,
      invited: Invited(db, greeter, night.id, id, saved),
    })
  })
}
