// What the first screen shows: what needs doing, and how the club's newcomers are getting on.
import server/backend { Now, User }
import ./access { Greeter }
import ./invitations { Invited }
import ./nights { NightCard }
import ./people { Person }
import ./state { State }

pub data Progress {
  newcomers: Int,
  wishes: Int,
  wishes_met: Int,
  members: Int,
  ready: List<Person>,
  asked: List<Person>,
}

export query progress(user: User, db: State) -> Progress {
  everyone = people.everyone(db, access.as_greeter(user))
  Progress {
    newcomers: everyone.size,
    wishes: everyone.sum(person => person.wishes.size),
    wishes_met: everyone.sum(person => person.wishes.count(wish => wish.met_at is not none)),
    members: everyone.count(person => person.stage is :joined),
    ready: everyone
      .filter(person => person.stage is :ready)
      .sorted_by(it => -last_wish_met(it).ms()),
    asked: everyone.filter(person => person.stage is :asked),
  }
}

// The best time to ask is while it's fresh.
fn last_wish_met(person: Person) -> Moment {
  person.wishes.filter_map(wish => wish.met_at).max() else panic("whoever is ready has met a wish")
}

// One of the user's own invitations, which has had no reply.
pub data Unanswered { name: Text, starts: Moment, invited: Invited }

pub data Agenda { next: NightCard?, to_report: List<NightCard>, unanswered: List<Unanswered> }

export query agenda(user: User, db: State, now: Now) -> Agenda {
  greeter = access.as_greeter(user)
  all = nights.by_date(db, greeter, now)
  coming = all.filter(night => night.takes_invitations)
  Agenda {
    next: coming.first(),
    to_report: all.filter(night => night.phase is :awaiting_report),
    unanswered: coming.flat_map(night => unanswered(db, greeter, night)),
  }
}

// This leaves out anyone who shouldn't be chased, since they've come or asked to be left alone.
fn unanswered(db: State, greeter: Greeter, night: NightCard) -> List<Unanswered> {
  visitors = access.visitor_ids(db, greeter, night.id)
  access.invitee_ids(db, greeter, night.id).filter_map(id => {
    saved = access.invitation(db, greeter, night.id, id)
    if saved.made.by != greeter.id or saved.reply is not :awaited { return none }
    if visitors.has(id) or not access.newcomer(db, greeter, id).may_contact { return none }

    name = access.profile(db, greeter, id).name
    some(Unanswered { name, starts: night.plan.starts, invited: Invited(db, night.id, id, saved) })
  })
}
