// The people who are part of one night, and those who could be.
import server/backend { User }
import ./access { Greeter }
import ./account
import ./invitations { Invited }
import ./people { Person }
import ./ranking
import ./state { State }
import ./telling { UndoableTold }
import ./wishes

// Someone who was invited, or came, or both.
pub data Guest {
  person: Person,
  invited: Invited?,
  is_my_guest: Bool,
  may_take_back: Bool,
  undoable: UndoableTold?,  // The Told that this user may undo.
  did_come: Bool,
}

export query list(user: User, db: State, night_id: Text) -> List<Guest> {
  // The page offers a message only for `is_my_guest`, so a second greeter isn't led to send one.
  claim if succeeds {
    every guest in result {
      guest.is_my_guest == (db.invitations.row((night_id, guest.person.id))?.made.by == user.id)
        and guest.did_come == (db.visits.row((guest.person.id, night_id)) is not none)
    }
  }

  claim if succeeds {
    every id: Text {
      is_guest(db, night_id, id) == any guest in result { guest.person.id == id }
    }
  }

  // While the night is on, no reply for another start is counted. Every other reply is.
  claim if succeeds {
    every guest in result {
      guest.invited?.reply == invitations.counted_reply(db, night_id, guest.person.id)
    }
  }

  // Undo is offered to just those who may press it, and for the guest's latest Told.
  claim if succeeds {
    every guest in result {
      guest.undoable
        == if telling.is_theirs(db, user, night_id, guest.person.id) {
          telling.open_to_undo(db, night_id, guest.person.id)
        } else {
          none
        }
    }
  }

  greeter = access.as_greeter(user)
  visitors = Set.of(access.visitor_ids(db, greeter, night_id))
  guest_ids(db, greeter, night_id).map(id => {
    saved = access.find_invitation(db, greeter, night_id, id)
    Guest {
      person: people.find(db, greeter, id),
      invited: saved.map(it => Invited(db, greeter, night_id, id, it)),
      is_my_guest: saved?.made.by == greeter.id,
      may_take_back: saved is some(it) and access.take_back_refusal(greeter, it) is none,
      undoable: telling.undoable(db, greeter, night_id, id),
      did_come: visitors.has(id),
    }
  })
}

// Those who aren't guests yet and are waiting for something on the night's plan, best first.
export query to_invite(user: User, db: State, night_id: Text) -> List<Person> {
  // The list has everyone who is worth inviting, once each, and nobody else.
  claim if succeeds {
    every id: Text {
      is_worth_inviting(db, night_id, id) == any person in result { person.id == id }
    }
  }

  claim if succeeds { result.all_distinct(person => person.id) }
  claim if succeeds {
    every person in result { people.is_true_to(db, person) }
  }

  claim if succeeds {
    every i in 1..result.size { may_precede(db, night_id, result[i - 1].id, result[i].id) }
  }

  // No greeter is led to chase someone who has asked to be left alone, or to invite them again.
  claim if succeeds {
    every person in result {
      db.newcomers.row(person.id)?.may_contact == true
        and db.invitations.row((night_id, person.id)) is none
    }
  }

  greeter = access.as_greeter(user)
  night = access.night(db, greeter, night_id)
  guests = Set.of(guest_ids(db, greeter, night_id))
  others = people.everyone(db, greeter).filter(it => not guests.has(it.id))

  // `rank` goes by what a Person says, and these steps tie that to the saved rows.
  prove every person in others {
    ranking.hopes(person, night.planned) == hopes(db, night_id, person.id)
  }

  ranked = ranking.rank(others, night.planned)
  prove every person in ranked { others.has(person) and people.is_true_to(db, person) }
  prove others.all_distinct(person => person.id)
  ranked
}

// Someone whom only another greeter can invite, since that greeter's invitation was taken back.
pub data Reserved { newcomer_id: Text, inviter_name: Text }

export query reserved(user: User, db: State, night_id: Text) -> List<Reserved> {
  greeter = access.as_greeter(user)
  access.taken_back_ids(db, greeter, night_id).filter_map(newcomer_id => {
    inviter = try access.reserved_for(db, greeter, night_id, newcomer_id)
    some(Reserved { newcomer_id, inviter_name: account.name_of(db, inviter) })
  })
}

spec fn is_guest(db: State, night_id: Str, id: Str) -> Bool {
  db.invitations.row((night_id, id)) is not none or db.visits.row((id, night_id)) is not none
}

// How many of their unmet wishes are on the night's plan.
spec fn hopes(db: State, night_id: Str, id: Str) -> Int {
  night = db.nights.row(night_id) else return 0
  saved = db.newcomers.row(id) else return 0
  saved.wishes.count(target => night.planned.has(target) and not wishes.has_seen(db, id, target))
}

spec fn is_worth_inviting(db: State, night_id: Str, id: Str) -> Bool {
  db.newcomers.row(id) is some(saved)
    and saved.may_contact
    and saved.membership.standing is not :joined
    and not is_guest(db, night_id, id)
    and hopes(db, night_id, id) > 0
}

// The brief's order: by unmet wishes, favoring people who came on a cloudy night.
spec fn may_precede(db: State, night_id: Str, first: Str, second: Str) -> Bool {
  if hopes(db, night_id, first) == hopes(db, night_id, second) {
    wishes.came_on_a_cloudy_night(db, first) or not wishes.came_on_a_cloudy_night(db, second)
  } else {
    hopes(db, night_id, first) > hopes(db, night_id, second)
  }
}

fn guest_ids(db: State, greeter: Greeter, night_id: Str) -> List<Text> {
  claim every id: Text { result.has(id) == is_guest(db, night_id, id) }

  var ids = access.invitee_ids(db, greeter, night_id) + access.visitor_ids(db, greeter, night_id)
  ids.sort()
  ids.dedup()
  ids
}
