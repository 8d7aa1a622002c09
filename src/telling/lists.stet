// The lists of guests to tell: the first screen's, and one night's.
part of telling

// A guest who needs telling.
pub data GuestToTell {
  change: UnheardChange,
  name: Text,
  email: Email?,
  phone: Text?,
  by_name: Text,
  heard_at: Moment,
  said: Reply,  // Their reply, even if it's out of date.
  is_out_of_date: Bool,
  is_held: Bool,  // The night has taken place already.
  may_tell: Bool,
}

// "Guests to tell": a greeter's own, or everyone's for an organizer.
export query list(user: User, db: State, now: Now) -> List<GuestToTell> {
  // It has everyone who needs telling and is theirs to tell, and nobody else.
  claim if succeeds {
    every night_id: Text {
      every id: Text {
        (is_due(db, now, night_id, id) and is_theirs(db, user, night_id, id))
          == has_guest(result, night_id, id)
      }
    }
  }

  claim if succeeds {
    every it in result { is_true_to(db, it.change) }
  }

  // Nobody who said that they're coming is left to drive to an empty field.
  claim if succeeds {
    every night_id: Text {
      every id: Text {
        if is_theirs(db, user, night_id, id) and will_find_nobody(db, now, night_id, id) {
          has_guest(result, night_id, id)
        }
      }
    }
  }

  // No greeter is led to write to someone who has asked to be left alone.
  claim if succeeds {
    every it in result { db.newcomers.row(it.change.newcomer_id)?.may_contact == true }
  }

  all = everyone_to_tell(db, access.as_greeter(user), now)
  most_urgent_first(all.filter(it => it.may_tell))
}

// `if_called_off` is how many guests would need telling then. Renaming `notices` would change
// what's sent, and pages that are open would be refused.
pub data ToTellAtNight { notices: List<GuestToTell>, if_called_off: Int }

// Everyone who needs telling about one night, whoever invited them.
export query at_night(user: User, db: State, now: Now, night_id: Text) -> ToTellAtNight {
  claim if succeeds {
    every id: Text {
      is_due(db, now, night_id, id) == any it in result.notices { it.change.newcomer_id == id }
    }
  }

  claim if succeeds {
    every it in result.notices { it.change.night_id == night_id and is_true_to(db, it.change) }
  }

  greeter = access.as_greeter(user)
  off = Night { ..access.night(db, greeter, night_id), outcome: :called_off }
  ToTellAtNight {
    notices: guests_to_tell(db, greeter, now, night_id),
    if_called_off: access.invitee_ids(db, greeter, night_id)
      .count(id => needs_telling(db, greeter, now, night_id, off, id)),
  }
}

// A night that's long over counts too, since a guest may have heard that it's still to come.
fn everyone_to_tell(db: State, greeter: Greeter, now: Moment) -> List<GuestToTell> {
  claim if succeeds {
    every it in result { is_right(db, greeter, now, it) }
  }

  claim if succeeds {
    every night_id: Text {
      every id: Text {
        if is_due(db, now, night_id, id) { has_guest(result, night_id, id) }
      }
    }
  }

  night_ids = access.night_ids(db, greeter)
  var found = List<GuestToTell>()
  for done, night_id in night_ids {
    invariant every it in found { is_right(db, greeter, now, it) }
    invariant every i in 0..done {
      every id: Text {
        if is_due(db, now, night_ids[i], id) { has_guest(found, night_ids[i], id) }
      }
    }

    found.append(guests_to_tell(db, greeter, now, night_id))
  }

  found
}

fn guests_to_tell(db: State, greeter: Greeter, now: Moment, night_id: Str) -> List<GuestToTell> {
  claim if succeeds {
    every it in result {
      it.change.night_id == night_id and is_right(db, greeter, now, it)
    }
  }

  claim if succeeds {
    every id: Text {
      if is_due(db, now, night_id, id) { has_guest(result, night_id, id) }
    }
  }

  night = access.night(db, greeter, night_id)
  access.invitee_ids(db, greeter, night_id)
    .filter(id => needs_telling(db, greeter, now, night_id, night, id))
    .map(id => guest_to_tell(db, greeter, now, night_id, night, id))
}

fn guest_to_tell(
  db: State,
  greeter: Greeter,
  now: Moment,
  night_id: Str,
  night: Night,
  newcomer_id: Str,
) -> GuestToTell {
  saved = access.invitation(db, greeter, night_id, newcomer_id)
  profile = access.profile(db, greeter, newcomer_id)
  Situation { news, is_held } = Situation(night.starts, night.place, nights.phase_of(night, now))
  GuestToTell {
    change: UnheardChange { night_id, newcomer_id, heard: saved.last_heard(night), current: news },
    name: profile.name,
    email: profile.email,
    phone: profile.phone,
    by_name: account.name_of(db, saved.made.by),
    heard_at: (saved.told else saved.made).at,
    said: saved.reply,
    is_out_of_date: saved.is_out_of_date(night),
    is_held,
    may_tell: access.may_tell(greeter, saved),
  }
}

fn most_urgent_first(listed: [GuestToTell]) -> List<GuestToTell> {
  claim is_permutation(result, listed)

  listed.sorted_by(
    it => (
      min(it.change.heard.starts, it.change.current.starts),
      it.said is not :coming,
      names.sort_key(it.name),
    )
  )
}
