// Recording newcomers, and keeping their details up to date.
import calls { Edit, Seen }
import email { Email }
import server/backend { Tx, User }
import ../share/names
import ./access { Greeter }
import ./attendance
import ./people { Person }
import ./rows { Membership, Name, Newcomer, Note, Phone, Profile, Stamp, Wishes }
import ./rules
import ./state { State }
import ./wishes

pub data Details {
  name: Name,
  email: Email? = none,
  phone: Phone? = none,
  note: Note = "",
  wishes: List<Text>,
  may_contact: Bool = true,
}

fn Details.profile(self) -> Profile {
  Profile { name: @name, email: @email, phone: @phone, note: @note }
}

export query list(user: User, db: State) -> List<Person> {
  claim if succeeds {
    every person in result { people.is_true_to(db, person) }
  }

  claim if succeeds {
    every id: Text {
      if db.newcomers.row(id) is not none {
        any person in result { person.id == id }
      }
    }
  }

  people.everyone(db, access.as_greeter(user))
}

export query one(user: User, db: State, id: Text) -> Person {
  claim if succeeds { result.id == id and people.is_true_to(db, result) }

  people.find(db, access.as_greeter(user), id)
}

export query details(user: User, db: State, id: Text) -> Details {
  saved_details(db, access.as_greeter(user), id)
}

// Returns the newcomer's id. If they were met at a night, this checks them in there too.
export mutation record(
  user: User,
  edit db: State,
  edit tx: Tx,
  details: Details,
  night_id: Text? = none,
) -> Text {
  claim if succeeds {
    db.newcomers.row(result) is some(saved)
      and saved.may_contact == details.may_contact
      and saved.wishes == details.wishes
      and saved.membership.standing is :unasked
  }

  claim if succeeds and night_id is some(chosen) { db.visits.row((result, chosen)) is not none }

  // The name is nobody else's. The proof of that rule goes by these two claims.
  claim if succeeds { db.profiles.differs_only_at((old db).profiles, result) }
  claim if succeeds { rules.takes_nobodys_name(old db, db, result) }

  greeter = access.as_greeter(user)
  id = tx.new_id()
  check_name_is_free(db, greeter, id, details.name)
  wished = first_wishes(db, details.wishes)
  recorded = Stamp { by: user.id, at: tx.now }
  membership = Membership { standing: :unasked, logged: recorded }
  db.newcomers.insert(id, Newcomer {
    wishes: wished,
    may_contact: details.may_contact,
    recorded,
    membership,
  })

  db.profiles.insert(id, access.for_the_club(details.profile()))
  if night_id is some(first_night) {
    attendance.check_in(edit db, greeter, tx.now, first_night, id)
  }

  id
}

// `confirmed` has the met wishes that an organizer has agreed to remove.
export mutation change(
  user: User,
  edit db: State,
  id: Text,
  change: Edit<Details>,
  confirmed: List<Text> = [],
) -> Details {
  // It saves the consent and the wishes that were typed, and leaves joining alone.
  claim if succeeds {
    (old db).newcomers.row(id) is some(was)
      and db.newcomers.row(id)
        == Newcomer { ..was, may_contact: result.may_contact, wishes: result.wishes }
      and result == change.over(saved_details(old db, access.as_greeter(user), id))
  }

  // No met wish goes unless that was confirmed, so not even an organizer loses one unawares.
  claim if succeeds and (old db).newcomers.row(id) is some(was) {
    every target in was.wishes {
      result.wishes.has(target) or confirmed.has(target) or not wishes.has_seen(old db, id, target)
    }
  }

  // A new name is nobody else's.
  claim if succeeds { rules.name_in(db.profiles.row(id)) == names.key(result.name) }
  claim if succeeds and rules.name_in((old db).profiles.row(id)) != names.key(result.name) {
    every other: Text {
      if other != id and db.newcomers.row(other) is not none {
        rules.name_in(db.profiles.row(other)) != names.key(result.name)
      }
    }
  }

  // The proof of that rule goes by these two claims.
  claim db.profiles.differs_only_at((old db).profiles, id)
  claim if succeeds { rules.takes_nobodys_name(old db, db, id) }

  greeter = access.as_greeter(user)
  var newcomer = access.newcomer(db, greeter, id)
  typed = change.over(saved_details(db, greeter, id))
  check_name_is_free(db, greeter, id, typed.name)
  newcomer.wishes = edited_wishes(db, greeter, id, typed.wishes, confirmed)
  newcomer.may_contact = typed.may_contact
  db.newcomers.put(id, newcomer)
  db.profiles.put(id, access.for_the_club(typed.profile()))
  typed
}

// For someone who asks to be forgotten, or who was recorded by mistake.
export mutation remove(user: User, edit db: State, id: Text, name: Seen<Text>) {
  claim if succeeds { db.newcomers.row(id) is none and db.profiles.row(id) is none }

  // Nobody else loses a met wish, or can be invited a second time.
  claim every key: (Text, Text) {
    (key.0 == id or db.visits.row(key) == (old db).visits.row(key))
      and (key.1 == id or db.invitations.row(key) == (old db).invitations.row(key))
      and (key.1 == id or db.taken_back.row(key) == (old db).taken_back.row(key))
  }

  organizer = access.as_organizer(user, "remove a newcomer")
  name.check_unchanged(access.profile(db, organizer, id).name)
  remove_visits(edit db, id)
  remove_invitations(edit db, id)
  remove_taken_back(edit db, id)
  db.profiles.remove(id)
  db.newcomers.remove(id)
}

// The loop invariants here tell the rules' proofs that all of the newcomer's rows go, that no row
// is added or edited, and that nobody else's is removed.
fn remove_visits(edit db: State, newcomer_id: Str) {
  claim db.visits.count_under(newcomer_id) == 0

  keys = db.visits.all().under(newcomer_id).keys()
  for done, key in keys {
    invariant every i in 0..done { db.visits.row(keys[i]) is none }
    invariant every other: (Text, Text) {
      (other.0 == newcomer_id and db.visits.row(other) is none)
        or db.visits.row(other) == (old db).visits.row(other)
    }

    db.visits.remove(key)
  }
}

fn remove_invitations(edit db: State, newcomer_id: Str) {
  claim db.invitations.count_by(it => it.newcomer, newcomer_id) == 0

  keys = db.invitations.all_with_key(it => it.newcomer, newcomer_id).keys()
  for done, key in keys {
    invariant every i in 0..done { db.invitations.row(keys[i]) is none }
    invariant every other: (Text, Text) {
      (other.1 == newcomer_id and db.invitations.row(other) is none)
        or db.invitations.row(other) == (old db).invitations.row(other)
    }

    db.invitations.remove(key)
  }
}

fn remove_taken_back(edit db: State, newcomer_id: Str) {
  claim db.taken_back.count_by(it => it.newcomer, newcomer_id) == 0

  keys = db.taken_back.all_with_key(it => it.newcomer, newcomer_id).keys()
  for done, key in keys {
    invariant every i in 0..done { db.taken_back.row(keys[i]) is none }
    invariant every other: (Text, Text) {
      (other.1 == newcomer_id and db.taken_back.row(other) is none)
        or db.taken_back.row(other) == (old db).taken_back.row(other)
    }

    db.taken_back.remove(key)
  }
}

fn saved_details(db: State, greeter: Greeter, id: Str) -> Details {
  newcomer = access.newcomer(db, greeter, id)
  Profile { name, email: address, phone, note } = access.profile(db, greeter, id)
  Details {
    name,
    email: address,
    phone,
    note,
    wishes: newcomer.wishes,
    may_contact: newcomer.may_contact,
  }
}

const most_unmet_wishes = 5

fn first_wishes(db: State, ids: List<Text>) -> Wishes {
  db.check_on_sky_list(ids)
  if not 1 <= ids.size <= most_unmet_wishes {
    fail calls.invalid("Choose from one to five wishes.")
  }

  ids
}

// This goes by what's saved now, since a wish may have been met while the form was open.
fn edited_wishes(
  db: State,
  greeter: Greeter,
  id: Str,
  ticked: List<Text>,
  confirmed: [Text],
) -> Wishes {
  db.check_on_sky_list(ticked)
  saved = access.newcomer(db, greeter, id).wishes
  check_can_remove(db, greeter, id, saved.filter(it => not ticked.has(it)), confirmed)

  adds_a_wish = ticked.any(it => not saved.has(it))
  if adds_a_wish
      and ticked.count(it => wishes.first_sighting(db, id, it) is none) > most_unmet_wishes {
    fail calls.invalid("Choose up to five wishes that haven't been met.")
  }

  Wishes.of(copy ticked) else fail calls.invalid("Keep at least one wish.")
}

fn check_can_remove(db: State, greeter: Greeter, id: Str, unticked: [Text], confirmed: [Text]) {
  met = unticked.filter(target => wishes.first_sighting(db, id, target) is not none)
  if met.is_empty() { return }

  seen = met.map(target => access.target(db, greeter, target).name).join(" and ")
  access.check_may_remove_met_wishes(greeter, seen)
  if not met.all(target => confirmed.has(target)) {
    fail calls.invalid("They've seen {seen}. Save again, to confirm removing a wish that was met.")
  }
}

// Someone who was recorded twice could be invited twice. This goes by name, since a family often
// shares its email address and its phone.
fn check_name_is_free(db: State, greeter: Greeter, own_id: Str, name: Str) {
  // An earlier release may have saved two alike, and either can still ask not to be contacted.
  spec is_theirs = rules.name_in(db.profiles.row(own_id)) == names.key(name)
  claim if is_theirs { succeeds }

  claim if succeeds and not is_theirs {
    every id: Text {
      if id != own_id and db.newcomers.row(id) is not none {
        rules.name_in(db.profiles.row(id)) != names.key(name)
      }
    }
  }

  wanted = names.key(name)
  if access.has_profile(db, greeter, own_id)
      and names.key(access.profile(db, greeter, own_id).name) == wanted {
    return
  }

  for id in access.newcomer_ids(db, greeter) {
    taken = access.profile(db, greeter, id).name
    if id != own_id and names.key(taken) == wanted {
      advice = "If this is someone else, add something to tell them apart."
      fail calls.invalid("{taken} is already on the list. {advice}", field: "name")
    }
  }
}
