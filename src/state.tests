// These tests break each rule on purpose. The mutations never do, so nothing else would notice if a
// rule were weakened or removed.
import ../share/situation { News }
import ./access
import ./rows { GuestSnapshot, Membership, Outcome, Reply, SavedUndo, Stamp, Standing, Wishes }

const crab = AddedTarget { name: "Crab Nebula", kind: :nebula }

const now = Moment.from_ms(1_800_000_000_000)

fn night_in(time: Duration) -> Night {
  Night {
    starts: now + time,
    place: "Hilltop",
    note: "",
    planned: ["saturn"],
    first_news: News { starts: now + time, place: "Hilltop", is_on: true },
  }
}

// Saves a night as a mutation would, keeping how it was first posted.
fn put_night(edit db: State, id: Str, night: Night) {
  db.nights.put(id, Night { ..night, first_news: (db.nights.get(id) else night).first_news })
}

const by_ann = Stamp { by: "ann", at: now }
const by_bo = Stamp { by: "bo", at: now }

const ida = Newcomer {
  wishes: ["saturn"],
  may_contact: true,
  recorded: by_ann,
  membership: Membership { standing: :unasked, logged: by_ann },
}

const visit = Visit { logged: by_ann }

const cleared = Invitation { made: by_bo, reply: :awaited, had_reply: true }

fn profile_of(name: Name) -> Private<Profile> {
  access.for_the_club(Profile { name, email: none, phone: none, note: "" })
}

fn sample_state() -> State {
  var sample = State {}
  sample.targets.insert("crab", crab)
  sample.nights.insert("past", night_in(-24h))
  sample.nights.insert("clear", Night { ..night_in(-48h), outcome: :reported(["moon"]) })
  sample.nights.insert("next", night_in(24h))
  sample.nights.insert("unvisited", Night { ..night_in(-72h), outcome: :reported([]) })
  sample.nights.insert("off", Night { ..night_in(-96h), outcome: :called_off })
  sample.newcomers.insert("ida", ida)
  sample.newcomers.insert("kai", ida)
  sample.newcomers.insert("quiet", Newcomer { ..ida, may_contact: false })
  sample.profiles.insert("ida", profile_of("Ida"))
  sample.profiles.insert("kai", profile_of("Kai"))
  sample.profiles.insert("quiet", profile_of("Quinn"))
  sample.visits.insert(("ida", "past"), visit)
  sample.visits.insert(("ida", "clear"), visit)
  sample.invitations.insert(("next", "ida"), Invitation { made: by_ann })
  sample.invitations.insert(("past", "quiet"), Invitation { made: by_bo, reply: :cannot_come })
  sample.invitations.insert(("clear", "quiet"), cleared)
  sample
}

// Returns whether the rules let Bo make this edit to the sample, if he has that role.
fn is_allowed(role: Role, make_edit: fn(edit State)) -> Bool {
  is_allowed_from(sample_state(), role, make_edit)
}

fn is_allowed_from(before: State, role: Role, make_edit: fn(edit State)) -> Bool {
  var after = copy before, tx = saved_state.fake_tx("bo", now, role.rank())
  make_edit(edit after)
  saved_state.run_rules(before, after, edit tx)
  tx.broken_rule is none
}

test "only an organizer can set someone else's name" {
  expect is_allowed(:waiting, db => db.names.put("bo", "Bo"))
  expect not is_allowed(:greeter, db => db.names.put("ann", "Ann"))
  expect is_allowed(:organizer, db => db.names.put("ann", "Ann"))
}

type SenderIs = organizer | demoted | disabled

test "no unused link outlasts its sender's being an organizer" {
  (sender_is, is_forgotten) = (each(SenderIs.all), each(false, true))
  var tx = saved_state.fake_tx("bo", now, Role.organizer.rank())
  permission = members.allowed_by_app()
  cy = members.add_account(edit tx, "cy", members.no_password(), database).id
  eve = members.add_account(edit tx, "eve", members.no_password(), database).id
  role: Role = if sender_is is :demoted { :greeter } else { :organizer }
  members.set_role(edit tx, cy, role.rank(), permission, database)
  if sender_is is :disabled { members.disable(edit tx, cy, permission, database) }

  var before = sample_state()
  before.link_senders.insert(eve, cy)
  var after = copy before
  if is_forgotten { after.link_senders.remove(eve) }
  saved_state.run_rules(before, after, edit tx)
  expect (tx.broken_rule is none) == (sender_is is :organizer and not is_forgotten)
  expect not is_allowed(:organizer, db => db.link_senders.put("eve", "cy"))
}

test "greeters add targets, only an organizer corrects one, and none is removed" {
  veil = AddedTarget { name: "Veil Nebula", kind: :nebula }
  expect is_allowed(:greeter, db => db.targets.put("veil", veil))
  expect not is_allowed(:waiting, db => db.targets.put("veil", veil))
  expect is_allowed(:organizer, db => db.targets.put("crab", veil))
  expect not is_allowed(:greeter, db => db.targets.put("crab", veil))
  expect not is_allowed(:organizer, db => db.targets.remove("crab"))
}

test "no two targets share a name" {
  expect not is_allowed(:organizer, db => db.targets.put("m1", AddedTarget {
    ..crab,
    name: "crab nebula ",
  }))

  expect not is_allowed(:organizer, db => db.targets.put("crab", AddedTarget {
    ..crab,
    name: "MARS",
  }))

  expect is_allowed(:organizer, db => db.targets.put("crab", AddedTarget { ..crab, kind: :star }))
}

test "only an organizer can post or change a night, or record what was seen" {
  role = each(Role.all)
  clear = Night { ..night_in(-24h), outcome: :reported(["saturn"]) }
  expect is_allowed(role, db => put_night(edit db, "past", clear)) == (role is :organizer)
  expect is_allowed(role, db => put_night(edit db, "new", night_in(48h))) == (role is :organizer)
  expect is_allowed(role, db => put_night(edit db, "next", night_in(48h))) == (role is :organizer)
}

test "only a greeter can change anything about a newcomer" {
  role = each(Role.all)
  is_in = role is not :waiting
  expect is_allowed(role, db => db.newcomers.put("ida", Newcomer { ..ida, wishes: ["mars"] }))
    == is_in
  expect is_allowed(role, db => db.profiles.put("ida", profile_of("Ada"))) == is_in
  expect is_allowed(role, db => db.visits.remove(("ida", "past"))) == is_in
  expect is_allowed(role, db => db.taken_back.put(("next", "ida"), anns)) == is_in
  expect is_allowed(role, db => db.invitations.put(("next", "kai"), Invitation { made: by_bo }))
    == is_in
}

fn set_wishes(edit db: State, id: Str, wishes: Wishes) {
  db.newcomers.put(id, Newcomer { ..ida, wishes })
}

// Ida has seen the Moon, and Kai hasn't.
test "only an organizer can remove a met wish" {
  role = each(Role.greeter, Role.organizer)
  var before = sample_state()
  for id in ["ida", "kai"] { set_wishes(edit before, id, ["moon", "saturn"]) }
  expect is_allowed_from(before, role, db => set_wishes(edit db, "ida", ["saturn", "mars"]))
    == (role is :organizer)
  expect is_allowed_from(before, role, db => set_wishes(edit db, "ida", ["mars", "moon"]))
  expect is_allowed_from(before, role, db => set_wishes(edit db, "kai", ["saturn", "mars"]))
}

test "no wish is added that leaves more than five unmet" {
  five: Wishes = ["saturn", "mars", "venus", "orion", "ring"]
  (with_moon, six) = (five + ["moon"], five + ["comet"])
  expect is_allowed(:greeter, db => set_wishes(edit db, "ida", with_moon))
  expect not is_allowed(:organizer, db => set_wishes(edit db, "kai", with_moon))
  for wishes in [five, six] {
    expect is_allowed(:organizer, db => {
      add_newcomer(edit db, "new", "Jo")
      set_wishes(edit db, "new", wishes)
    }) == (wishes == five)
  }

  var before = sample_state()
  set_wishes(edit before, "ida", six + ["meteor"])
  expect is_allowed_from(before, :greeter, db => set_wishes(edit db, "ida", six))
  expect not is_allowed_from(before, :greeter, db => set_wishes(edit db, "ida", six + ["moon"]))
}

fn add_newcomer(edit db: State, id: Str, name: Name) {
  db.newcomers.insert(id, ida)
  db.profiles.insert(id, profile_of(name))
}

test "no two newcomers share a name" {
  expect is_allowed(:greeter, db => add_newcomer(edit db, "new", "Ida B"))
  expect not is_allowed(:organizer, db => add_newcomer(edit db, "new", " IDA"))
  expect not is_allowed(:organizer, db => db.profiles.put("kai", profile_of("ida")))
  expect is_allowed(:greeter, db => db.profiles.put("ida", profile_of("IDA")))
  expect not is_allowed(:organizer, db => {
    add_newcomer(edit db, "first", "Jo")
    add_newcomer(edit db, "second", "Jo")
  })
}

test "nobody is checked in on a night that's still to come or was called off" {
  expect not is_allowed(:greeter, db => db.visits.put(("ida", "next"), visit))
  expect not is_allowed(:organizer, db => put_night(edit db, "past", night_in(3h)))
  expect is_allowed(:organizer, db => put_night(edit db, "past", night_in(2h)))
  called_off = Night { ..night_in(-24h), outcome: :called_off }
  expect not is_allowed(:organizer, db => put_night(edit db, "past", called_off))
}

fn visit_in(time: Duration) -> Visit { Visit { logged: Stamp { by: "ann", at: now + time } } }

// Ida's check-in was caught up on just now, so only Kai's holds the night back.
test "no night is moved to start more than six hours after a check-in there was logged" {
  var before = sample_state()
  before.visits.insert(("kai", "past"), visit_in(-23h))
  expect is_allowed_from(before, :organizer, db => put_night(edit db, "past", night_in(-17h)))
  for time in [-17h + 1ms, 0s] {
    expect not is_allowed_from(before, :organizer, db => put_night(edit db, "past", night_in(time)))
  }

  expect is_allowed_from(before, :organizer, db => put_night(edit db, "next", night_in(48h)))
  expect not is_allowed_from(before, :organizer, db => db.visits.put(("kai", "past"), visit))
  expect not is_allowed(:organizer, db => db.visits.put(("kai", "past"), visit_in(1h)))

  put_night(edit before, "past", night_in(-1h))
  relocated = Night { ..night_in(-1h), place: "Pier" }
  expect is_allowed_from(before, :organizer, db => put_night(edit db, "past", relocated))
}

test "no night is removed, or reported before it starts" {
  expect is_allowed(:organizer, db => put_night(edit db, "next", Night {
    ..night_in(0s),
    outcome: :reported([]),
  }))

  expect not is_allowed(:organizer, db => put_night(edit db, "next", Night {
    ..night_in(1s),
    outcome: :reported([]),
  }))

  expect not is_allowed(:organizer, db => db.nights.remove("next"))
}

fn set_outcome(edit db: State, id: Str, outcome: Outcome) {
  _ = db.nights.update(id, night => { night.outcome = outcome })
}

test "a night with a report isn't called off, and one that's called off isn't reported" {
  expect not is_allowed(:organizer, db => set_outcome(edit db, "unvisited", :called_off))
  expect not is_allowed(:organizer, db => set_outcome(edit db, "off", :reported([])))
  expect is_allowed(:organizer, db => set_outcome(edit db, "unvisited", :pending))
  expect is_allowed(:organizer, db => set_outcome(edit db, "off", :pending))
  expect is_allowed(:organizer, db => set_outcome(edit db, "next", :called_off))
}

test "no night is posted, or moved, more than two years away" {
  (id, direction) = (each("new", "next"), each(-1, 1))
  expect is_allowed(:organizer, db => put_night(edit db, id, night_in(24h * 731 * direction)))
  expect not is_allowed(
    :organizer,
    db => put_night(edit db, id, night_in((24h * 731 + 1s) * direction)),
  )
}

test "no two nights are given the same start and place" {
  (id, time) = (each("new", "unvisited"), each(24h, -96h))
  twin = Night { ..night_in(time), place: " HILLTOP" }
  expect not is_allowed(:organizer, db => put_night(edit db, id, twin))
  expect is_allowed(:organizer, db => put_night(edit db, id, Night { ..twin, place: "Pier" }))
  expect is_allowed(:organizer, db => put_night(edit db, id, night_in(time + 1m)))
  expect not is_allowed(:organizer, db => {
    for both in [id, "another"] { put_night(edit db, both, night_in(48h)) }
  })

  var before = sample_state()
  put_night(edit before, id, night_in(time))
  expect is_allowed_from(before, :organizer, db => put_night(edit db, id, twin))
}

test "two greeters can't both invite the same person to one night" {
  role = each(Role.greeter, Role.organizer)
  expect not is_allowed(role, db => db.invitations.put(("next", "ida"), Invitation { made: by_bo }))
  expect not is_allowed(role, db => db.invitations.put(("next", "kai"), Invitation {
    made: by_ann,
  }))

  expect is_allowed(role, db => db.invitations.put(("next", "kai"), Invitation { made: by_bo }))
  replied = Invitation { made: by_ann, reply: :coming }
  expect is_allowed(role, db => db.invitations.put(("next", "ida"), replied))
}

const anns = TakenBack { inviter: "ann" }
const bos = TakenBack { inviter: "bo" }

fn take_back(edit db: State, left: TakenBack) {
  db.invitations.remove(("next", "ida"))
  db.taken_back.put(("next", "ida"), left)
}

test "a person's inviter to a night never changes, whatever is taken back" {
  expect is_allowed(:organizer, db => take_back(edit db, anns))
  expect not is_allowed(:organizer, db => take_back(edit db, bos))
  expect not is_allowed(:organizer, db => db.invitations.remove(("next", "ida")))

  (role, left) = (each(Role.greeter, Role.organizer), each(anns, bos))
  var before = sample_state()
  before.taken_back.insert(("next", "kai"), left)
  expect is_allowed_from(before, role, db => db.invitations.put(("next", "kai"), Invitation {
    made: by_bo,
  })) == (left == bos)

  expect is_allowed_from(before, role, db => db.taken_back.put(("next", "kai"), bos))
    == (left == bos)
  expect not is_allowed_from(before, role, db => db.taken_back.remove(("next", "kai")))
  expect not is_allowed_from(before, :organizer, db => erase(edit db, "kai"))
  expect is_allowed_from(before, :organizer, db => {
    db.taken_back.remove(("next", "kai"))
    erase(edit db, "kai")
  })
}

test "only its greeter or an organizer can take back an invitation" {
  expect not is_allowed(:greeter, db => take_back(edit db, anns))
  expect is_allowed(:organizer, db => take_back(edit db, anns))
}

test "an invitation that has had a reply stays for as long as its newcomer does" {
  role = each(Role.greeter, Role.organizer)
  for night_id in ["past", "clear"] {
    expect not is_allowed(role, db => {
      db.invitations.remove((night_id, "quiet"))
      db.taken_back.put((night_id, "quiet"), bos)
    })
  }

  expect is_allowed(role, db => db.invitations.put(("past", "quiet"), cleared))
  as_new = Invitation { made: by_bo }
  expect not is_allowed(role, db => db.invitations.put(("past", "quiet"), as_new))
  expect not is_allowed(role, db => db.invitations.put(("clear", "quiet"), as_new))
  expect is_allowed(:organizer, db => {
    db.invitations.remove(("past", "quiet"))
    db.invitations.remove(("clear", "quiet"))
    erase(edit db, "quiet")
  })
}

test "nobody is invited to a night that's over, or after asking not to be contacted" {
  expect not is_allowed(:greeter, db => db.invitations.put(("past", "kai"), Invitation {
    made: by_bo,
  }))

  expect not is_allowed(:greeter, db => db.invitations.put(("next", "quiet"), Invitation {
    made: by_bo,
  }))
}

const as_posted = night_in(24h).news()
const as_moved = night_in(48h).news()

// The next night has been put off by a day since Ida was given this invitation.
fn after_a_move(invitation: Invitation) -> State {
  var moved = sample_state()
  put_night(edit moved, "next", night_in(48h))
  moved.invitations.put(("next", "ida"), invitation)
  moved
}

// What a Told saves of a guest who hadn't been told before.
fn first_told(heard: News, reply: Reply) -> SavedUndo {
  SavedUndo { id: "first", before: GuestSnapshot { heard, told: none, reply } }
}

test "what a guest has heard changes only when their greeter or an organizer tells them" {
  (role, made) = (each(Role.greeter, Role.organizer), each(by_ann, by_bo))
  before = after_a_move(Invitation { made, heard: as_posted })
  told = Invitation {
    made,
    heard: as_moved,
    told: by_bo,
    latest_told: first_told(as_posted, :awaited),
  }

  expect is_allowed_from(before, role, db => db.invitations.put(("next", "ida"), told))
    == (role is :organizer or made == by_bo)

  for wrong in [
    Invitation { ..told, told: none },
    Invitation { ..told, told: by_ann },
    Invitation { ..told, told: Stamp { by: "bo", at: now - 1s } },
    Invitation { ..told, heard: as_posted },
    Invitation { ..told, heard: News { ..as_moved, place: "Pier" } },
  ] {
    expect not is_allowed_from(before, role, db => db.invitations.put(("next", "ida"), wrong))
  }

  expect not is_allowed_from(before, :organizer, db => db.nights.put("next", night_in(48h)))
}

test "a reply that's out of date is only changed by telling its guest, which clears it" {
  (said, reply) = (each(Reply.all), each(Reply.all))
  heard = each(as_posted, News { ..as_moved, is_on: false }, News { ..as_moved, place: "Pier" })
  is_current = heard.place == "Pier"
  first = Invitation { made: by_bo, reply: said, had_reply: true, heard }
  (before, logged) = (after_a_move(first), Invitation { ..first, reply })
  expect is_allowed_from(before, :greeter, db => db.invitations.put(("next", "ida"), logged))
    == (is_current or reply == said)

  told = Invitation { ..logged, heard: as_moved, told: by_bo, latest_told: first_told(heard, said) }
  expect is_allowed_from(before, :greeter, db => db.invitations.put(("next", "ida"), told))
    == (is_current or reply is :awaited)
}

test "a Told saves what it replaced, and nothing else does" {
  first = Invitation {
    made: by_bo,
    reply: :coming,
    had_reply: true,
    heard: as_posted,
    told: by_ann,
  }

  replaced = GuestSnapshot { heard: as_posted, told: by_ann, reply: :coming }
  saved = each(
    none,
    some(replaced),
    some(GuestSnapshot { ..replaced, heard: as_moved }),
    some(GuestSnapshot { ..replaced, told: none }),
    some(GuestSnapshot { ..replaced, reply: :awaited }),
  )

  (before, latest_told) = (after_a_move(first), SavedUndo { id: "second", before: saved })
  told = Invitation { ..first, reply: :awaited, heard: as_moved, told: by_bo, latest_told }
  expect is_allowed_from(before, :greeter, db => db.invitations.put(("next", "ida"), told))
    == (saved == replaced)

  untold = Invitation { ..first, latest_told }
  expect not is_allowed_from(before, :organizer, db => db.invitations.put(("next", "ida"), untold))
  added = Invitation { made: by_bo, heard: as_moved, latest_told }
  expect not is_allowed_from(before, :organizer, db => db.invitations.put(("next", "kai"), added))
}

// Ann has told Ida of the move.
fn told_of_move(made: Stamp, reply: Reply, before: GuestSnapshot?) -> Invitation {
  latest_told = SavedUndo { id: "first", before }
  Invitation { made, reply, had_reply: true, heard: as_moved, told: by_ann, latest_told }
}

const used_up = SavedUndo { id: "first", before: none }

test "Undo is by a guest's greeter or an organizer, puts back what was saved, and is used up" {
  (role, made) = (each(Role.greeter, Role.organizer), each(by_ann, by_bo))
  told =
    told_of_move(made, :awaited, GuestSnapshot { heard: as_posted, told: none, reply: :awaited })
  undone = Invitation { ..told, heard: as_posted, told: none, latest_told: used_up }
  expect is_allowed_from(
    after_a_move(told),
    role,
    db => db.invitations.put(("next", "ida"), undone),
  ) == (role is :organizer or made == by_bo)

  for (was, wrong) in [
    (told, Invitation { ..undone, told: by_ann }),
    (told, Invitation { ..undone, heard: News { ..as_posted, place: "Pier" } }),
    (told, Invitation { ..undone, latest_told: told.latest_told }),
    (told, Invitation { ..undone, latest_told: none }),
    (Invitation { ..told, latest_told: used_up }, undone),
    (Invitation { ..told, latest_told: none }, undone),
  ] {
    expect not is_allowed_from(
      after_a_move(was),
      role,
      db => db.invitations.put(("next", "ida"), wrong),
    )
  }
}

test "Undo brings back a cleared reply, carries none to another start, and otherwise leaves it" {
  (first, since, reply) = (each(Reply.all), each(Reply.all), each(Reply.all))
  (heard, expected) = each(
    (as_posted, first),
    (News { ..as_moved, is_on: false }, if first is :awaited { since } else { first }),
    (News { ..as_moved, place: "Pier" }, since),
  )

  told = told_of_move(by_bo, since, GuestSnapshot { heard, told: none, reply: first })
  undone = Invitation { ..told, reply, heard, told: none, latest_told: used_up }
  expect is_allowed_from(
    after_a_move(told),
    :greeter,
    db => db.invitations.put(("next", "ida"), undone),
  ) == (reply == expected)
}

test "a new guest has heard the night as it stands, and hasn't been told of a change" {
  (heard, told) = (each(none, some(as_posted), some(as_moved)), each(none, some(by_bo)))
  before = after_a_move(Invitation { made: by_ann })
  added = Invitation { made: by_bo, heard, told }
  expect is_allowed_from(before, :greeter, db => db.invitations.put(("next", "kai"), added))
    == (heard == as_moved and told is none)
}

test "nobody is asked to join before a wish is met, or after asking not to be contacted" {
  asked = Newcomer { ..ida, membership: Membership { standing: :asked, logged: by_bo } }
  moon_fan = Newcomer { ..asked, wishes: ["moon"] }
  expect not is_allowed(:organizer, db => db.newcomers.put("ida", asked))
  expect is_allowed(:greeter, db => db.newcomers.put("ida", moon_fan))
  expect not is_allowed(:greeter, db => db.newcomers.put("kai", moon_fan))
  expect not is_allowed(:greeter, db => db.newcomers.put("ida", Newcomer {
    ..moon_fan,
    may_contact: false,
  }))
}

test "nobody is asked again, unless they said not now before their wish was met" {
  (standing, age) = (each(Standing.asked, Standing.not_now, Standing.joined), each(48h, 49h))
  earlier = Membership { standing, logged: Stamp { by: "ann", at: now - age } }
  moon_fan = Newcomer { ..ida, wishes: ["moon"], membership: earlier }
  var before = sample_state()
  before.newcomers.put("ida", moon_fan)

  asked = Newcomer { ..moon_fan, membership: Membership { standing: :asked, logged: by_bo } }
  expect is_allowed_from(before, :greeter, db => db.newcomers.put("ida", asked))
    == (standing is :not_now and age == 49h)
}

fn erase(edit db: State, id: Str) {
  db.newcomers.remove(id)
  db.profiles.remove(id)
}

test "only an organizer can remove a newcomer" {
  expect is_allowed(:organizer, db => erase(edit db, "kai"))
  expect not is_allowed(:greeter, db => erase(edit db, "kai"))
}

test "no row refers to something that isn't there" {
  expect not is_allowed(:organizer, db => erase(edit db, "ida"))
  expect not is_allowed(:organizer, db => db.newcomers.remove("kai"))
  expect not is_allowed(:organizer, db => db.profiles.remove("kai"))
  expect not is_allowed(:organizer, db => db.visits.put(("nobody", "past"), visit))
  expect not is_allowed(:organizer, db => db.taken_back.put(("next", "nobody"), bos))
  expect not is_allowed(:organizer, db => db.taken_back.put(("never", "kai"), bos))
  expect not is_allowed(:organizer, db => db.newcomers.put("kai", Newcomer {
    ..ida,
    wishes: ["vulcan"],
  }))

  expect not is_allowed(:organizer, db => put_night(edit db, "past", Night {
    ..night_in(-24h),
    outcome: :reported(["vulcan"]),
  }))
}

test "a newcomer's rows come and go together, and a plan has only real targets" {
  expect not is_allowed(:organizer, db => db.profiles.put("nobody", profile_of("Jo")))
  expect not is_allowed(:organizer, db => db.newcomers.put("nobody", ida))
  expect not is_allowed(:organizer, db => erase(edit db, "quiet"))
  expect not is_allowed(:organizer, db => {
    db.invitations.remove(("next", "ida"))
    erase(edit db, "ida")
  })

  expect not is_allowed(:organizer, db => put_night(edit db, "next", Night {
    ..night_in(24h),
    planned: ["vulcan"],
  }))
}
