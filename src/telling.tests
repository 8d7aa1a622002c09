// The numbered cases are the ticket's.
import calls { Edit, Seen }
import email { Email }
import tasks
import test_tabs { BrowserTab, css }
import server/scenarios { TestClient, wait }
import ./attendance { came }
import ./guests
import ./invitations { Invited, log_invitation, log_reply }
import ./main { play }
import ./newcomers { Details, change_details, record_newcomer }
import ./nights { Plan, evening, plan_for, post_night }
import ./outcomes { call_night_off }
import ./rows { Name }
import ./team { greeter, invited, organizer }

pub const wednesday = evening(3)
pub const friday = evening(5)
pub const saturday = evening(6)
pub const sunday = evening(7)

pub data Party {
  olga: TestClient,
  ann: TestClient,
  bo: TestClient,
  bo_id: Text,
  night: Text,
  rosa: Text,
  ida: Text,
  sam: Text,
  tess: Text,
}

// It's Monday. Ann has invited Rosa, Ida and Sam to Friday's night, and Bo has invited Tess.
pub fn friday_party() -> Party {
  (olga, ann, (bo, bo_id)) = (invited("Olga", :organizer).0, greeter("Ann"), invited("Bo"))
  night = olga.send(Server.nights.post(plan_for(friday, ["saturn"], "Miller's Field")))
  tess = invite_new(bo, night, "Tess", :coming)
  sam = invite_new(ann, night, "Sam", :cannot_come)
  ida = invite_new(ann, night, "Ida", :awaited)
  rosa = invite_new(ann, night, "Rosa", :coming)
  Party { olga, ann, bo, bo_id, night, rosa, ida, sam, tess }
}

pub fn invite_new(client: TestClient, night_id: Str, name: Str, reply: Reply) -> Text {
  details = Details {
    name: Name.of(Text(name)) else panic("that's a name"),
    email: Email.read("guest@example.com"),
    phone: "555 0101",
    wishes: ["saturn"],
  }

  id = client.send(Server.newcomers.record(details))
  log_invitation(client, night_id, id)
  log_reply(client, night_id, id, reply)
  id
}

pub fn Party.replan(self, change_it: fn(edit Plan)) {
  shown = @olga.send(Server.nights.one(@night)).plan
  var typed = copy shown
  change_it(edit typed)
  _ = @olga.send(Server.nights.change(@night, Edit.of(shown, typed)))
}

pub fn Party.move_to(self, starts: Moment) { @replan(it => it.starts = starts) }
pub fn Party.call_off(self) { call_night_off(@olga, @night) }
pub fn Party.put_back_on(self) { @olga.send(Server.outcomes.put_back_on(@night)) }

pub fn to_tell(client: TestClient) -> List<Text> {
  client.send(Server.telling.list()).map(it => it.name)
}

// What this person's first screen shows of a guest.
pub fn change_for(client: TestClient, name: Str) -> Seen<Change> {
  listed = client.send(Server.telling.list()).first_where(it => it.name == name)
  Seen.of((listed else panic("{name} doesn't need telling")).change)
}

pub fn tell(client: TestClient, name: Str) {
  client.send(Server.telling.log_told(change_for(client, name)))
}

pub fn Party.invitation(self, id: Str) -> Invited {
  @olga.send(Server.guests.list(@night)).first_where(it => it.person.id == id)?.invited
    else panic("they're invited")
}

pub fn Party.invited_list(self, client: TestClient) -> BrowserTab {
  client.open_tab("/nights/{@night}?tab=invited")
}

pub fn Party.counts(self) -> Text { @invited_list(@olga).texts(css("#replies")).join("") }

test "the first screen lists who to tell above the next night, unless there's nobody"
    with scenarios, test_tabs {
  play(() => {
    party = friday_party()
    (tab, office) = (party.ann.open_tab("/"), party.olga.open_tab("/"))
    expect not tab.is_visible("Guests to tell") and not office.is_visible("Guests to tell")

    party.replan(it => (it.starts, it.place) = (saturday, "Hilltop"))
    wait(5s)
    expect tab.texts(css("main h2"))[..2] == ["Guests to tell", "Next night: Saturday, Mar 6"]
    expect tab.texts(css("#to-tell h3")) == ["Rosa", "Ida", "Sam"]
    expect tab.texts(css("#to-tell .change > div"))[..2] == [
      "Last heard: Friday, Mar 5 at 8:00 PM, at Miller's Field",
      "Now: Saturday, Mar 6 at 8:00 PM, at Hilltop",
    ]
    expect tab.count(css("#unanswered, #to-tell .greeter")) == 0
    expect office.texts(css("#to-tell h3")) == ["Rosa", "Tess", "Ida", "Sam"]
    expect office.texts(css("#to-tell .greeter"))
      == ["Invited by Ann", "Invited by Bo", "Invited by Ann", "Invited by Ann"]

    party.replan(it => (it.starts, it.place) = (friday, "Miller's Field"))
    wait(5s)
    expect not tab.is_visible("Guests to tell") and tab.texts(css("#unanswered h3")) == ["Ida"]
  })
}

test "the need to tell ends six hours after the later of the two starts" with scenarios {
  starts = each(wednesday, sunday)
  play(() => {
    party = friday_party()
    party.move_to(starts)
    wait(max(starts, friday) + 6h - 1m - Clock.now())
    expect to_tell(party.ann) == ["Rosa", "Ida", "Sam"]
    wait(2m)
    expect to_tell(party.ann).is_empty()
  })
}

test "nobody needs telling who is checked in, or whose invitation was taken back" with scenarios {
  play(() => {
    party = friday_party()
    party.move_to(evening(1) - 10h)
    came(party.bo, party.night, party.rosa)
    party.ann.send(Server.invitations.take_back(Seen.of(party.invitation(party.ida))))
    expect to_tell(party.olga) == ["Tess", "Sam"]
    party.bo.send(Server.attendance.set(party.night, party.rosa, false))
    expect to_tell(party.olga) == ["Rosa", "Tess", "Sam"]
  })
}

test "guests are in order of the earlier start, then who is coming, then name" with scenarios {
  play(() => {
    party = friday_party()
    for name in ["Zoe", "Émile", "abe"] { _ = invite_new(party.ann, party.night, name, :awaited) }
    party.move_to(evening(20))
    for (name, from, to) in [("Kai", 6, 7), ("Lev", 25, 4), ("Mia", 2, 28)] {
      other = Party { ..party, night: post_night(party.olga, evening(from), ["mars"]) }
      _ = invite_new(party.ann, other.night, name, :awaited)
      other.move_to(evening(to))
    }

    expect to_tell(party.ann) == ["Mia", "Lev", "Rosa", "abe", "Émile", "Ida", "Sam", "Zoe", "Kai"]
  })
}

test "Told takes a guest off every list, whatever the network does" with scenarios, test_tabs {
  play(() => {
    party = friday_party()
    party.call_off()
    tab = party.ann.open_tab("/")
    tab.set_network(each(:ok, :lost_request(1), :lost_reply(1), :repeat(5s)))
    tab.click("Told: Rosa")
    wait(45s)
    expect tab.texts(css("#to-tell h3")) == ["Ida"] and to_tell(party.olga) == ["Tess", "Ida"]
    expect party.invitation(party.rosa).reply is :coming
  })
}

test "Told is refused once the start, the place or being on has changed, and only then"
    with scenarios {
  what = each("start", "place", "being on", "note")
  play(() => {
    party = friday_party()
    party.move_to(saturday)
    telling = Server.telling.log_told(change_for(party.ann, "Rosa"))
    match what {
      "start" => party.move_to(each(friday, sunday))
      "place" => party.replan(it => it.place = "Hilltop")
      "being on" => party.call_off()
      else => party.replan(it => (it.note, it.planned) = ("Bring a chair", ["mars"]))
    }

    if what == "note" {
      party.ann.send(telling)
      expect to_tell(party.ann) == ["Ida", "Sam"]
    } else {
      before = party.ann.send(Server.telling.list())
      expect party.ann.send(telling) fails e
        and e.message.starts_with("The night has changed again")
      expect party.ann.send(Server.telling.list()) == before
    }
  })
}

test "a late Told doesn't hide that the guest has heard of another day since" with scenarios {
  play(() => {
    party = friday_party()
    party.move_to(saturday)
    late = Server.telling.log_told(change_for(party.ann, "Rosa"))
    party.move_to(sunday)
    tell(party.olga, "Rosa")
    party.move_to(saturday)
    expect party.ann.send(late) fails e and e.message.starts_with("They've heard something else")
    expect change_for(party.ann, "Rosa").value.heard.starts == sunday
  })
}

test "Told is stopped once if its row changed while the greeter was away"
    with scenarios, test_tabs {
  play(() => {
    party = friday_party()
    party.move_to(saturday)
    tab = party.ann.open_tab("/")
    party.move_to(sunday)
    wait(5s)
    expect tab.has_text(css("#to-tell"), "Now: Sunday")
    tab.click("Told: Rosa")
    expect to_tell(party.ann) == ["Rosa", "Ida", "Sam"]
    tab.click("Told: Rosa")
    expect to_tell(party.ann) == ["Ida", "Sam"]
  })
}

test "if two people log a guest as told just as the night moves again, she still needs telling"
    with scenarios {
  play(() => {
    party = friday_party()
    party.move_to(saturday)
    telling = Server.telling.log_told(change_for(party.ann, "Rosa"))
    shown = party.olga.send(Server.nights.one(party.night)).plan
    moving = Server.nights.change(party.night, Edit.of(shown, Plan { ..shown, starts: sunday }))
    statuses = simulate(only: [], () => tasks.map_index(3, i => match i {
      0 => party.ann.post_call(telling).status()
      1 => party.olga.post_call(telling).status()
      else => party.olga.post_call(moving).status()
    }))

    change = change_for(party.ann, "Rosa").value
    expect statuses[2] == 200 and change.current.starts == sunday
    expect change.heard.starts == if statuses[..2].has(200) { saturday } else { friday }
  })
}

test "case 3: replies count again once a move is undone, except for whoever was told of it"
    with scenarios, test_tabs {
  play(() => {
    party = friday_party()
    party.move_to(saturday)
    tell(party.ann, "Rosa")
    log_reply(party.ann, party.night, party.rosa, :cannot_come)
    party.move_to(friday)
    expect to_tell(party.olga) == ["Rosa"]
    expect [party.tess, party.sam, party.rosa, party.ida].map(id => party.invitation(id).reply)
      == [:coming, :cannot_come, :awaited, :awaited]
    expect party.counts() == "No reply: 2 · Coming: 1 · Can't come: 1"
  })
}

test "case 4: a new place needs telling and keeps the replies, and a new note or targets don't"
    with scenarios, test_tabs {
  play(() => {
    party = friday_party()
    party.replan(it => (it.note, it.planned) = ("Bring a chair", ["mars"]))
    expect to_tell(party.olga).is_empty()

    party.replan(it => it.place = "Hilltop")
    expect to_tell(party.ann) == ["Rosa", "Ida"]
    expect party.counts() == "No reply: 1 · Coming: 2 · Can't come: 1"
    tell(party.ann, "Rosa")
    expect party.invitation(party.rosa).reply is :coming
    log_reply(party.ann, party.night, party.sam, :coming)
    expect to_tell(party.ann) == ["Sam", "Ida"]
  })
}

test "a reply that's out of date is shown as that on every screen, and can't be changed"
    with scenarios, test_tabs {
  play(() => {
    party = friday_party()
    party.move_to(evening(1) - 10h)
    tab = party.invited_list(party.bo)
    expect tab.texts(css("#invited .badge")).filter(it => it.contains("out of date"))
      == ["Coming (out of date)", "Can't come (out of date)", "Coming (out of date)"]
    expect tab.texts(css("#invited [aria-pressed=true]")) == List.filled(4, Text("No reply"))
    tab.click("Rosa: {each("No reply", "Coming", "Can't come")}")
    expect tab.is_visible(
      "No reply can be logged until they've been told that the night has moved."
    )

    tab.click("Check-in (0)")
    expect tab.texts(css("#check-in .badge"))
      == ["No reply", "Coming (out of date)", "Can't come (out of date)", "Coming (out of date)"]
    tab.visit("/newcomers/{party.rosa}")
    expect tab.texts(css("#history .part")) == ["Invited by Ann · Coming (out of date)"]
  })
}

test "a reply for Friday that comes late isn't counted for Saturday" with scenarios, test_tabs {
  play(() => {
    party = friday_party()
    tab = party.invited_list(party.bo)
    tab.set_network(:late_request(10s))
    tab.click("Ida: Coming")
    party.move_to(saturday)
    tell(party.ann, "Ida")
    wait(30s)
    expect tab.is_visible("They've been told of another start. Ask them again.")
    expect party.invitation(party.ida).said is :awaited
  })
}
