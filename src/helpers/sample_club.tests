// A club in mid-season, for the tests that read figures back, and for screenshots.
import email { Email }
import server/scenarios { TestClient }
import ../newcomers { Details }
import ../nights { Plan }
import ../rows { Name }
import ./accounts { greeter, organizer }
import ./actions {
  call_night_off, came, change_details, hold_night, log_invitation, log_reply, log_standing,
  post_night,
}
import ./times { days_ago, evening }

pub type Club { pub boss: TestClient, pub ann: TestClient, pub friday: Text, pub ida: Text }

fn meet(client: TestClient, name: Name, wishes: List<Text>) -> Text {
  address = Email.read("{name.cut(' ').0.lower_ascii()}@example.com")
  client.send(Server.newcomers.record(Details { name, email: address, phone: "555 0142", wishes }))
}

pub fn busy_club() -> Club {
  (boss, ann, bo) = (organizer(), greeter("Ann"), greeter("Bo"))
  ida = meet(ann, "Ida Okafor", ["saturn", "orion", "comet"])
  kai = meet(ann, "Kai Lindqvist", ["jupiter", "moon"])
  lev = meet(bo, "Lev Abramov", ["saturn"])
  mia = meet(bo, "Mia Tran", ["andromeda", "saturn", "jupiter", "pleiades", "meteor"])
  noor = meet(ann, "Noor Haddad", ["moon", "orion"])
  omar = meet(ann, "Omar Reyes", ["pleiades", "saturn"])
  pia = meet(bo, "Pia Kowalski", ["orion", "jupiter"])
  quinn = meet(bo, "Quinn Murphy", ["saturn", "mars"])
  rosa = meet(ann, "Rosa Delgado", ["jupiter"])
  sam = meet(ann, "Sam Whitefeather", ["saturn", "station"])
  tess = meet(bo, "Tess Adeyemi", ["orion"])

  _ = hold_night(boss, days_ago(38), ["saturn", "jupiter"], seen: [], guests: [ida, lev, kai])
  _ = hold_night(
    boss,
    days_ago(24),
    ["moon", "orion", "pleiades"],
    seen: ["moon", "pleiades"],
    guests: [ida, kai, noor, omar, mia],
  )
  came(ann, post_night(boss, days_ago(3), ["jupiter", "mars"]), pia)
  call_night_off(boss, post_night(boss, evening(3), ["neptune"]))
  _ = post_night(boss, evening(19), ["whirlpool", "moon"])
  friday = boss.send(Server.nights.post(Plan {
    starts: evening(5),
    place: "Miller's Field",
    note: "Dress warmly, and park by the red barn.",
    planned: ["saturn", "jupiter", "orion"],
  }))

  log_standing(ann, noor, :asked)
  log_standing(bo, omar, :joined)
  change_details(bo, quinn, it => it.may_contact = false)
  for guest in [rosa, sam] { log_invitation(ann, friday, guest) }
  log_invitation(bo, friday, tess)
  log_reply(ann, friday, rosa, :coming)
  Club { boss, ann, friday, ida }
}
