// Undoing a Told.
import calls { Seen }
import test_tabs { BrowserTab, css }
import server/scenarios { TestClient, kill, start, wait }
import ../../share/situation { News }
import ../guests
import ../helpers/actions { change_for, log_invitation, log_reply, tell, to_tell }
import ../helpers/party { Party, friday_party }
import ../helpers/races { race_statuses }
import ../helpers/times { friday, in_an_hour, saturday, sunday }
import ../invitations
import ../main { play }
import ../overview
import ../rows { Reply }

// Tells a guest, and returns what the teller's Undo would send.
fn undoable_tell(client: TestClient, name: Str) -> Seen<UndoableTold> {
  told = client.send(Server.telling.log_told(change_for(client, name)))
  Seen.of(told else panic("{name} needed telling"))
}

fn undo(client: TestClient, shown: Seen<UndoableTold>) {
  client.send(Server.telling.undo_told(shown))
}

fn logged_line(tab: BrowserTab) -> Text { tab.texts(css("#logged")).join("") }

test "Undo is refused, saying why, once its Told has been undone or followed by another"
    with scenarios {
  play(() => {
    party = friday_party()
    party.move_to(saturday)
    first = undoable_tell(party.ann, "Rosa")
    undo(party.olga, first)
    expect undo(party.ann, first) fails e and e.message == "That Told has already been undone."

    // The same person tells her the same thing.
    second = undoable_tell(party.ann, "Rosa")
    expect undo(party.ann, first) fails e
      and e.message.starts_with("They've been logged as told again")

    party.move_to(sunday)
    undo(party.ann, undoable_tell(party.olga, "Rosa"))
    expect undo(party.ann, second) fails e
      and e.message.starts_with("They've been logged as told again")
    expect party.invitation(party.rosa).heard_start == saturday
  })
}

test "an Undo doesn't reach an invitation that was made after its own was taken back"
    with scenarios {
  play(() => {
    party = friday_party()
    party.move_to(saturday)
    told = undoable_tell(party.ann, "Ida")
    party.ann.send(Server.invitations.take_back(Seen.of(party.invitation(party.ida))))
    if each(false, true) { log_invitation(party.ann, party.night, party.ida) }
    expect undo(party.ann, told) fails e and e.message == "That invitation has been taken back."
    expect to_tell(party.ann) == ["Rosa", "Sam"]
  })
}

test "a reply for Saturday isn't counted for Friday once its Told and the move are undone"
    with scenarios {
  play(() => {
    party = friday_party()
    (name, id, for_friday, is_off) = each(
      ("Sam", party.sam, Reply.cannot_come, false),
      ("Ida", party.ida, Reply.awaited, false),
      ("Ida", party.ida, Reply.awaited, true),
    )

    party.move_to(saturday)
    if is_off { party.call_off() }
    told = undoable_tell(party.ann, name)
    log_reply(party.bo, party.night, id, :coming)
    undo(party.ann, told)
    party.move_to(friday)
    party.put_back_on()
    expect party.invitation(id).reply == for_friday

    // They did reply, so the invitation was sent.
    expect party.ann.send(Server.invitations.take_back(Seen.of(party.invitation(id)))) fails e
      and e.message.starts_with("They've replied")
  })
}

test "Undo leaves a reply that was logged since, if the start is the same" with scenarios {
  play(() => {
    party = friday_party()
    if each(false, true) { party.call_off() } else { party.replan(it => it.place = "Hilltop") }
    told = undoable_tell(party.ann, "Rosa")
    log_reply(party.bo, party.night, party.rosa, :cannot_come)
    undo(party.ann, told)
    expect party.invitation(party.rosa).reply is :cannot_come
  })
}

test "if two people undo a Told just as another is logged, only what each was shown is changed"
    with scenarios {
  play(() => {
    party = friday_party()
    party.move_to(saturday)
    undoing = Server.telling.undo_told(undoable_tell(party.ann, "Rosa"))
    party.move_to(sunday)
    telling = Server.telling.log_told(change_for(party.olga, "Rosa"))
    statuses = race_statuses([
      party.ann.new_call(undoing),
      party.olga.new_call(undoing),
      party.olga.new_call(telling),
    ])

    rosa = party.invitation(party.rosa)
    expect statuses.count(it => it == 200) == 1
    expect (rosa.heard_start, rosa.said)
      == if statuses[2] == 200 { (sunday, Reply.awaited) } else { (friday, Reply.coming) }
  })
}

test "Undo on the first screen puts a guest back, whatever the network does"
    with scenarios, test_tabs {
  play(() => {
    party = friday_party()
    party.call_off()
    tab = party.ann.open_tab("/")
    tab.set_network(each(:ok, :lost_reply(1), :repeat(5s)))
    tab.click("Told: Rosa")
    wait(45s)
    expect tab.texts(css("#to-tell h3")) == ["Ida"]
    expect logged_line(tab) == "Rosa is logged as told Undo"

    tab.set_network(each(:ok, :lost_request(1), :lost_reply(1), :repeat(5s)))
    tab.click("Undo")
    wait(45s)
    expect logged_line(tab) == "" and tab.count(css("[role=alert]")) == 0
    expect tab.texts(css("#to-tell h3")) == ["Rosa", "Ida"]
    expect change_for(party.ann, "Rosa").value.heard
      == News { starts: friday, place: "Miller's Field", is_on: true }
    rosa = party.invitation(party.rosa)
    expect rosa.reply is :coming and rosa.told is none
  })
}

test "Undo brings back the reply that Told cleared, even after a restart"
    with scenarios, test_tabs {
  play(() => {
    party = friday_party()
    party.move_to(saturday)
    tell(party.ann, "Sam")
    expect party.ann.send(Server.overview.agenda()).unanswered.map(it => it.name) == ["Sam"]
    kill()
    start([])

    tab = party.invited_list(party.ann)
    expect tab.texts(css(".byline"))[1]
      == "Invited by Ann on Mar 1 Told by Ann on Mar 1 at 9:00 AM Undo Write"
    tab.click("Undo Told: Sam")
    expect tab.texts(css(".byline"))[1]
      == "Invited by Ann on Mar 1 Can't come (out of date) Needs telling"
    tab.click("Home")
    expect tab.count(css("#unanswered")) == 0
    expect tab.texts(css("#to-tell h3")) == ["Rosa", "Ida", "Sam"]

    party.move_to(friday)
    expect to_tell(party.olga).is_empty()
    expect party.counts() == "No reply: 1 · Coming: 2 · Can't come: 1"
  })
}

test "the last guest's Told offers Undo, which is only for their greeter or an organizer"
    with scenarios, test_tabs {
  play(() => {
    party = friday_party()
    party.call_off()
    tab = party.bo.open_tab("/")
    tab.click("Told: Tess")
    expect not tab.is_visible("Guests to tell")
      and logged_line(tab) == "Tess is logged as told Undo"

    expect party.invited_list(party.ann).texts(css(".byline"))[0]
      == "Invited by Bo on Mar 1 Told by Bo on Mar 1 at 9:00 AM"
    told = party.bo.send(Server.guests.list(party.night))[0].undoable else panic("Bo may undo it")
    expect undo(party.ann, Seen.of(told)) fails e and e.kind is :forbidden

    party.invited_list(party.olga).click("Undo Told: Tess")
    wait(5s)
    expect tab.texts(css("#to-tell h3")) == ["Tess"] and logged_line(tab) == ""
    expect to_tell(party.olga) == ["Rosa", "Tess", "Ida"]

    // Bo's line doesn't come back for someone else's Told.
    tell(party.olga, "Tess")
    wait(5s)
    expect logged_line(tab) == ""
  })
}

test "Undo goes back one step, and is offered again after the next Told" with scenarios, test_tabs {
  play(() => {
    party = friday_party()
    party.move_to(saturday)
    tell(party.olga, "Rosa")
    party.move_to(sunday)
    tab = party.invited_list(party.ann)
    for target in ["Told: Rosa", "Undo Told: Rosa"] { tab.click(target) }
    rosa = party.invitation(party.rosa)
    expect (rosa.heard_start, rosa.told?.by_name, rosa.said) == (saturday, "Olga", :awaited)
    expect tab.texts(css(".byline"))[3]
      == "Invited by Ann on Mar 1 Told by Olga on Mar 1 at 9:00 AM Needs telling"

    tab.click("Told: Rosa")
    expect tab.is_visible("Undo Told: Rosa") and to_tell(party.ann) == ["Ida", "Sam"]
  })
}

test "an Undo from a screen that's behind is refused" with scenarios, test_tabs {
  is_first_screen = each(true, false)
  play(() => {
    party = friday_party()
    party.move_to(saturday)
    tab = if is_first_screen { party.ann.open_tab("/") } else { party.invited_list(party.ann) }
    tab.click("Told: Rosa")
    if not is_first_screen {
      tab.set_network(:late_request(10s))
      tab.click("Undo Told: Rosa")
    }

    party.move_to(sunday)
    tell(party.olga, "Rosa")
    wait(12s)
    if is_first_screen { tab.click("Undo") }
    expect tab.is_visible("They've been logged as told again since, so that Told can't be undone.")
    rosa = party.invitation(party.rosa)
    expect (rosa.heard_start, rosa.told?.by_name) == (sunday, "Olga")
  })
}

test "after Undo, who needs telling follows the night as it now stands" with scenarios, test_tabs {
  play(() => {
    party = friday_party()
    party.replan(it => it.place = "Hilltop")
    tell(party.ann, "Rosa")
    party.replan(it => it.place = "Miller's Field")
    expect to_tell(party.olga) == ["Rosa"]
    party.invited_list(party.ann).click("Undo Told: Rosa")
    expect to_tell(party.olga).is_empty() and party.invitation(party.rosa).reply is :coming
  })
}

test "a Told that changed nothing offers no Undo" with scenarios, test_tabs {
  play(() => {
    party = friday_party()
    party.call_off()
    office = party.olga.open_tab("/")
    office.click("Told: Tess")
    office.set_network(:late_request(10s))
    office.click("Told: Rosa")
    tell(party.ann, "Rosa")
    wait(45s)
    expect office.texts(css("#to-tell h3")) == ["Ida"] and not office.is_visible("Undo")
    expect party.invitation(party.rosa).told?.by_name == "Ann"
  })
}

test "the first screen's line is for the last Told, and stays until the screen is left"
    with scenarios, test_tabs {
  play(() => {
    party = friday_party()
    party.move_to(saturday)
    tab = party.ann.open_tab("/")
    for target in ["Told: Rosa", "Told: Ida", "Ida: Coming"] { tab.click(target) }
    wait(15m)
    expect logged_line(tab) == "Ida is logged as told Undo"
    tab.click("Undo")
    expect tab.texts(css("#to-tell h3")) == ["Ida", "Sam"] and logged_line(tab) == ""

    tab.click("Told: Ida")
    expect logged_line(tab) == "Ida is logged as told Undo"
    tab.click("Nights")
    expect logged_line(tab) == ""
    tab.back()
    expect tab.texts(css("#to-tell h3")) == ["Sam"] and logged_line(tab) == ""
  })
}

test "an Undo that comes second says so" with scenarios, test_tabs {
  is_first_screen = each(true, false)
  play(() => {
    party = friday_party()
    party.call_off()
    tab = if is_first_screen { party.ann.open_tab("/") } else { party.invited_list(party.ann) }
    tab.click("Told: Rosa")
    office = party.invited_list(party.olga)
    tab.set_network(:late_request(10s))
    tab.click(if is_first_screen { "Undo" } else { "Undo Told: Rosa" })
    office.click("Undo Told: Rosa")
    wait(12s)
    expect tab.is_visible("That Told has already been undone.")
  })
}

test "Told and then Undo leaves every screen as it was, and a reworded message too"
    with scenarios, test_tabs {
  set_time_limit(2m)
  change = each("start", "place", "off", "back on")
  play(() => {
    party = friday_party()
    match change {
      "start" => party.move_to(in_an_hour)
      "place" => party.replan(it => it.place = "Hilltop")
      else => party.call_off()
    }

    if change == "back on" {
      tell(party.olga, "Rosa")
      party.put_back_on()
    }

    // An earlier Told's own Undo is the one thing that doesn't come back.
    before = screens(party).map(it => it.replace(" Undo", ""))
    tab = party.ann.open_tab("/")
    tab.click("Write to Rosa")
    tab.type("Message", "Sorry, Rosa!")
    for target in ["Done", "Told: Rosa", "Undo", "Write to Rosa"] { tab.click(target) }
    expect tab.value("Message") == "Sorry, Rosa!"
    expect screens(party) == before
  })
}

fn screens(party: Party) -> List<Text> {
  tab = party.ann.open_tab("/")
  paths: List<Text> = [
    "/",
    "/nights/{party.night}?tab=invited",
    "/nights/{party.night}?tab=check_in",
    "/newcomers",
    "/newcomers/{party.rosa}",
  ]

  paths.map(path => {
    tab.visit(path)
    tab.texts(css("main")).join("")
  })
}
