// Undoing a Told. The numbered cases are its ticket's.
import calls { Seen }
import tasks
import server/scenarios { TestClient }
import ./invitations { log_invitation, log_reply }
import ./main { play }
import ./rows { Reply }
import ./telling { Telling, change_for, friday, friday_party, saturday, sunday, tell, to_tell }

// Tells a guest, and returns what the teller's Undo would send.
fn undoable_tell(client: TestClient, name: Str) -> Seen<Telling> {
  told = client.send(Server.telling.log_told(change_for(client, name)))
  Seen.of(told else panic("{name} needed telling"))
}

fn undo(client: TestClient, shown: Seen<Telling>) { client.send(Server.telling.undo_told(shown)) }

test "Undo is refused, saying why, once its Told has been undone or followed by another"
    with scenarios {
  play(() => {
    party = friday_party()
    party.move_to(saturday)
    first = undoable_tell(party.ann, "Rosa")
    undo(party.olga, first)
    expect undo(party.ann, first) fails e and e.message == "That Told has already been undone."

    // The same person tells her the same thing.
    second = undoable_tell(party.ann, "Rosa")
    expect undo(party.ann, first) fails e
      and e.message.starts_with("They've been logged as told again")

    party.move_to(sunday)
    undo(party.ann, undoable_tell(party.olga, "Rosa"))
    expect undo(party.ann, second) fails e
      and e.message.starts_with("They've been logged as told again")
    expect party.invitation(party.rosa).heard_start == saturday
  })
}

test "an Undo doesn't reach an invitation that was made after its own was taken back"
    with scenarios {
  play(() => {
    party = friday_party()
    party.move_to(saturday)
    told = undoable_tell(party.ann, "Ida")
    party.ann.send(Server.invitations.take_back(Seen.of(party.invitation(party.ida))))
    if each(false, true) { log_invitation(party.ann, party.night, party.ida) }
    expect undo(party.ann, told) fails e and e.message == "That invitation has been taken back."
    expect to_tell(party.ann) == ["Rosa", "Sam"]
  })
}

test "a reply for Saturday isn't counted for Friday once its Told and the move are undone"
    with scenarios {
  play(() => {
    party = friday_party()
    (name, id, for_friday, is_off) = each(
      ("Sam", party.sam, Reply.cannot_come, false),
      ("Ida", party.ida, Reply.awaited, false),
      ("Ida", party.ida, Reply.awaited, true),
    )

    party.move_to(saturday)
    if is_off { party.call_off() }
    told = undoable_tell(party.ann, name)
    log_reply(party.bo, party.night, id, :coming)
    undo(party.ann, told)
    party.move_to(friday)
    party.put_back_on()
    expect party.invitation(id).reply == for_friday

    // They did reply, so the invitation was sent.
    expect party.ann.send(Server.invitations.take_back(Seen.of(party.invitation(id)))) fails e
      and e.message.starts_with("They've replied")
  })
}

test "Undo leaves a reply that was logged since, if the start is the same" with scenarios {
  play(() => {
    party = friday_party()
    if each(false, true) { party.call_off() } else { party.replan(it => it.place = "Hilltop") }
    told = undoable_tell(party.ann, "Rosa")
    log_reply(party.bo, party.night, party.rosa, :cannot_come)
    undo(party.ann, told)
    expect party.invitation(party.rosa).reply is :cannot_come
  })
}

test "if two people undo a Told just as another is logged, only what each was shown is changed"
    with scenarios {
  play(() => {
    party = friday_party()
    party.move_to(saturday)
    undoing = Server.telling.undo_told(undoable_tell(party.ann, "Rosa"))
    party.move_to(sunday)
    telling = Server.telling.log_told(change_for(party.olga, "Rosa"))
    statuses = simulate(only: [], () => tasks.map_index(3, i => match i {
      0 => party.ann.post_call(undoing).status()
      1 => party.olga.post_call(undoing).status()
      else => party.olga.post_call(telling).status()
    }))

    rosa = party.invitation(party.rosa)
    expect statuses.count(it => it == 200) == 1
    expect (rosa.heard_start, rosa.said)
      == if statuses[2] == 200 { (sunday, Reply.awaited) } else { (friday, Reply.coming) }
  })
}
