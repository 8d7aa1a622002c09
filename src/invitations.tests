import server/scenarios { kill, start, wait }
import ./guests
import ./helpers/accounts { greeter, invited, organizer }
import ./helpers/actions {
  call_night_off, came, change_details, invitations_to, log_invitation, log_reply, post_night,
  record_newcomer, report_seen, take_back_invitation,
}
import ./helpers/races { race_statuses }
import ./helpers/times { evening, in_an_hour }
import ./main { play }
import ./model_club { Actor }
import ./newcomers
import ./team

test "a second greeter is told who has invited them, even after a restart" with scenarios {
  play(() => {
    (boss, ann, bo) = (organizer(), greeter("Ann"), greeter("Bo"))
    (friday, sunday) =
      (post_night(boss, evening(5), ["saturn"]), post_night(boss, evening(7), ["saturn"]))
    ida = record_newcomer(ann, "Ida", ["saturn"])
    log_invitation(ann, friday, ida)
    kill()
    start([])
    expect log_invitation(bo, friday, ida) fails e
      and e.message == "Ann has already invited them to this night."
    expect log_invitation(ann, friday, ida) fails e and e.message.starts_with("You have already")
    expect bo.send(Server.guests.to_invite(friday)).is_empty()
    expect bo.send(Server.guests.to_invite(sunday)).size == 1
    log_invitation(bo, sunday, ida)
  })
}

test "four greeters race to invite one person, and exactly one succeeds" with scenarios {
  play(() => {
    names: List<Text> = ["Ann", "Bo", "Cy", "Di"]
    greeters = names.map(name => greeter(name))
    night = post_night(organizer(), evening(5), ["saturn"])
    inviting = Server.invitations.invite(night, record_newcomer(greeters[0], "Ida", ["saturn"]))
    statuses = race_statuses(greeters.map(it => it.new_call(inviting)))
    expect statuses.count(status => status == 200) == 1
    winner = statuses.find(200) else panic("one succeeded")
    expect invitations_to(greeters[0], night).map(it => it.by_name) == [names[winner]]
  })
}

test "if a reply is logged just as its invitation is taken back, only one of those is saved"
    with scenarios {
  play(() => {
    (ann, bo) = (greeter("Ann"), greeter("Bo"))
    night = post_night(organizer(), evening(5), ["saturn"])
    ida = record_newcomer(ann, "Ida", ["saturn"])
    log_invitation(ann, night, ida)
    statuses = race_statuses([
      ann.new_call(Server.invitations.take_back(Seen.of(invitations_to(ann, night)[0]))),
      bo.new_call(Server.invitations.set_reply(night, ida, :coming, Seen.of(evening(5)))),
    ])
    replies = invitations_to(ann, night).map(it => it.reply)
    expect (statuses, replies) == ([200, 404], []) or (statuses, replies) == ([403, 200], [:coming])
  })
}

test "an invitation is saved once, even if the server crashes or its disk fails" with scenarios {
  play(() => {
    (ann, night) = (greeter("Ann"), post_night(organizer(), evening(5), ["saturn"]))
    inviting = Server.invitations.invite(night, record_newcomer(ann, "Ida", ["saturn"]))
    same_call = ann.with_header("idempotency-key", "first-invitation")
    _ = simulate(() => same_call.post_call(inviting))
    same_call.send(inviting)
    expect invitations_to(ann, night).map(it => it.by_name) == ["Ann"]
  })
}

test "nobody is invited to a night that's over or called off, or against their wishes"
    with scenarios {
  play(() => {
    boss = organizer()
    (ida, kai) = (record_newcomer(boss, "Ida", ["mars"]), record_newcomer(boss, "Kai", ["mars"]))
    nights = [evening(5), evening(1) + 1h, evening(1)].map(it => post_night(boss, it, ["mars"]))
    [off, reported, tonight] = nights else panic("there are three")
    call_night_off(boss, off)
    expect log_invitation(boss, off, ida) fails e and e.message == "That night was called off."

    change_details(boss, kai, it => it.may_contact = false)
    expect log_invitation(boss, tonight, kai) fails e and e.message.contains("not to be contacted")
    change_details(boss, kai, it => it.may_contact = true)

    wait(16h + 55m)
    log_invitation(boss, tonight, ida)
    report_seen(boss, reported, [])
    expect log_invitation(boss, reported, ida) fails e and e.message == "That night is over."
    wait(6m)
    expect log_invitation(boss, tonight, kai) fails e and e.message == "That night is over."
  })
}

test "its greeter or an organizer can take back an invitation that has no reply" with scenarios {
  play(() => {
    (boss, ann, bo) = (organizer(), greeter("Ann"), greeter("Bo"))
    (night, ida) = (post_night(boss, evening(5), ["mars"]), record_newcomer(ann, "Ida", ["mars"]))
    log_invitation(ann, night, ida)
    taking_back_anns = Server.invitations.take_back(Seen.of(invitations_to(ann, night)[0]))
    expect not bo.send(Server.guests.list(night))[0].may_take_back
    expect bo.send(taking_back_anns) fails e and e.message.starts_with("Only the greeter who made")

    // Pressing "No reply" isn't a reply.
    log_reply(bo, night, ida, :awaited)
    ann.send(taking_back_anns)
    expect log_reply(bo, night, ida, :coming) fails e and e.kind is :not_found

    // The organizer's screen still shows Ann's first, so it can't take back her second.
    log_invitation(ann, night, ida)
    expect boss.send(taking_back_anns) fails e and e.code == "changed_elsewhere"
    boss.send(Server.invitations.take_back(Seen.of(invitations_to(boss, night)[0])))
    expect invitations_to(boss, night).is_empty()

    log_invitation(ann, night, ida)
    too_late = Server.invitations.take_back(Seen.of(invitations_to(ann, night)[0]))
    log_reply(bo, night, ida, :coming)
    expect not ann.send(Server.guests.list(night))[0].may_take_back
    expect ann.send(too_late) fails e and e.message.starts_with("They've replied")
  })
}

test "clearing a reply doesn't let a second greeter invite them" with scenarios {
  play(() => {
    (boss, ann, bo) = (organizer(), greeter("Ann"), greeter("Bo"))
    (night, ida) = (post_night(boss, evening(5), ["mars"]), record_newcomer(ann, "Ida", ["mars"]))
    log_invitation(ann, night, ida)
    log_reply(bo, night, ida, :cannot_come)
    log_reply(bo, night, ida, :awaited)
    kill()
    start([])

    taking_back = Server.invitations.take_back(Seen.of(invitations_to(ann, night)[0]))
    for client in [ann, boss] {
      expect client.send(taking_back) fails e and e.kind is :forbidden
      expect not client.send(Server.guests.list(night))[0].may_take_back
    }

    expect log_invitation(bo, night, ida) fails e and e.message.starts_with("Ann has already")
    expect invitations_to(bo, night).map(it => it.reply) == [:awaited]
  })
}

test "once an invitation is taken back, only its greeter can invite them to that night"
    with scenarios {
  play(() => {
    (olga, ann, bo) = (organizer(), greeter("Ann"), greeter("Bo"))
    (friday, saturday) =
      (post_night(olga, evening(5), ["saturn"]), post_night(olga, evening(6), ["saturn"]))
    ida = record_newcomer(ann, "Ida", ["saturn"])
    log_invitation(ann, friday, ida)
    take_back_invitation(olga, friday)
    expect bo.send(Server.guests.to_invite(friday)).map(it => it.name) == ["Ida"]
    expect invitations_to(bo, friday).is_empty()

    if each(false, true) {
      kill()
      start([])
    }

    for other in [bo, olga] {
      expect log_invitation(other, friday, ida) fails e
        and e.message == "Only Ann can invite them to this night."
    }

    log_invitation(bo, saturday, ida)
    log_invitation(ann, friday, ida)
    expect invitations_to(bo, friday).map(it => it.by_name) == ["Ann"]
  })
}

test "a disabled greeter is still the only inviter, which stops no check-in or removal"
    with scenarios {
  play(() => {
    (olga, (ann, ann_id), bo) = (organizer(), invited("Ann"), greeter("Bo"))
    night = post_night(olga, in_an_hour, ["saturn"])
    ida = record_newcomer(ann, "Ida", ["saturn"])
    log_invitation(ann, night, ida)
    take_back_invitation(ann, night)
    olga.send(Server.team.set_disabled(ann_id, true))
    expect log_invitation(bo, night, ida) fails e and e.message.starts_with("Only Ann can")

    came(bo, night, ida)
    expect bo.send(Server.guests.list(night)).map(it => it.did_come) == [true]
    olga.send(Server.newcomers.remove(ida, Seen.of(Text("Ida"))))
    expect bo.send(Server.newcomers.list()).is_empty()
  })
}

test "a second greeter is refused, even just as the first invitation is taken back" with scenarios {
  play(() => {
    (ann, bo) = (greeter("Ann"), greeter("Bo"))
    night = post_night(organizer(), evening(5), ["saturn"])
    ida = record_newcomer(ann, "Ida", ["saturn"])
    log_invitation(ann, night, ida)
    statuses = race_statuses([
      ann.new_call(Server.invitations.take_back(Seen.of(invitations_to(ann, night)[0]))),
      bo.new_call(Server.invitations.invite(night, ida)),
    ])
    expect statuses == [200, 400] and invitations_to(ann, night).is_empty()
  })
}

// The model's steps seldom take an invitation back, so these are all about one person and night.
test "only the first to invite someone is ever accepted, whoever invites and takes back" (
  steps: [(Actor, Bool); 12],
) with scenarios {
  play(() => {
    clients = [organizer(), greeter("Ann"), greeter("Bo")]
    night = post_night(clients[0], evening(5), ["saturn"])
    ida = record_newcomer(clients[0], "Ida", ["saturn"])
    first = steps[0].0
    for (actor, is_taken_back_by_organizer) in steps {
      if actor != first {
        expect log_invitation(clients[Int(actor)], night, ida) fails e and e.kind is :invalid
        continue
      }

      log_invitation(clients[Int(actor)], night, ida)
      take_back_invitation(clients[if is_taken_back_by_organizer { 0 } else { Int(actor) }], night)
    }
  })
}
