import sim
import test_tabs { becomes_true, css, open_tab }
import server/scenarios { anonymous, checkpoint }
import ./account
import ./helpers/accounts {
  greeter, id_of, invited, join_by_form, joined, mailed_code, organizer, send_link, signed_in,
  use_link,
}
import ./helpers/races { race_statuses }
import ./main { play }
import ./reset
import ./targets

test "someone who creates an account waits until an organizer lets them in"
    with scenarios, test_tabs {
  play(() => {
    tab = open_tab("/")
    join_by_form(tab, "ann")
    expect tab.is_visible("Nearly there") and tab.count(css("nav")) == 0
    organizer().open_tab("/team").click("Let in: ann@example.com")
    expect becomes_true(15s, () => tab.count(css("nav")) == 1)
    expect not tab.is_visible("Nearly there") and not tab.is_visible("Team")
  })
}

test "an organizer adds another, demotes them, and disables them" with scenarios, test_tabs {
  play(() => {
    (office, since) = (organizer().open_tab("/"), checkpoint())
    office.click("Team")
    office.type("Their name", "ann")
    office.type("Their email", "ann@example.com")
    office.type("Their role", "organizer")
    office.click("Send them a link")
    anonymous().send(Server.reset.set_password(mailed_code("ann", since), "a-password"))

    ann = signed_in("ann")
    expect ann.send(Server.team.list()).size == 2
    office.click("Make greeter: ann@example.com")
    expect ann.send(Server.team.list()) fails e and e.kind is :forbidden
    office.click("Disable: ann@example.com")
    expect ann.send(Server.targets.list()) fails e and e.kind is :signed_out
  })
}

test "a greeter can't add anyone, give a role or disable an account" with scenarios {
  play(() => {
    ((ann, ann_id), (_, bo_id)) = (invited("ann"), invited("bo"))
    expect ann.send(Server.team.invite("cy", "cy@example.com", :greeter)) fails e
      and e.kind is :forbidden
    for id in [ann_id, bo_id, id_of(organizer(), "admin")] {
      expect ann.send(Server.team.set_role(id, :organizer)) fails e and e.kind is :forbidden
      expect ann.send(Server.team.set_disabled(id, true)) fails e and e.kind is :forbidden
    }
  })
}

test "an organizer can disable another, even the first, but not themselves" with scenarios {
  play(() => {
    ((ann, ann_id), first) = (invited("ann", :organizer), organizer())
    ann.send(Server.team.set_disabled(id_of(ann, "admin"), true))
    expect first.send(Server.team.list()) fails e and e.kind is :signed_out
    expect ann.send(Server.team.set_disabled(ann_id, true)) fails e and e.kind is :forbidden
  })
}

test "two organizers who both let someone in don't make them an organizer"
    with scenarios, test_tabs {
  play(() => {
    _ = joined("mal")
    (boss, slow) = (organizer(), invited("cy", :organizer).0.open_tab("/team"))
    slow.focus("Let in: mal@example.com")
    boss.open_tab("/team").click("Let in: mal@example.com")
    scenarios.wait(2s)
    slow.press("enter")
    expect boss.send(Server.team.list()).first_where(it => it.name == "mal")?.role == Role.greeter
  })
}

test "repeating what another organizer has just done never gives more access"
    with scenarios, test_tabs {
  (role, button) =
    each((Role.waiting, "Let in"), (Role.organizer, "Make greeter"), (Role.greeter, "Disable"))
  play(() => {
    _ = invited("mal", role)
    (boss, slow) = (organizer(), invited("cy", :organizer).0.open_tab("/team"))
    slow.focus("{button}: mal@example.com")
    boss.open_tab("/team").click("{button}: mal@example.com")
    intended = boss.send(Server.team.list())
    scenarios.wait(2s)
    slow.press("enter")
    expect boss.send(Server.team.list()) == intended
  })
}

test "an organizer promotes someone, or enables them, after saying yes" with scenarios, test_tabs {
  play(() => {
    _ = greeter("ann")
    office = organizer().open_tab("/team")
    office.click("Disable: ann@example.com")
    office.click("Make organizer: ann@example.com")
    office.click("Promote them")
    office.click("Enable: ann@example.com")
    office.click("Let them sign in")
    expect signed_in("ann").send(Server.team.list()).size == 2
  })
}

test "disabling or demoting an organizer withdraws the unused links that they sent last"
    with scenarios, test_tabs {
  (is_disabled, role) = (each(true, false), each(Role.organizer, Role.greeter))
  play(() => {
    (olga, (cy, cy_id)) = (organizer(), invited("Cy", :organizer))
    [dees, eves, _] =
      ["Dee", "Eve", "Fay"].map(name => send_link(cy, name, role)) else panic("there are three")
    use_link(dees)
    fays = send_link(olga, "Fay", role)
    scenarios.kill()
    scenarios.start([])

    office = olga.open_tab("/team")
    office.click(
      if is_disabled { "Disable: cy@example.com" } else { "Make greeter: cy@example.com" }
    )
    expect use_link(eves) fails e and e.code == "bad-link"
    expect office.texts(css(".people h3")) == ["Organizer", "Cy", "Dee", "Fay"]

    olga.send(Server.team.set_disabled(cy_id, false))
    olga.send(Server.team.set_role(cy_id, :organizer))
    office.reload()
    expect use_link(eves) fails e and e.code == "bad-link"
    expect office.texts(css(".people h3")) == ["Organizer", "Cy", "Dee", "Fay"]

    use_link(fays)
    for name in ["Dee", "Fay"] {
      expect signed_in(name).send(Server.account.me()).is_organizer == (role is :organizer)
    }
  })
}

test "a link that's sent just as its sender is disabled or demoted doesn't survive" with scenarios {
  is_disabled = each(true, false)
  play(() => {
    (olga, (cy, cy_id)) = (organizer(), invited("Cy", :organizer))
    statuses = race_statuses([
      cy.new_call(Server.team.invite("Eve", "eve@example.com", :organizer)),
      if is_disabled {
        olga.new_call(Server.team.set_disabled(cy_id, true))
      } else {
        olga.new_call(Server.team.set_role(cy_id, :greeter))
      },
    ])
    expect statuses[0] is 200 | 401 | 403 and statuses[1] == 200
    expect olga.send(Server.team.list()).map(it => it.name) == ["Organizer", "Cy"]
  })
}

test "a link that's used just as its sender is disabled either lets them in or is refused"
    with scenarios {
  play(() => {
    (olga, (cy, cy_id)) = (organizer(), invited("Cy", :organizer))
    statuses = race_statuses([
      anonymous().new_call(Server.reset.set_password(send_link(cy, "Eve", :greeter), "a-password")),
      olga.new_call(Server.team.set_disabled(cy_id, true)),
    ])
    eve = olga.send(Server.team.list()).first_where(it => it.name == "Eve")
    expect (statuses, eve?.is_invited) is ([200, 200], some(false)) | ([400, 200], none)
  })
}

test "a withdrawn link can't be had again by asking to reset the password" with scenarios {
  play(() => {
    (cy, cy_id) = invited("Cy", :organizer)
    _ = send_link(cy, "Eve", :organizer)
    organizer().send(Server.team.set_disabled(cy_id, true))
    scenarios.wait(1h)
    since = checkpoint()
    anonymous().send(Server.reset.send_link("eve@example.com"))
    scenarios.wait(1m)
    expect since.outgoing_calls("MAIL eve@example.com").is_empty()
  })
}

type Sender = cy | di
type Invitee = eve | fay | gus

type TeamStep =
  | send(Sender, Invitee, Role)
  | accept(Invitee)
  | withdraw(Invitee)
  | set_role(Sender, Role)
  | set_disabled(Sender, Bool)

// Sending comes most often, so that there are links to lose.
fn likely_team_step() -> TeamStep {
  (sender, invitee, role) = (sim.one_of(Sender.all), sim.one_of(Invitee.all), sim.one_of(Role.all))
  match Sim.below(12) {
    0 => :accept(invitee)
    1 => :withdraw(invitee)
    2 => :set_role(sender, role)
    3 => :set_disabled(sender, true)
    4 | 5 => :set_role(sender, :organizer)
    6 | 7 => :set_disabled(sender, false)
    else => :send(sender, invitee, role)
  }
}

test "a link works just as long as its last sender has stayed an organizer" (_run: u32)
    with scenarios {
  set_time_limit(5m)
  play(() => {
    olga = organizer()
    ids = Sender.all.map(it => invited(it.name, :organizer).1)
    var demoted = Set<Sender>(), disabled = Set<Sender>(), accepted = Set<Invitee>()
    var working = Map<Invitee, (Sender, Text)>(), codes = List<Text>()
    for _ in 0..24 {
      match likely_team_step() {
        :send(sender, invitee, role) => {
          if demoted.has(sender) or disabled.has(sender) or accepted.has(invitee) { continue }
          code = send_link(signed_in(sender.name), invitee.name, role)
          working[invitee] = (sender, code)
          codes.push(code)
        }
        :accept(invitee) => {
          use_link((working.swap_remove(invitee) else continue).1)
          accepted.add(invitee)
        }
        :withdraw(invitee) => {
          _ = working.swap_remove(invitee) else continue
          olga.send(Server.team.withdraw(id_of(olga, invitee.name)))
        }
        :set_role(sender, role) => {
          olga.send(Server.team.set_role(ids[Int(sender)], role))
          if role is :organizer { demoted.swap_remove(sender) } else { demoted.add(sender) }
        }
        :set_disabled(sender, is_disabled) => {
          olga.send(Server.team.set_disabled(ids[Int(sender)], is_disabled))
          if is_disabled { disabled.add(sender) } else { disabled.swap_remove(sender) }
        }
      }

      working.retain((_, link) => not demoted.has(link.0) and not disabled.has(link.0))
      team = olga.send(Server.team.list())
      for invitee in Invitee.all {
        expected = if accepted.has(invitee) {
          some(false)
        } else {
          working.get(invitee).map(_ => true)
        }

        expect team.first_where(it => it.name == invitee.name)?.is_invited == expected
      }
    }

    for code in codes {
      if working.any((_, link) => link.1 == code) {
        use_link(code)
      } else {
        expect use_link(code) fails e and e.code == "bad-link"
      }
    }
  })
}
