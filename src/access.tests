import email { Email }
import server/access_test { Customer }
import server/scenarios { anonymous }
import server/two_worlds
import ./helpers/accounts { greeter, invited, joined, organizer }
import ./helpers/actions {
  change_plan, hold_night, log_invitation, log_standing, post_night, record_newcomer,
  take_back_invitation, tell,
}
import ./helpers/times { days_ago, evening }
import ./invitations
import ./main { play }
import ./newcomers { Details }
import ./nights
import ./rows { Name }
import ./team

// This finds each export by itself. The club's greeters all work on the same data, so they're the
// test's staff, and its customers are people who have an account and haven't been let in.
test "each route refuses those who may not use it" with scenarios {
  set_time_limit(5m)
  access_test.run(play, set_up_users, [
    :shared("/_calls/account/join"),
    :shared("/_calls/reset/*"),
    :shared_input("/_calls/account/change_password", "new_password"),  // It may be any text.
  ])
}

test "only an organizer can tell what a greeter's email address is" with scenarios {
  set_time_limit(5m)
  two_worlds.run(play, worlds => {
    (boss, bo) = (organizer(), greeter("bo"))
    _ = worlds.secretly_either(
      owner: boss,
      outsiders: [bo, anonymous()],
      () => boss.post_call(Server.team.invite("Ann", "ann@example.com", :greeter)),
      () => boss.post_call(Server.team.invite("Ann", "amy@example.com", :greeter)),
    )

    // Recording a newcomer under a guess at the address doesn't tell Bo whether it's in use.
    night = post_night(boss, evening(5), ["saturn"])
    guess = Details { name: "Ann", email: Email.read("ann@example.com"), wishes: ["saturn"] }
    inviting = Server.invitations.invite(night, bo.send(Server.newcomers.record(guess)))
    bo.send(inviting)
    expect anonymous().send(Server.newcomers.record(guess)) fails e and e.kind is :signed_out
    expect anonymous().send(inviting) fails e and e.kind is :signed_out
  })
}

test "someone who hasn't been let in can't tell that a newcomer was recorded" with scenarios {
  set_time_limit(5m)
  two_worlds.run(play, worlds => {
    (ann, stranger) = (greeter("ann"), joined("mal"))
    recording = Server.newcomers.record(Details { name: "Ida", wishes: ["saturn"] })
    _ = worlds.secretly(
      owner: ann,
      outsiders: [stranger, anonymous()],
      () => ann.post_call(recording),
    )

    // A greeter would be told that the name is taken.
    expect stranger.send(recording) fails e and e.code == "waiting"
    expect anonymous().send(recording) fails e and e.kind is :signed_out
  })
}

test "someone who hasn't been let in can't tell that a newcomer was invited" with scenarios {
  set_time_limit(5m)
  two_worlds.run(play, worlds => {
    (ann, stranger) = (greeter("ann"), joined("mal"))
    night = post_night(organizer(), evening(5), ["saturn"])
    inviting = Server.invitations.invite(night, record_newcomer(ann, "Ida", ["saturn"]))
    _ = worlds.secretly(
      owner: ann,
      outsiders: [stranger, anonymous()],
      () => ann.post_call(inviting),
    )

    // A greeter would be told who has invited her.
    expect stranger.send(inviting) fails e and e.code == "waiting"
    expect anonymous().send(inviting) fails e and e.kind is :signed_out
  })
}

// These list what's allowed after `except`, so that a route that's added later is refused too.
const only_for_the_club = """
  /_calls/* except /_calls/session /_calls/sign_out /_calls/reset/* /_calls/account/join
  /_calls/account/sign_in /_calls/account/change_password /_calls/account/rename
  """

const only_for_organizers = """
  {only_for_the_club}
  /_calls/account/me /_calls/attendance/set
  /_calls/guests/list /_calls/guests/reserved /_calls/guests/to_invite
  /_calls/history/of_newcomer /_calls/invitations/invite /_calls/invitations/set_reply
  /_calls/invitations/take_back /_calls/membership/log /_calls/newcomers/change
  /_calls/newcomers/details /_calls/newcomers/list /_calls/newcomers/one /_calls/newcomers/record
  /_calls/nights/list /_calls/nights/one /_calls/overview/agenda /_calls/overview/progress
  /_calls/targets/add /_calls/targets/demand /_calls/targets/list
  /_calls/telling/at_night /_calls/telling/list /_calls/telling/log_told
  /_calls/telling/undo_told /_calls/telling/undone
  """

// This is called for each of two names, on one server.
fn set_up_users(name: Str) -> Customer {
  (waiting, signed_out, boss) = (joined(name), joined("old-{name}"), organizer())
  expect signed_out.post("/_calls/sign_out", "").status() == 204
  (helper, (leaver, leaver_id)) = (greeter("greeter-{name}"), invited("left-{name}"))
  delay = 1h * boss.send(Server.nights.list()).size  // No night may be posted twice.
  next = post_night(boss, evening(5) + delay, ["saturn"])
  past =
    hold_night(boss, days_ago(1) + delay, ["saturn", "mars"], seen: ["saturn", "mars"], guests: [])
  details = Details {
    name: Name.of("Newcomer {name}") else panic("that's a name"),
    wishes: ["saturn"],
  }

  newcomer = leaver.send(Server.newcomers.record(details, past))
  log_standing(boss, newcomer, :asked)
  log_invitation(boss, next, newcomer)
  take_back_invitation(boss, next)

  // This leaves a Told to undo.
  log_invitation(boss, next, newcomer)
  change_plan(boss, next, it => it.place = "Pier")
  tell(boss, details.name)
  Customer {
    people: [waiting],
    staff: [copy boss, copy helper],
    staff_only: [only_for_the_club],
    refused: [(signed_out, "/_calls/account/me"), (helper, only_for_organizers)],
    leavers: [(leaver, boss.new_call(Server.team.set_disabled(leaver_id, true)))],
  }
}
