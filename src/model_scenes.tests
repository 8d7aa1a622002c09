// Takes random steps on the real server and on the model, and compares them after each one.
import calls { Seen }
import sim
import server/scenarios { TestClient, kill, start, wait }
import ../share/situation { News }
import ./attendance
import ./guests
import ./helpers/accounts { greeter, organizer }
import ./helpers/actions {
  call_night_off, change_details, change_plan, log_reply, log_standing, plan_for, post_night,
  report_seen,
}
import ./helpers/times { scene_start }
import ./invitations { Invited }
import ./main { play }
import ./model_club { Actor, Heard, Model, ModelNight, Sky, Slot, Start, Step, Who }
import ./newcomers { Details }
import ./nights
import ./outcomes
import ./overview
import ./rows { Name, Reply, Standing }
import ./targets
import ./telling { UnheardChange, UndoableTold }

// `ids` keeps the id of someone who has been removed, as a screen that's behind would.
data RealClub {
  clients: List<TestClient>,
  night_ids: List<Text>,
  ids: Map<Who, Text> = Map(),
  tolds: Map<(Slot, Who), List<UndoableTold>> = Map(),  // The latest is first.
}

fn moment(minutes: Int) -> Moment { scene_start + 1m * minutes }

fn RealClub.id(self, who: Who) -> Text { @ids.get(who) else "nobody" }
fn RealClub.night(self, slot: Slot) -> Text { @night_ids[Int(slot)] }

fn RealClub.take_step(edit self, actor: Actor, step: Step) {
  client = copy @clients[Int(actor)]
  match step {
    :record(who, wishes, may_contact) => {
      name = Name.of(Text(who.name)) else panic("that's a name")
      @ids[who] = client.send(Server.newcomers.record(Details { name, wishes, may_contact }))
    }
    :change(who, wishes, may_contact) => {
      change_details(client, @id(who), it => (it.wishes, it.may_contact) = (wishes, may_contact))
    }
    :remove(who) => client.send(Server.newcomers.remove(@id(who), Seen.of(Text(who.name))))
    :replan(slot, start, planned) => {
      starts = moment(start.minutes)
      change_plan(client, @night(slot), it => (it.starts, it.planned) = (starts, planned.ids))
    }
    :report(slot, seen) => report_seen(client, @night(slot), seen?.ids else [])
    :withdraw_report(slot) => {
      shown = client.send(Server.nights.one(@night(slot))).report
      client.send(Server.outcomes.withdraw_report(@night(slot), Seen.of(shown)))
    }
    :call_off(slot) => call_night_off(client, @night(slot))
    :put_back_on(slot) => client.send(Server.outcomes.put_back_on(@night(slot)))
    :check_in(slot, who) => client.send(Server.attendance.set(@night(slot), @id(who), true))
    :check_out(slot, who) => client.send(Server.attendance.set(@night(slot), @id(who), false))
    :invite(slot, who) => client.send(Server.invitations.invite(@night(slot), @id(who)))
    :set_reply(slot, who, reply) => log_reply(client, @night(slot), @id(who), reply)
    :take_back(slot, who) => {
      (night_id, newcomer_id) = (@night(slot), @id(who))
      shown = client.send(Server.guests.list(night_id))
          .first_where(it => it.person.id == newcomer_id)?.invited
        else Invited {
          night_id,
          newcomer_id,
          by_name: "",
          at: moment(0),
          reply: :awaited,
          said: :awaited,
          heard_start: moment(0),
          told: none,
        }

      client.send(Server.invitations.take_back(Seen.of(shown)))
    }
    :log(who, standing) => log_standing(client, @id(who), standing)
    :relocate(slot, place) => change_plan(client, @night(slot), it => it.place = place)
    :tell(slot, who, is_shown_current) => {
      card = client.send(Server.nights.one(@night(slot)))
      place = if is_shown_current { card.plan.place } else { "Nowhere" }
      current = News { starts: card.plan.starts, place, is_on: card.phase is not :called_off }
      heard = client.send(Server.telling.at_night(card.id)).notices
          .first_where(it => it.change.newcomer_id == @id(who))?.change.heard
        else current
      shown = UnheardChange { night_id: card.id, newcomer_id: @id(who), heard, current }
      if client.send(Server.telling.log_told(Seen.of(shown))) is some(told) {
        @tolds.get_or_insert((slot, who), []).insert(0, told)
      }
    }
    :undo(slot, who, is_latest) => {
      shown = @tolds.get((slot, who))?.get(if is_latest { 0 } else { 1 })
        else UndoableTold { night_id: @night(slot), newcomer_id: @id(who), id: "never" }
      client.send(Server.telling.undo_told(Seen.of(shown)))
    }
  }
}

fn RealClub.expect_people(self, model: Model) {
  listed = @clients[1].send(Server.newcomers.list())
  expect listed.map(it => it.name) == model.people.map(it => Text(it.who.name))
  for i, person in model.people {
    expect listed[i].wishes.map(it => (it.target.id, it.met_at))
      == person.wishes.map(id => (id, model.met_at(person.who, id).map(moment)))
    expect (listed[i].may_contact, listed[i].stage) == (person.may_contact, model.stage(person))
    expect listed[i].cloudy_nights == model.cloudy_nights(person)
  }

  progress = @clients[1].send(Server.overview.progress())
  expect progress.ready.map(it => it.id) == model.ready().map(it => @id(it.who))
  expect progress.asked.map(it => it.id)
    == model.people.filter(it => model.stage(it) is :asked).map(it => @id(it.who))
  expect progress.wishes_met == model.people.sum(it => model.met_times(it).size)
  expect progress.members == model.people.count(it => it.standing is :joined)
  for demand in @clients[1].send(Server.targets.demand()) {
    expect demand.waiting == model.waiting_for([demand.target.id]).size
  }
}

fn RealClub.expect_night(self, model: Model, slot: Slot) {
  (client, id, night) = (copy @clients[1], @night(slot), model.nights[Int(slot)])
  card = client.send(Server.nights.one(id))
  expect card.plan == plan_for(moment(night.starts), night.planned, night.place)
  expect night.outcome == match card.phase {
    :reported => :reported(card.report.seen)
    :called_off => :called_off
    else => :pending
  }

  expect client.send(Server.guests.to_invite(id)).map(it => it.id)
    == model.to_invite(night).map(it => @id(it.who))
  reserved = client.send(Server.guests.reserved(id))
  for person in model.to_invite(night) {
    expect reserved.first_where(it => it.newcomer_id == @id(person.who))?.inviter_name
      == match night.ever_invited_by.get(person.who) {
        some(first) if first is not :ann => some(name_of(first))
        else => none
      }
  }

  expect client.send(Server.guests.list(id)).map(
    it => (it.person.id, it.did_come, it.invited.map(row => (row.by_name, row.said, row.reply)))
  )
    == model.people
      .filter(it => night.came.has(it.who) or night.invited.has(it.who))
      .map(
        it => (
          @id(it.who),
          night.came.has(it.who),
          night.invited.get(it.who).map(
            ((by, reply)) => (
              name_of(by),
              reply,
              if night.is_out_of_date(it.who) { Reply.awaited } else { reply },
            )
          ),
        )
      )
}

fn news(heard: Heard) -> News {
  News { starts: moment(heard.starts), place: heard.place, is_on: not heard.is_off }
}

fn RealClub.expect_telling(self, model: Model) {
  for actor in Actor.all {
    expect @clients[Int(actor)].send(Server.telling.list()).map(it => it.change)
      == model.to_tell(actor).map(((slot, who)) => UnheardChange {
        night_id: @night(slot),
        newcomer_id: @id(who),
        heard: news(model.nights[Int(slot)].heard[who]),
        current: news(model.nights[Int(slot)].as_it_stands()),
      })
  }

  var unanswered = List<(Text, Text)>()
  for slot in Slot.all {
    (id, night) = (@night(slot), model.nights[Int(slot)])
    shown = @clients[1].send(Server.telling.at_night(id))
    expect shown.notices.map(it => (it.change.newcomer_id, it.is_out_of_date, it.may_tell))
      == model.people
        .filter(it => night.needs_telling(model.now, it))
        .map(it => (@id(it.who), night.is_out_of_date(it.who), night.invited[it.who].0 is :ann))
    for guest in @clients[1].send(Server.guests.list(id)) {
      invited = guest.invited else continue
      who = Who.all.first_where(it => @id(it) == invited.newcomer_id) else panic("they're listed")
      expect invited.told?.by_name == night.told_by.get(who).map(it => name_of(it))
      expect invited.heard_start == moment(night.heard[who].starts)
      may_undo = night.way_back.has(who) and night.invited[who].0 is :ann
      expect guest.undoable == if may_undo { some(@tolds[(slot, who)][0]) } else { none }
    }

    off = ModelNight { ..night, outcome: :called_off }
    expect shown.if_called_off == model.people.count(it => off.needs_telling(model.now, it))

    if night.outcome is not :pending or model.now >= night.starts + 360 { continue }
    for person in model.people.filter(it => it.may_contact and not night.came.has(it.who)) {
      if night.invited.get(person.who) is some((:ann, :awaited))
          and not night.needs_telling(model.now, person) {
        unanswered.push((id, @id(person.who)))
      }
    }
  }

  chased = @clients[1].send(Server.overview.agenda()).unanswered
  expect chased.map(it => (it.invited.night_id, it.invited.newcomer_id)).sorted()
    == unanswered.sorted()
}

fn name_of(actor: Actor) -> Text {
  if actor is :boss { "Organizer" } else { actor.name }
}

// Generated steps would mostly be refused, or undo each other before any wish was met. So this
// favors the ones that a club takes most.
fn likely_step() -> Step {
  (who, slot, sky) = (sim.one_of(Who.all), sim.one_of(Slot.all), sim.one_of(Sky.all))
  match Sim.below(24) {
    0 | 1 => :record(who, sky.ids, Sim.below(4) > 0)
    2 | 3 => :change(who, sky.ids, Sim.below(4) > 0)
    4 => :remove(who)
    5 | 6 => :replan(slot, sim.one_of(Start.all), sky)
    7 | 8 | 9 => :report(slot, if Sim.below(4) > 0 { sky } else { none })
    10 => :withdraw_report(slot)
    11 => :call_off(slot)
    12 => :put_back_on(slot)
    13 | 14 | 15 => :check_in(slot, who)
    16 => :check_out(slot, who)
    17 | 18 => :invite(slot, who)
    19 => :set_reply(slot, who, sim.one_of(Reply.all))
    20 => :take_back(slot, who)
    else => :log(who, sim.one_of(Standing.all))
  }
}

const never_seen: List<Text> = ["venus", "neptune", "orion", "ring", "comet", "meteor"]

// Those steps seldom have a greeter edit someone whose wish is met, so these do little else.
fn step_about_wishes() -> Step {
  (who, slot, sky) =
    (sim.one_of([Who.ida, :kai]), sim.one_of([Slot.first, :second]), sim.one_of(Sky.all))
  match Sim.below(10) {
    0 | 1 | 2 => :report(slot, sky)
    3 | 4 => :check_in(slot, who)
    5 => :check_out(slot, who)
    6 => :change(who, sky.ids, true)
    7 => :change(who, never_seen[..Sim.below(7)], true)
    else => :change(who, sky.ids + never_seen[..3 + Sim.below(3)], true)
  }
}

// Nor do they often change a night that has guests, and then tell them.
fn step_about_telling() -> Step {
  (who, slot) = (sim.one_of(Who.all), sim.one_of([Slot.second, :third, :third]))
  match Sim.below(24) {
    0..=4 => :invite(slot, who)
    5..=8 => :set_reply(slot, who, sim.one_of(Reply.all))
    9..=13 => :tell(slot, who, Sim.below(6) > 0)
    14..=16 => :replan(slot, sim.one_of([Start.just_now, :soon, :tonight, :next_week]), :saturn)
    17 => :relocate(slot, if Sim.below(2) == 0 { "Hilltop" } else { "Pier" })
    18 => :call_off(slot)
    19 | 20 => :put_back_on(slot)
    21 => :change(who, ["saturn"], Sim.below(2) == 0)
    else => likely_step()
  }
}

// Nor do they often move a night some hours after a check-in, or onto another night.
fn step_about_moving() -> Step {
  (who, slot) = (sim.one_of(Who.all), sim.one_of(Slot.all))
  match Sim.below(12) {
    0..=2 => :check_in(slot, who)
    3 => :check_out(slot, who)
    4..=9 => :replan(slot, sim.one_of(Start.all), :saturn)
    10 => :relocate(slot, if Sim.below(2) == 0 { "Hilltop" } else { "Pier" })
    else => likely_step()
  }
}

// An Undo has to follow a Told of the same guest, so these keep to one.
fn step_about_undoing() -> Step {
  match Sim.below(20) {
    0 | 1 => :invite(:third, :ida)
    2..=4 => :set_reply(:third, :ida, sim.one_of(Reply.all))
    5..=8 => :tell(:third, :ida, true)
    9..=12 => :undo(:third, :ida, Sim.below(5) > 0)
    13 | 14 => :replan(:third, sim.one_of([Start.tonight, :next_week]), :saturn)
    15 => :relocate(:third, if Sim.below(2) == 0 { "Hilltop" } else { "Pier" })
    16 => :call_off(:third)
    17 => :put_back_on(:third)
    18 => :take_back(:third, :ida)
    else => step_about_telling()
  }
}

fn compare_with_model(wishes: [Sky], actors: [Actor], next_step: fn() -> Step) {
  play(() => {
    clients = [organizer(), greeter("ann"), greeter("bo")]
    nights = [Start.last_week, :just_now, :tonight].map(it => ModelNight {
      starts: it.minutes,
      planned: Sky.everything.ids,
    })

    var real = RealClub {
      clients,
      night_ids: nights.map(it => post_night(clients[0], moment(it.starts), it.planned)),
    }

    var model = Model { nights }
    for turn in 0..80 {
      step: Step = if turn < 3 {
        :record(Who.all[turn], wishes[turn].ids, true)
      } else {
        next_step()
      }

      actor = sim.one_of(actors)
      var is_accepted = true
      real.take_step(actor, step) catch refusal {
        // A 500 would mean that a mutation left it to State.rules to refuse.
        expect refusal.kind is :invalid | :forbidden | :not_found
        is_accepted = false
      }

      expect (actor, step, is_accepted) == (actor, step, model.take_step(actor, step))
      real.expect_people(model)
      real.expect_telling(model)
      for slot in Slot.all { real.expect_night(model, slot) }

      if turn % 5 == 4 {
        wait(1h)
        model.now += 60
      }

      if turn == 60 {
        kill()
        start([])
      }
    }
  })
}

test "the server accepts, refuses and shows what a plain model does" (wishes: [Sky; 3])
    with scenarios {
  set_time_limit(5m)
  compare_with_model(wishes, [:boss, :boss, :boss, :ann, :bo], () => likely_step())
}

test "wishes are edited, met and corrected as in the model" (wishes: [Sky; 3]) with scenarios {
  set_time_limit(5m)
  compare_with_model(wishes, [:boss, :ann], () => step_about_wishes())
}

test "guests need telling, are told and reply as in the model" (wishes: [Sky; 3]) with scenarios {
  set_time_limit(5m)
  compare_with_model(wishes, [:boss, :boss, :ann, :ann, :bo], () => step_about_telling())
}

test "a Told is undone as in the model" (wishes: [Sky; 3]) with scenarios {
  set_time_limit(5m)
  compare_with_model(wishes, [:boss, :boss, :boss, :ann, :ann, :bo], () => step_about_undoing())
}

test "nights are moved as in the model" (wishes: [Sky; 3]) with scenarios {
  set_time_limit(5m)
  compare_with_model(wishes, [:boss], () => step_about_moving())
}
