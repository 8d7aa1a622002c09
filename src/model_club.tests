// A plain model of the club, written from NOTES.md and README.md. It calls none of the server's
// code, so that a mistake there isn't made here too. model_scenes.tests compares the two.
import ../share/situation { Place }
import ./people { Stage }
import ./rows { Outcome, Reply, Standing }

pub type Actor = boss | ann | bo
pub type Who = ida | kai | lev
pub type Slot = first | second | third

pub table Sky | ids: List<Text> {
  saturn      | ["saturn"]
  mars        | ["mars"]
  planets     | ["saturn", "mars"]
  with_moon   | ["moon", "saturn"]
  everything  | ["mars", "moon", "saturn"]
}

// Times are in minutes since the scene began. Nights start on the half hour, and nothing else
// happens then, so the moments that a call takes make no difference.
pub table Start | minutes: Int {
  years_ago     | -60 * 24 * 800 + 30
  last_week     | -60 * 24 * 7 + 30
  just_now      | -30
  soon          | 90
  tonight       | 570
  next_week     | 60 * 24 * 7 + 30
}

pub type Step =
  | record(Who, wishes: List<Text>, may_contact: Bool)
  | change(Who, wishes: List<Text>, may_contact: Bool)
  | remove(Who)
  | replan(Slot, Start, planned: Sky)
  | report(Slot, seen: Sky?)
  | withdraw_report(Slot)
  | call_off(Slot)
  | put_back_on(Slot)
  | check_in(Slot, Who)
  | check_out(Slot, Who)
  | invite(Slot, Who)
  | set_reply(Slot, Who, Reply)
  | take_back(Slot, Who)
  | log(Who, Standing)
  | relocate(Slot, Place)
  | tell(Slot, Who, is_shown_current: Bool)
  | undo(Slot, Who, is_latest: Bool)

pub data ModelPerson {
  who: Who,
  wishes: List<Text>,
  may_contact: Bool,
  standing: Standing = :unasked,
  logged_at: Int = 0,
}

pub data Heard { starts: Int, place: Place, is_off: Bool }

// What an Undo would put back. With no reply here, it leaves the reply alone.
pub data WayBack { heard: Heard, told_by: Actor?, reply: Reply? }

pub data ModelNight {
  starts: Int,
  place: Place = "Hilltop",
  planned: List<Text>,
  outcome: Outcome = :pending,
  came: Map<Who, Int> = Map(),  // when it was logged
  invited: Map<Who, (Actor, Reply)> = Map(),
  ever_replied: Set<Who> = Set(),
  ever_invited_by: Map<Who, Actor> = Map(),
  heard: Map<Who, Heard> = Map(),
  told_by: Map<Who, Actor> = Map(),
  way_back: Map<Who, WayBack> = Map(),
}

pub fn ModelNight.as_it_stands(self) -> Heard {
  Heard { starts: @starts, place: @place, is_off: @outcome is :called_off }
}

pub fn ModelNight.is_out_of_date(self, who: Who) -> Bool {
  last = @heard.get(who) else return false
  @outcome is not :called_off and (last.starts != @starts or last.is_off)
}

pub fn ModelNight.needs_telling(self, now: Int, person: ModelPerson) -> Bool {
  (_, reply) = @invited.get(person.who) else return false
  last = @heard[person.who]
  if @came.has(person.who) or not person.may_contact { return false }
  if now >= last.starts + 360 and now >= @starts + 360 { return false }
  if reply is :cannot_come { return @is_out_of_date(person.who) }
  if @outcome is :called_off { return not last.is_off }
  last.is_off or last.starts != @starts or last.place != @place
}

// `people` is in the order that they were recorded, and `nights` has one for each Slot.
pub data Model { now: Int = 0, people: List<ModelPerson> = [], nights: List<ModelNight> }

// Returns whether the step is accepted.
pub fn Model.take_step(edit self, actor: Actor, step: Step) -> Bool {
  match step {
    :record(who, wishes, may_contact) => {
      if @place_of(who) is not none or wishes.is_empty() or wishes.size > 5 { return false }
      @people.push(ModelPerson { who, wishes, may_contact })
    }
    :change(who, wishes, may_contact) => {
      at = @place_of(who) else return false
      met = @people[at].wishes.filter(target => @met_at(who, target) is not none)
      if actor is not :boss and not met.all(target => wishes.has(target)) { return false }
      added = wishes.count(target => not @people[at].wishes.has(target))
      unmet = wishes.count(target => @met_at(who, target) is none)
      if wishes.is_empty() or (added > 0 and unmet > 5) { return false }
      (@people[at].wishes, @people[at].may_contact) = (wishes, may_contact)
    }
    :remove(who) => {
      if actor is not :boss { return false }
      @people.remove(@place_of(who) else return false)
      for edit night in @nights {
        night.came.swap_remove(who)
        night.invited.swap_remove(who)
        night.ever_replied.swap_remove(who)
        night.ever_invited_by.swap_remove(who)
      }
    }
    :log(who, standing) => {
      at = @place_of(who) else return false
      if standing is :asked and @stage(@people[at]) is not :ready { return false }
      (@people[at].standing, @people[at].logged_at) = (standing, @now)
    }
    :replan(slot, _, _)
        | :relocate(slot, _)
        | :report(slot, _)
        | :withdraw_report(slot)
        | :call_off(slot)
        | :put_back_on(slot) => {
      var night = copy @nights[Int(slot)]
      if actor is not :boss or not organize(edit night, @now, step) { return false }
      for i, other in @nights {
        if i != Int(slot) and (other.starts, other.place) == (night.starts, night.place) {
          return false
        }
      }

      @nights[Int(slot)] = night
    }
    :check_in(slot, who)
        | :check_out(slot, who)
        | :invite(slot, who)
        | :set_reply(slot, who, _)
        | :tell(slot, who, _)
        | :undo(slot, who, _)
        | :take_back(slot, who) => {
      person = @people[@place_of(who) else return false]
      return greet(edit @nights[Int(slot)], @now, actor, person, step)
    }
  }

  true
}

fn organize(edit night: ModelNight, now: Int, step: Step) -> Bool {
  (is_reported, is_off) = (night.outcome is :reported(_), night.outcome is :called_off)
  match step {
    :replan(_, start, planned) => {
      if start is :years_ago { return false }
      if is_reported and start.minutes > now { return false }
      if night.came.size > 0 and start.minutes - 120 > now { return false }
      is_long_after = night.came.any((_, logged_at) => start.minutes > logged_at + 360)
      if start.minutes != night.starts and is_long_after { return false }
      (night.starts, night.planned) = (start.minutes, planned.ids)
    }
    :relocate(_, place) => night.place = place
    :report(_, seen) if not is_off and night.starts <= now =>
      night.outcome = :reported(seen?.ids else [])
    :withdraw_report(_) if is_reported => night.outcome = :pending
    :call_off(_) if not is_reported and night.came.size == 0 => night.outcome = :called_off
    :put_back_on(_) => if is_off { night.outcome = :pending }
    else => return false
  }

  true
}

fn greet(edit night: ModelNight, now: Int, actor: Actor, person: ModelPerson, step: Step) -> Bool {
  who = person.who
  match (step, night.invited.get(who)) {
    (:check_in(_, _), _) if night.outcome is not :called_off and night.starts - 120 <= now => {
      if not night.came.has(who) { night.came[who] = now }
    }
    (:check_out(_, _), _) => { night.came.swap_remove(who) }
    (:invite(_, _), none)
        if person.may_contact and night.outcome is :pending and now < night.starts + 360 => {
      if night.ever_invited_by.get(who) is some(first) and first != actor { return false }
      night.invited[who] = (actor, :awaited)
      night.ever_invited_by[who] = actor
      night.heard[who] = night.as_it_stands()
      night.told_by.swap_remove(who)
      night.way_back.swap_remove(who)
    }
    (:tell(_, _, true), some((inviter, reply))) if actor == inviter or actor is :boss => {
      if not night.needs_telling(now, person) { return true }
      clears_reply = night.is_out_of_date(who) and reply is not :awaited
      night.way_back[who] = WayBack {
        heard: night.heard[who],
        told_by: night.told_by.get(who),
        reply: if clears_reply or night.heard[who].starts != night.starts { reply } else { none },
      }

      if night.is_out_of_date(who) { night.invited[who] = (inviter, :awaited) }
      night.heard[who] = night.as_it_stands()
      night.told_by[who] = actor
    }
    (:undo(_, _, true), some((inviter, _))) if actor == inviter or actor is :boss => {
      back = night.way_back.swap_remove(who) else return false
      night.heard[who] = back.heard
      night.told_by.swap_remove(who)
      if back.told_by is some(teller) { night.told_by[who] = teller }
      if back.reply is some(reply) { night.invited[who] = (inviter, reply) }
    }
    (:set_reply(_, _, reply), some((inviter, _))) if not night.is_out_of_date(who) => {
      night.invited[who] = (inviter, reply)
      if reply is not :awaited { night.ever_replied.add(who) }
    }
    (:take_back(_, _), some((inviter, _))) if actor == inviter or actor is :boss => {
      if night.ever_replied.has(who) { return false }
      night.invited.swap_remove(who)
    }
    else => return false
  }

  true
}

fn Model.place_of(self, who: Who) -> Int? { @people.find_where(it => it.who == who) }

pub fn Model.met_at(self, who: Who, target: Str) -> Int? {
  @nights
    .filter(night => night.came.has(who) and night.outcome is :reported(seen) and seen.has(target))
    .map(night => night.starts)
    .min()
}

pub fn Model.met_times(self, person: ModelPerson) -> List<Int> {
  person.wishes.filter_map(target => @met_at(person.who, target))
}

fn Model.hopes(self, person: ModelPerson, planned: [Text]) -> Int {
  planned.count(target => person.wishes.has(target) and @met_at(person.who, target) is none)
}

// If they came and still hope for something that was planned, it can't have been seen.
pub fn Model.cloudy_nights(self, person: ModelPerson) -> Int {
  @nights.count(night => {
    night.came.has(person.who)
      and night.outcome is :reported(seen)
      and (seen.is_empty() or @hopes(person, night.planned) > 0)
  })
}

pub fn Model.stage(self, person: ModelPerson) -> Stage {
  last_met = @met_times(person).max()
  if person.standing is :joined { return :joined }
  if not person.may_contact { return :no_contact }
  match (person.standing, last_met) {
    (:asked, _) => :asked
    (:not_now, some(time)) if time > person.logged_at => :ready
    (:not_now, _) => :not_now
    (_, some(_)) => :ready
    (_, none) => :hoping
  }
}

pub fn Model.ready(self) -> List<ModelPerson> {
  @people.filter(it => @stage(it) is :ready).sorted_by(it => -(@met_times(it).max() else 0))
}

pub fn Model.waiting_for(self, planned: [Text]) -> List<ModelPerson> {
  @people.filter(it => it.may_contact and it.standing is not :joined and @hopes(it, planned) > 0)
}

// Each sort is stable, so the last one counts for the most.
pub fn Model.to_invite(self, night: ModelNight) -> List<ModelPerson> {
  @waiting_for(night.planned)
    .filter(it => not night.came.has(it.who) and not night.invited.has(it.who))
    .sorted_by(it => -@cloudy_nights(it))
    .sorted_by(it => not @met_times(it).is_empty())
    .sorted_by(it => @cloudy_nights(it) == 0)
    .sorted_by(it => -@hopes(it, night.planned))
}

// Names are in the order of Who's cases. Someone who is on it twice, and ties, goes by Slot.
pub fn Model.to_tell(self, actor: Actor) -> List<(Slot, Who)> {
  var rows = List<((Int, Bool, Int), Slot, Who)>()
  for slot in Slot.all {
    night = @nights[Int(slot)]
    for person in @people.filter(it => night.needs_telling(@now, it)) {
      (inviter, reply) = night.invited[person.who]
      if actor != inviter and actor is not :boss { continue }
      earlier = min(night.starts, night.heard[person.who].starts)
      rows.push(((earlier, reply != :coming, Int(person.who)), slot, person.who))
    }
  }

  rows.sorted_by(row => row.0).map(row => (row.1, row.2))
}
