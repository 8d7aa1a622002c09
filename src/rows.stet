// The rows that the server saves. A form shows the message that follows each `where`.
import email { Email }
import server/store
import ../share/situation { News, Place }
import ../share/sky { Kind }

pub type Name = Text
  where not it.is_blank() and it.char_count() <= 100, "Enter a name of up to 100 characters."

pub type Note = Text where it.char_count() <= 1_000, "Keep the note to 1,000 characters."

// ## Targets

pub type TargetName = Text
  where not it.is_blank() and it.char_count() <= 40, "Enter a name of up to 40 characters."

// A target that the club has added to the classics in share/sky.stet.
pub data AddedTarget { name: TargetName, kind: Kind }

// ## Nights

pub type PlannedTargets = List<Text> where it.size >= 1

pub type Outcome = pending | called_off | reported(seen: List<Text>)

pub data Night {
  starts: Moment,
  place: Place,
  note: Note,
  planned: PlannedTargets,
  outcome: Outcome = :pending,

  // How it stood when it was posted, or else at the upgrade that added this. It never changes.
  first_news: News,
}

pub Night is store.Row {
  version = 2

  fn upgrade(take old: NightV1) -> Night {
    Night {
      first_news: News {
        starts: old.starts,
        place: old.place,
        is_on: old.outcome is not :called_off,
      },
      starts: old.starts,
      place: old.place,
      note: old.note,
      planned: old.planned,
      outcome: old.outcome,
    }
  }
}

// A night as it was saved before the app kept track of what each guest has heard.
pub data NightV1 {
  starts: Moment,
  place: Place,
  note: Note,
  planned: PlannedTargets,
  outcome: Outcome = :pending,
}

pub NightV1 is store.Row

pub fn Night.news(self) -> News {
  // The rules and the mutations both call this, so only a claim would notice a mistake in it.
  claim (result.starts, result.place) == (@starts, @place)
  claim result.is_on == (@outcome is :pending | :reported(_))

  News { starts: @starts, place: @place, is_on: @outcome is not :called_off }
}

pub fn Night.seen(self) -> List<Text> {
  if @outcome is :reported(seen) { seen } else { [] }
}

const check_in_lead = 2h
pub const night_length = 6h

pub fn Night.is_open_for_check_in(self, now: Moment) -> Bool {
  // The rules and the mutations both call this, so only a claim would notice a mistake in it.
  claim if @outcome is :called_off { not result } else { result == (@starts - 2h <= now) }

  @outcome is not :called_off and now >= @starts - check_in_lead
}

pub fn Night.is_over(self, now: Moment) -> Bool {
  // The rule about invitations shares this with the mutation, too.
  claim result == (@outcome is :called_off | :reported(_) or @starts + 6h <= now)

  @outcome is not :pending or now >= @starts + night_length
}

// ## Newcomers

pub type Phone = Text where it.char_count() <= 40, "Enter a phone number of up to 40 characters."

// Who a newcomer is, and how to reach them. It's saved apart from the rest, as a private row.
pub data Profile { name: Name, email: Email?, phone: Phone?, note: Note }

// Met wishes don't count toward the five, so that limit is in rules.stet.
pub type Wishes = List<Text> where it.size >= 1

// Who logged something, and when.
pub data Stamp { by: Text, at: Moment }

pub type Standing = unasked | asked | not_now | joined

pub data Membership { standing: Standing, logged: Stamp }

pub data Newcomer { wishes: Wishes, may_contact: Bool, recorded: Stamp, membership: Membership }

// A newcomer's attendance at a night.
pub data Visit { logged: Stamp }

pub type Reply = awaited | coming | cannot_come

// A guest as they were just before a Told, which Undo puts back.
pub data GuestSnapshot { heard: News, told: Stamp?, reply: Reply }

// What's saved for undoing a guest's latest Told. The id tells it from any other Told, even one by
// the same person at the same moment. `before` is none once it has been undone.
pub data SavedUndo { id: Text, before: GuestSnapshot? }

pub data Invitation {
  made: Stamp,
  reply: Reply = :awaited,
  had_reply: Bool = false,  // An earlier reply was logged, since `reply` can be cleared.
  heard: News? = none,  // It's none if an earlier release saved the row, so call `last_heard`.
  told: Stamp? = none,  // Who last told them of a change.
  latest_told: SavedUndo? = none,  // It's none too if an earlier release logged that.
}

pub fn Invitation.last_heard(self, night: Night) -> News { @heard else night.first_news }

// Whatever they've said, or would say, isn't about the night as it now stands.
pub fn Invitation.is_out_of_date(self, night: Night) -> Bool {
  known = @last_heard(night)
  night.outcome is not :called_off and (not known.is_on or known.starts != night.starts)
}

pub fn Invitation.was_answered(self) -> Bool { @reply is not :awaited or @had_reply }

pub fn Invitation.set_reply(edit self, reply: Reply) {
  @had_reply = @was_answered()
  @reply = reply
}

// What's left of an invitation that was taken back. `inviter` is the id of the greeter who made it.
pub data TakenBack { inviter: Text }
