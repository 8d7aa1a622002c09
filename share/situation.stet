// How a night stands, for a message to a guest. The server and the page both work that out here.

pub type Place = Text
  where not it.is_blank() and it.char_count() <= 100, "Enter a place of up to 100 characters."

// What a guest has to know about a night. This and Place are saved too (src/rows.stet).
pub data News { starts: Moment, place: Place, is_on: Bool }

pub type Phase = upcoming | under_way | awaiting_report | reported | called_off

// All about a night that a message may depend on.
pub data Situation { news: News, is_held: Bool }

pub fn Situation.new(starts: Moment, place: Place, phase: Phase) -> Situation {
  Situation {
    news: News { starts, place, is_on: phase is not :called_off },
    is_held: phase is :awaiting_report | :reported,
  }
}
