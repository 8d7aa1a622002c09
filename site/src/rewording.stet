// A greeter's own words for a message, which don't follow a change of plan as a draft does.
import ../../share/situation { Situation }
import ../../src/nights { NightCard }
import ./night_parts { time_and_place }

pub fn situation_of(night: NightCard) -> Situation {
  Situation(night.plan.starts, night.plan.place, night.phase)
}

// `written_for` is how the night stood at every edit. It's none if that varied, or wasn't known,
// since the words may then be about any of them.
pub type Rewording { pub readonly text: Text, written_for: Situation? }

pub fn Rewording.new(earlier: Rewording?, text: Text, night: Situation?) -> Rewording {
  is_unvaried = earlier is none or earlier?.written_for == night
  Rewording { text, written_for: if is_unvaried { night } else { none } }
}

pub fn Rewording.warning(self, night: Situation) -> Text? {
  if @written_for == night { return none }
  if night.is_held {
    return "The night has already been held, on {time_and_place(night.news)}."
  }

  if not night.news.is_on { return "The night has changed. It's now called off." }
  "The night has changed. It's now on {time_and_place(night.news)}."
}
