// Times for scenes, each of which starts on Monday, March 1, 2027, just after 9 AM.
import time

// 8 PM on a day of that month.
pub fn evening(day: Int) -> Moment {
  time.parse("2027-03-{day.zero_pad(2)}T20:00:00Z") else panic("March has no such day")
}

// 8 PM, this many days before a scene's first evening.
pub fn days_ago(days: Int) -> Moment { evening(1) - 24h * days }

pub const scene_start = evening(1) - 11h

// From the scene's start. A night at the first is under way, and one at the second hasn't begun,
// but is open for check-in.
pub const an_hour_ago = scene_start - 1h
pub const in_an_hour = scene_start + 1h

pub const wednesday = evening(3)
pub const friday = evening(5)
pub const saturday = evening(6)
pub const sunday = evening(7)
