// Time in the greenhouse is counted in minutes from midnight at the start of Monday.

pub const hour = 60
pub const day = 24 * hour

// The week ends on Sunday at 23:59.
pub const last_minute = 7 * day - 1

pub type Minute = Int where 0 <= it <= last_minute

pub table Day | short: Str | label: Str {
  monday      | "Mon"      | "Monday"
  tuesday     | "Tue"      | "Tuesday"
  wednesday   | "Wed"      | "Wednesday"
  thursday    | "Thu"      | "Thursday"
  friday      | "Fri"      | "Friday"
  saturday    | "Sat"      | "Saturday"
  sunday      | "Sun"      | "Sunday"
}

pub fn at(on_day: Day, hours: Int, minutes: Int = 0) -> Minute {
  require 0 <= hours < 24 and 0 <= minutes < 60

  Int(on_day) * day + hours * hour + minutes
}

pub fn within_week(minute: Int) -> Minute { minute.clamp(0, last_minute) }

pub fn day_of(minute: Minute) -> Day { Day.all[minute / day] }

pub fn time_text(minute: Minute) -> Text {
  "{(minute % day / hour).zero_pad(2)}:{(minute % hour).zero_pad(2)}"
}

// A time outside the week can't be stamped, since it would read as one inside it.
pub fn stamp(minute: Minute) -> Text { "{day_of(minute).short} {time_text(minute)}" }

// When something ends, which may be just after the week does.
pub fn end_stamp(minute: Int) -> Text {
  require 0 <= minute <= last_minute + day

  if Minute.of(minute) is some(end) { return stamp(end) }
  "{time_text(minute % day)} next Monday"
}

pub fn duration_text(minutes: Int) -> Text {
  if minutes < hour { return "{minutes} min" }
  if minutes % hour == 0 { "{minutes / hour} h" } else { "{minutes / hour} h {minutes % hour} min" }
}

expect stamp(0) == "Mon 00:00" and stamp(last_minute) == "Sun 23:59"
expect at(:tuesday, 9, 5) == 1985 and stamp(1985) == "Tue 09:05"
expect end_stamp(last_minute) == "Sun 23:59" and end_stamp(last_minute + 1) == "00:00 next Monday"
expect [59, 60, 135].map(duration_text) == ["59 min", "1 h", "2 h 15 min"]
