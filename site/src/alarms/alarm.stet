// The life of an alarm, from its raising until it clears, which is the same for every kind.
// watches.stet says when each kind stands.
import ../clock { Minute }
import ../control/crops { Crop }
import ../units { Tenths }
import ./limits { Limits }

// An acknowledged alarm rings again after this long, or once it's this much worse.
pub const quiet_minutes = 4 * clock.hour
const worsening_to_ring: Tenths = 3.0

// `word` is for a sentence, as in "the cold alarm".
pub table Trouble | label: Str        | word: Str {
  cold            | "Too cold"        | "cold"
  hot             | "Too hot"         | "hot"
  guessing        | "Guessing"        | "guessing"
  left_out        | "Sensor left out" | "sensor"
}

// What the grower can ask of a bay's alarms. An acknowledgment says when its alarm was raised.
pub type Request = set_limits(Limits) | acknowledge(trouble: Trouble, raised: Minute)

// What one minute shows of one trouble. Here and below, only cold and hot have a temperature.
pub data Finding {
  minute: Minute,
  crop: Crop,
  trouble: Trouble,
  stands: Bool,
  temperature: Tenths? = none,
}

// When an alarm was acknowledged, and the temperature that it went by then.
pub data Quiet { since: Minute, temperature: Tenths? }

// This may be after the end of the week.
pub fn Quiet.until(self) -> Int { @since + quiet_minutes }

pub data Alarm {
  crop: Crop,
  trouble: Trouble,
  raised: Minute,
  // The worst temperature since it was raised.
  worst: Tenths?,
  // When it last started ringing.
  rang: Minute,
  quiet: Quiet? = none,
}

pub fn Alarm.is_ringing(self) -> Bool { @quiet is none }
pub fn Alarm.title(self) -> Text { "{@crop.label}: {@trouble.label.lower_ascii()}" }

// The alarm for one trouble in one bay, if it stands.
pub data Monitor {
  alarm: Alarm? = none,
  // This is 0 until an alarm has cleared.
  last_cleared: Minute = 0,
}

// The monitor one minute later, given that minute's finding and requests. A week keeps every
// minute's, so all those between one alarm and the next share one.
pub fn next_monitor(
  before: Frozen<Monitor>,
  finding: Finding,
  requests: [Request],
) -> Frozen<Monitor> {
  Finding { minute, crop, trouble, stands, temperature } = finding
  if not stands {
    return if before.alarm is none { before } else { Frozen.of(Monitor { last_cleared: minute }) }
  }

  var alarm = if before.alarm is some(standing) {
    standing.next(minute, temperature)
  } else {
    Alarm { crop, trouble, raised: minute, worst: temperature, rang: minute }
  }

  if alarm.is_ringing() and before.is_acknowledged(trouble, requests) {
    alarm.quiet = Quiet { since: minute, temperature }
  }

  Frozen.of(Monitor { alarm, last_cleared: before.last_cleared })
}

// Limits that are set in the past can move an alarm's start, and it's still the same alarm. But if
// they make it clear, the one that stands now is another.
fn Monitor.is_acknowledged(self, trouble: Trouble, requests: [Request]) -> Bool {
  requests.any(
    request => request is :acknowledge(which, raised)
      and which == trouble
      and raised >= @last_cleared
  )
}

fn Alarm.next(self, minute: Minute, temperature: Tenths?) -> Alarm {
  var later = self
  if @trouble.worsening(@worst, temperature) > 0.0 { later.worst = temperature }
  quiet = @quiet else return later
  if minute >= quiet.until()
      or @trouble.worsening(quiet.temperature, temperature) >= worsening_to_ring {
    later.quiet = none
    later.rang = minute
  }

  later
}

// How much worse the second temperature is than the first.
table Trouble.worsening(self, from: Tenths?, to: Tenths?) -> Tenths {
  :cold | some(earlier) | some(later) => earlier - later
  :hot  | some(earlier) | some(later) => later - earlier
  _     | _             | _           => 0.0
}
