// The life of one kind of alarm in one bay. It goes by the controller's decision, and never by the
// truth.
import ../clock { Minute }
import ../control/controller { Decision }
import ../control/crops { Crop }
import ../control/voting { Readings }
import ../units { Tenths }
import ./limits { Limits }

pub const minutes_to_raise = 15
pub const minutes_to_clear = 30

// The readings can't tell who's right, so the grower is called once a sensor has been out this
// long.
pub const minutes_out_to_raise = 4 * clock.hour

// An acknowledged alarm rings again after this long, or once it's this much worse.
pub const quiet_minutes = 4 * clock.hour
const worsening_to_ring: Tenths = 3.0

// `word` is for a sentence, as in "the cold alarm".
pub table Trouble | label: Str        | word: Str {
  cold            | "Too cold"        | "cold"
  hot             | "Too hot"         | "hot"
  guessing        | "Guessing"        | "guessing"
  left_out        | "Sensor left out" | "sensor"
}

// What the grower can ask of a bay's alarms. An acknowledgment says when its alarm was raised.
pub type Request = set_limits(Limits) | acknowledge(trouble: Trouble, raised: Minute)

// The temperature that an alarm goes by. In a guess, any of the sensors may be the honest one.
pub fn Trouble.temperature(self, decision: Decision) -> Tenths {
  Readings { a, b, c } = decision.inputs.readings
  match (self, decision.situation.is_guessing()) {
    (:cold, true) => min(a.temperature, min(b.temperature, c.temperature))
    (:hot, true) => max(a.temperature, max(b.temperature, c.temperature))
    else => decision.situation.air.temperature
  }
}

// How much worse the second temperature is than the first. Only cold and heat can get worse.
fn Trouble.worsening(self, from: Tenths, to: Tenths) -> Tenths {
  match self {
    :cold => from - to
    :hot => to - from
    :guessing | :left_out => 0.0
  }
}

// Whether this minute counts toward raising the alarm. The alert for guessing keeps its own count.
fn Trouble.is_beyond(self, limits: Limits, decision: Decision) -> Bool {
  match self {
    :cold => @temperature(decision).units < limits.low * 10
    :hot => @temperature(decision).units > limits.high * 10
    :guessing => false
    :left_out => decision.vote.left_out is not none
  }
}

// When an alarm was acknowledged, and the temperature that it went by then.
pub data Quiet { since: Minute, temperature: Tenths }

// This may be after the end of the week.
pub fn Quiet.until(self) -> Int { @since + quiet_minutes }

pub data Alarm {
  crop: Crop,
  trouble: Trouble,
  raised: Minute,
  // The worst temperature since it was raised, which only matters for cold and hot.
  worst: Tenths,
  // When it last started ringing.
  rang: Minute,
  quiet: Quiet? = none,
}

pub fn Alarm.is_ringing(self) -> Bool { @quiet is none }
pub fn Alarm.title(self) -> Text { "{@crop.label}: {@trouble.label.lower_ascii()}" }

// What's known of one trouble in one bay. The counts are of minutes in a row, up to this one.
pub data Monitor {
  alarm: Alarm? = none,
  minutes_beyond: Int = 0,
  minutes_within: Int = 0,
  // This is 0 until an alarm has cleared.
  last_cleared: Minute = 0,
}

// The monitor one minute later, given that minute's decision, limits and requests.
pub fn Monitor.next(
  self,
  trouble: Trouble,
  minute: Minute,
  decision: Decision,
  limits: Limits,
  requests: [Request],
) -> Monitor {
  temperature = trouble.temperature(decision)
  is_beyond = trouble.is_beyond(limits, decision)
  var later = Monitor {
    minutes_beyond: if is_beyond { @minutes_beyond + 1 } else { 0 },
    minutes_within: if is_beyond { 0 } else { @minutes_within + 1 },
    last_cleared: @last_cleared,
  }

  stands = match trouble {
    :guessing => decision.guess_alert != :clear
    :left_out => later.minutes_beyond >= minutes_out_to_raise
    :cold | :hot if @alarm is none => later.minutes_beyond >= minutes_to_raise
    :cold | :hot => later.minutes_within < minutes_to_clear
  }

  if stands {
    later.alarm = if @alarm is some(standing) {
      standing.next(minute, temperature)
    } else {
      Alarm {
        crop: decision.inputs.crop,
        trouble,
        raised: minute,
        worst: temperature,
        rang: minute,
      }
    }
  } else if @alarm is not none {
    later.last_cleared = minute
  }

  if edit later.alarm is some(alarm)
      and alarm.is_ringing()
      and @is_acknowledged(trouble, requests) {
    alarm.quiet = Quiet { since: minute, temperature }
  }

  later
}

// Limits that are set in the past can move an alarm's start, and it's still the same alarm. But if
// they make it clear, the one that stands now is another.
fn Monitor.is_acknowledged(self, trouble: Trouble, requests: [Request]) -> Bool {
  requests.any(
    request => request is :acknowledge(which, raised)
      and which == trouble
      and raised >= @last_cleared
  )
}

fn Alarm.next(self, minute: Minute, temperature: Tenths) -> Alarm {
  var later = self
  if @trouble.worsening(@worst, temperature) > 0.0 { later.worst = temperature }
  quiet = @quiet else return later
  if minute >= quiet.until()
      or @trouble.worsening(quiet.temperature, temperature) >= worsening_to_ring {
    later.quiet = none
    later.rang = minute
  }

  later
}
