// The life of one kind of alarm in one bay. It goes by the controller's decision, and never by the
// truth.
import ../clock { Minute }
import ../control/controller { Decision }
import ../control/crops { Crop }
import ../control/voting { Readings }
import ../units { Tenths }
import ./limits { Limits }

pub const minutes_to_raise = 15
pub const minutes_to_clear = 30

pub table Trouble | label: Str {
  cold            | "Too cold"
  hot             | "Too hot"
  guessing        | "Guessing"
}

// The temperature that an alarm goes by. In a guess, any of the sensors may be the honest one.
pub fn Trouble.temperature(self, decision: Decision) -> Tenths {
  Readings { a, b, c } = decision.inputs.readings
  match (self, decision.situation.is_guessing()) {
    (:cold, true) => min(a.temperature, min(b.temperature, c.temperature))
    (:hot, true) => max(a.temperature, max(b.temperature, c.temperature))
    else => decision.situation.air.temperature
  }
}

// How much worse the second temperature is than the first. None makes a guess any worse.
fn Trouble.worsening(self, from: Tenths, to: Tenths) -> Tenths {
  match self {
    :cold => from - to
    :hot => to - from
    :guessing => 0.0
  }
}

fn Trouble.is_beyond(self, limits: Limits, temperature: Tenths) -> Bool {
  match self {
    :cold => temperature.units < limits.low * 10
    :hot => temperature.units > limits.high * 10
    :guessing => false
  }
}

pub data Alarm {
  crop: Crop,
  trouble: Trouble,
  raised: Minute,
  // The worst temperature since it was raised, which only matters for cold and hot.
  worst: Tenths,
}

// What's known of one trouble in one bay. The counts are of minutes in a row, up to this one.
pub data Monitor { alarm: Alarm? = none, minutes_beyond: Int = 0, minutes_within: Int = 0 }

// The monitor one minute later, given that minute's decision and limits.
pub fn Monitor.next(
  self,
  trouble: Trouble,
  minute: Minute,
  decision: Decision,
  limits: Limits,
) -> Monitor {
  temperature = trouble.temperature(decision)
  is_beyond = trouble.is_beyond(limits, temperature)
  var later = Monitor {
    minutes_beyond: if is_beyond { @minutes_beyond + 1 } else { 0 },
    minutes_within: if is_beyond { 0 } else { @minutes_within + 1 },
  }

  stands = match trouble {
    :guessing => decision.guess_alert != :clear
    :cold | :hot if @alarm is none => later.minutes_beyond >= minutes_to_raise
    :cold | :hot => later.minutes_within < minutes_to_clear
  }

  if stands {
    later.alarm = if @alarm is some(standing) {
      standing.next(temperature)
    } else {
      Alarm { crop: decision.inputs.crop, trouble, raised: minute, worst: temperature }
    }
  }

  later
}

fn Alarm.next(self, temperature: Tenths) -> Alarm {
  var later = self
  if @trouble.worsening(@worst, temperature) > 0.0 { later.worst = temperature }
  later
}
