// When each kind of alarm stands. A watch goes by the controller's decision, and never by the
// truth. Its counts are of minutes in a row, up to this one, and its `next` is the watch a minute
// later.
import ../clock { Minute }
import ../control/controller { Decision }
import ../control/voting { Readings }
import ../units { Tenths }
import ./alarm { Finding, Monitor, Request, Trouble, next_monitor }
import ./limits { Limits }

pub const minutes_to_raise = 15
pub const minutes_to_clear = 30

// The readings can't tell who's right, so the grower is called once a sensor has been out this
// long.
pub const minutes_out_to_raise = 4 * clock.hour

// The two ways in which a bay can be beyond its limits.
pub table Side | trouble: Trouble {
  cold         | :cold
  hot          | :hot
}

pub fn Side.limit(self, limits: Limits) -> Int {
  if self == :cold { limits.low } else { limits.high }
}

// The temperature that the alarm goes by. In a guess, any of the sensors may be the honest one.
pub fn Side.temperature(self, decision: Decision) -> Tenths {
  if not decision.situation.is_guessing() { return decision.situation.air.temperature }
  Readings { a, b, c } = decision.inputs.readings
  match self {
    :cold => min(a.temperature, min(b.temperature, c.temperature))
    :hot => max(a.temperature, max(b.temperature, c.temperature))
  }
}

pub data TemperatureWatch {
  monitor: Frozen<Monitor> = Frozen.of(Monitor {}),
  minutes_beyond: Int = 0,
  minutes_within: Int = 0,
}

pub fn TemperatureWatch.next(
  self,
  side: Side,
  minute: Minute,
  decision: Decision,
  limits: Limits,
  requests: [Request],
) -> TemperatureWatch {
  temperature = side.temperature(decision)
  excess = temperature.units - side.limit(limits) * 10
  is_beyond = if side == :cold { excess < 0 } else { excess > 0 }
  minutes_beyond = if is_beyond { @minutes_beyond + 1 } else { 0 }
  minutes_within = if is_beyond { 0 } else { @minutes_within + 1 }
  stands = if @monitor.alarm is none {
    minutes_beyond >= minutes_to_raise
  } else {
    minutes_within < minutes_to_clear
  }

  finding = Finding {
    minute,
    crop: decision.inputs.crop,
    trouble: side.trouble,
    stands,
    temperature,
  }

  TemperatureWatch {
    monitor: next_monitor(@monitor, finding, requests),
    minutes_beyond,
    minutes_within,
  }
}

// The controller's alert for guessing keeps its own count.
pub data GuessWatch { monitor: Frozen<Monitor> = Frozen.of(Monitor {}) }

pub fn GuessWatch.next(
  self,
  minute: Minute,
  decision: Decision,
  requests: [Request],
) -> GuessWatch {
  stands = decision.guess_alert != :clear
  finding = Finding { minute, crop: decision.inputs.crop, trouble: :guessing, stands }
  GuessWatch { monitor: next_monitor(@monitor, finding, requests) }
}

// The count carries on if another sensor takes the place of the one that's out.
pub data SensorWatch { monitor: Frozen<Monitor> = Frozen.of(Monitor {}), minutes_out: Int = 0 }

pub fn SensorWatch.next(
  self,
  minute: Minute,
  decision: Decision,
  requests: [Request],
) -> SensorWatch {
  minutes_out = if decision.vote.left_out is none { 0 } else { @minutes_out + 1 }
  stands = minutes_out >= minutes_out_to_raise
  finding = Finding { minute, crop: decision.inputs.crop, trouble: :left_out, stands }
  SensorWatch { monitor: next_monitor(@monitor, finding, requests), minutes_out }
}
