// Every bay's limits and alarms at one minute.
import ../clock { Minute }
import ../control/controller { Decision }
import ../control/crops { Crop }
import ./alarm { Alarm, Monitor, Request, Trouble }
import ./limits { Limits, first_limits }
import ./watches { GuessWatch, SensorWatch, TemperatureWatch }

pub data BayAlarms {
  limits: Limits,
  cold: TemperatureWatch = TemperatureWatch {},
  hot: TemperatureWatch = TemperatureWatch {},
  guessing: GuessWatch = GuessWatch {},
  left_out: SensorWatch = SensorWatch {},
}

pub fn BayAlarms.new(crop: Crop) -> BayAlarms { BayAlarms { limits: first_limits(crop) } }

pub fn BayAlarms.monitor(self, trouble: Trouble) -> Monitor {
  match trouble {
    :cold => @cold.monitor.value
    :hot => @hot.monitor.value
    :guessing => @guessing.monitor.value
    :left_out => @left_out.monitor.value
  }
}

// The bay's alarms one minute later, given that minute's decision and requests.
pub fn BayAlarms.next(self, minute: Minute, decision: Decision, requests: [Request]) -> BayAlarms {
  limits = match requests.last_where(request => request is :set_limits(_)) {
    some(:set_limits(latest)) => latest
    else => @limits
  }

  BayAlarms {
    limits,
    cold: @cold.next(:cold, minute, decision, limits, requests),
    hot: @hot.next(:hot, minute, decision, limits, requests),
    guessing: @guessing.next(minute, decision, requests),
    left_out: @left_out.next(minute, decision, requests),
  }
}

pub spec fn BayAlarms.follows(
  self,
  before: BayAlarms,
  minute: Minute,
  decision: Decision,
  requests: [Request],
) -> Bool {
  before.next(minute, decision, requests) returns _
    and identical(self, before.next(minute, decision, requests))
}

// The bays run from west to east.
pub data Board { bays: List<BayAlarms> } where bays.size == 4

// The board before the week's first minute.
pub fn Board.new() -> Board { Board { bays: Crop.all.map(crop => BayAlarms(crop)) } }

pub fn Board.bay(self, crop: Crop) -> read BayAlarms { @bays[Int(crop)] }

pub fn Board.alarm(self, crop: Crop, trouble: Trouble) -> Alarm? {
  @bay(crop).monitor(trouble).alarm
}

// The standing alarms. Ties keep their order, from west to east and then as Trouble lists them.
pub fn Board.alarms(self) -> List<Alarm> {
  Crop.all
    .flat_map(crop => Trouble.all.filter_map(trouble => @alarm(crop, trouble)))
    .sorted_by(standing => (not standing.is_ringing(), standing.raised))
}
