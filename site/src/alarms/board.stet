// Every bay's limits and alarms at one minute.
import ../clock { Minute }
import ../control/controller { Decision }
import ../control/crops { Crop }
import ./alarm { Alarm, Monitor, Trouble }
import ./limits { Limits, first_limits }

pub data BayAlarms {
  limits: Limits,
  cold: Monitor = Monitor {},
  hot: Monitor = Monitor {},
  guessing: Monitor = Monitor {},
}

pub fn BayAlarms.monitor(self, trouble: Trouble) -> Monitor {
  match trouble {
    :cold => @cold
    :hot => @hot
    :guessing => @guessing
  }
}

// The bay's alarms one minute later.
pub fn BayAlarms.next(self, minute: Minute, decision: Decision) -> BayAlarms {
  BayAlarms {
    limits: @limits,
    cold: @cold.next(:cold, minute, decision, @limits),
    hot: @hot.next(:hot, minute, decision, @limits),
    guessing: @guessing.next(:guessing, minute, decision, @limits),
  }
}

// The bays run from west to east.
pub data Board { bays: List<BayAlarms> } where bays.size == 4

// The board before the week's first minute.
pub fn Board.new() -> Board {
  Board { bays: Crop.all.map(crop => BayAlarms { limits: first_limits(crop) }) }
}

pub fn Board.bay(self, crop: Crop) -> read BayAlarms { @bays[Int(crop)] }

pub fn Board.alarm(self, crop: Crop, trouble: Trouble) -> Alarm? {
  @bay(crop).monitor(trouble).alarm
}
