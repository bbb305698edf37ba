// The controller's usual rules: what it would like each device to do, before overrides and safety
// locks have a say. misting.stet makes two exceptions for the mist.
//
// A device that's running carries on past the point where it started, so that it doesn't chatter.
import ../clock { Minute }
import ../units { Percent, Tenths }
import ./crops { Crop }
import ./dew
import ./equipment { PerDevice }
import ./outdoors { Outdoors }
import ./voting { Reading }

pub type Reason =
  | idle
  | cold
  | hot
  | drying
  | strong_sun
  | night_screen
  | dry_air
  | near_dew
  | split_vote
  | stuck_sensors
  | waiting(until: Int)
  | finishing(until: Int)
  | overridden(until: Minute)
  | wind_lock
  | dew_lock

pub data Choice { level: Percent = 0, reason: Reason = :idle }
pub type Plan = PerDevice<Choice>

// All that a plan may depend on. It has no single sensor's reading, and none of the truth.
pub data Situation {
  crop: Crop,
  air: Reading,
  is_split: Bool,
  has_stuck_pair: Bool,
  dew: dew.Watch,
  outdoors: Outdoors,
}

pub fn Situation.is_guessing(self) -> Bool { @is_split or @has_stuck_pair }

// Each device starts a little before the crop would be uncomfortable.
pub fn Situation.heat_below(self) -> Tenths { @crop.coolest + 1.0 }
pub fn Situation.heat_until(self) -> Tenths { @crop.coolest + 2.0 }
pub fn Situation.vent_above(self) -> Tenths { @crop.warmest - 3.0 }
pub fn Situation.vent_until(self) -> Tenths { @crop.warmest - 4.5 }
pub fn Situation.cool_until(self) -> Tenths { @crop.warmest - 2.0 }
pub fn Situation.mist_until(self) -> Tenths { @crop.driest + 8.0 }

// With the vents locked by the wind, shade is the first way left to cool, so it starts sooner.
pub fn Situation.strong_sun(self) -> Int {
  if @outdoors.is_high_wind() { 200 } else { 500 }
}

pub fn Situation.shade_above(self) -> Tenths {
  if @outdoors.is_high_wind() { @vent_until() } else { @crop.warmest - 1.0 }
}

pub fn make(situation: Situation, earlier: Plan) -> Plan {
  PerDevice {
    heat: situation.heat(earlier.heat.reason),
    vents: situation.vents(earlier.vents.reason),
    shade: situation.shade(earlier.shade.reason),
    mist: situation.mist(earlier.mist.reason),
  }
}

fn Situation.heat(self, earlier: Reason) -> Choice {
  limit = if earlier == :idle { @heat_below() } else { @heat_until() }
  warming = if @air.temperature < limit { ramp(@heat_until() - @air.temperature, 2.0) } else { 0 }

  // Warmth lifts the leaves away from the dew point, but isn't worth overheating the crop for.
  ceiling = if earlier == :idle { @vent_until() - 0.5 } else { @vent_until() }
  if @dew.risk != :dry and @air.temperature < ceiling {
    drying = min(@drying_effort(4.0), ramp(@vent_until() - @air.temperature, 3.0))
    if drying > warming { return Choice { level: drying, reason: :drying } }
  }

  if warming > 0 { Choice { level: warming, reason: :cold } } else { Choice {} }
}

fn Situation.vents(self, earlier: Reason) -> Choice {
  limit = if earlier == :idle { @vent_above() } else { @vent_until() }
  cooling = if @air.temperature > limit { ramp(@air.temperature - @vent_until(), 4.0) } else { 0 }
  drying = if @dew.risk == :dry { 0 } else { @drying_effort(8.0) }
  if drying > cooling { return Choice { level: drying, reason: :drying } }
  if cooling > 0 { Choice { level: cooling, reason: :hot } } else { Choice {} }
}

fn Situation.shade(self, earlier: Reason) -> Choice {
  if @outdoors.is_dark() and (@dew.risk != :dry or earlier == :night_screen) {
    return Choice { level: 100, reason: :night_screen }
  }

  if @outdoors.sun >= @strong_sun()
      and (@air.temperature > @shade_above() or earlier == :strong_sun) {
    return Choice { level: if @outdoors.is_high_wind() { 100 } else { 70 }, reason: :strong_sun }
  }

  Choice {}
}

fn Situation.mist(self, earlier: Reason) -> Choice {
  if @dew.risk != :dry { return Choice { reason: :near_dew } }
  if @is_split { return Choice { reason: :split_vote } }
  if @has_stuck_pair { return Choice { reason: :stuck_sensors } }

  if @air.temperature > (if earlier == :hot { @cool_until() } else { @crop.warmest }) {
    return Choice { level: 100, reason: :hot }
  }

  if @air.humidity < (if earlier == :dry_air { @mist_until() } else { @crop.driest }) {
    return Choice { level: ramp(@mist_until() - @air.humidity, 20.0), reason: :dry_air }
  }

  Choice {}
}

fn Situation.drying_effort(self, full_at: Tenths) -> Percent {
  require full_at > 0.0

  ramp(dew.dry_margin - @dew.margin(), full_at)
}

// A level that grows with the error in steps of 5%, and is 100% once the error reaches `full_at`.
fn ramp(error: Tenths, full_at: Tenths) -> Percent {
  require full_at > 0.0

  (error.units * 20 / full_at.units).clamp(1, 20) * 5
}
