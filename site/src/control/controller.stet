// One minute's decision for one bay. The sensors vote, the controller plans, the grower's overrides
// replace parts of the plan, and the safety locks have the last word.
import ./crops { Crop }
import ./dew
import ./equipment { Device, PerDevice }
import ./guess_alert { GuessAlert }
import ./misting { LeastRun }
import ./outdoors { Outdoors }
import ./overrides { Overrides, in_force }
import ./plan { Choice, Plan, Situation }
import ./stillness { Stillness }
import ./voting { Readings, Sensor, Vote }
import ../units { Percent }

pub data Inputs {
  minute: Int,
  crop: Crop,
  readings: Readings,
  outdoors: Outdoors,
  overrides: Overrides,
}

// What the controller carries from one minute to the next.
pub data Memory {
  vote: Vote = Vote {},
  stillness: Stillness = Stillness {},
  risk: dew.Risk = :dry,
  leaf: dew.Thousandths? = none,
  wanted: Plan = equipment.for_all(Choice {}),
  least_run: LeastRun = LeastRun {},
  shade: Percent = 0,
  guess_alert: GuessAlert = :clear,
}

// Only this file can make a Decision, so every one that the page holds keeps the rules below.
pub type Decision {
  pub readonly inputs: Inputs,
  pub readonly vote: Vote,
  pub readonly stillness: Stillness,
  pub readonly situation: Situation,
  pub readonly wanted: Plan,
  pub readonly least_run: LeastRun,
  pub readonly orders: Plan,
  pub readonly guess_alert: GuessAlert,
}
  // A sensor that disagrees with two agreeing neighbors is left out.
  claim every sensor: Sensor {
    if @inputs.readings.outvote(sensor) { @vote.left_out == sensor }
  }
  // The air that the controller goes by is the vote's belief, in the bay's own crop and weather.
  claim @situation.air == @vote.belief(@inputs.readings)
  claim @situation.is_split == @vote.is_split(@inputs.readings)
  claim @situation.has_stuck_pair == @stillness.has_stuck_pair()
  claim @situation.crop == @inputs.crop and @situation.outdoors == @inputs.outdoors
  // While two sensors agree, the third can't drag that air far outside them.
  claim every one: Sensor {
    every other: Sensor {
      if one != other and @inputs.readings.agree(one, other) {
        @situation.air.is_about_between(@inputs.readings.from(one), @inputs.readings.from(other))
      }
    }
  }
  // The controller never guesses without an alert, and adds no water until that alert's all clear.
  claim if @situation.is_split or @situation.has_stuck_pair { @guess_alert != :clear }
  claim if @guess_alert != :clear { @wanted.mist.level == 0 }
  // Mist is off in a flagged bay, and so is off whenever the leaves seem to be near the dew point.
  claim if @situation.dew.risk == :flagged { @orders.mist.level == 0 }
  claim if @situation.dew.leaf - @situation.dew.dew_point <= 1.0 { @orders.mist.level == 0 }
  // High wind closes the vents, whatever the overrides say.
  claim if @inputs.outdoors.wind >= 40 { @orders.vents.level == 0 }

pub fn decide(inputs: Inputs, memory: Memory) -> Decision {
  spec watch = result.situation.dew
  spec usual = plan.make(result.situation, memory.wanted)

  claim result.inputs == inputs

  // Each part carries on from memory. The dew watch and the plan go by the air that the vote
  // believes.
  claim result.vote == memory.vote.next(inputs.readings)
  claim result.stillness == memory.stillness.next(inputs.readings, result.vote)
  claim watch
    == dew.watch(memory.risk, memory.leaf, result.situation.air, inputs.outdoors, memory.shade)
  claim result.least_run
    == memory.least_run.next(inputs.minute, memory.wanted.mist, result.wanted.mist)
  claim result.wanted == PerDevice {
    ..usual,
    mist: misting.choose(
      inputs.minute, usual.mist, memory.wanted.mist, memory.least_run, result.guess_alert,
      watch.risk,
    ),
  }

  claim result.guess_alert == memory.guess_alert.next(result.situation.is_guessing())
  claim (watch.risk == :flagged)
    == (watch.margin() <= 1.0 or (memory.risk == :flagged and watch.margin() < 2.0))

  // Unless its device is locked, an override is obeyed before its stated minute, and never after.
  claim every device: Device {
    (device == :vents and inputs.outdoors.wind >= 40)
      or (device == :mist and result.situation.dew.risk == :flagged)
      or if inputs.overrides.get(device) is some(override) and inputs.minute < override.until {
        result.orders.get(device).level == override.level
      } else {
        result.orders.get(device) == result.wanted.get(device)
      }
  }

  vote = memory.vote.next(inputs.readings)
  stillness = memory.stillness.next(inputs.readings, vote)
  air = vote.belief(inputs.readings)
  situation = Situation {
    crop: inputs.crop,
    air,
    is_split: vote.is_split(inputs.readings),
    has_stuck_pair: stillness.has_stuck_pair(),
    dew: dew.watch(memory.risk, memory.leaf, air, inputs.outdoors, memory.shade),
    outdoors: inputs.outdoors,
  }

  alert = memory.guess_alert.next(situation.is_guessing())
  usual = plan.make(situation, memory.wanted)
  mist = misting.choose(
    inputs.minute, usual.mist, memory.wanted.mist, memory.least_run, alert, situation.dew.risk,
  )
  wanted = PerDevice { ..usual, mist }

  var orders = PerDevice {
    heat: inputs.override_or(:heat, wanted.heat),
    vents: inputs.override_or(:vents, wanted.vents),
    shade: inputs.override_or(:shade, wanted.shade),
    mist: inputs.override_or(:mist, wanted.mist),
  }

  if inputs.outdoors.is_high_wind() { orders.vents = Choice { level: 0, reason: :wind_lock } }
  if situation.dew.risk == :flagged { orders.mist = Choice { level: 0, reason: :dew_lock } }
  Decision {
    inputs,
    vote,
    stillness,
    situation,
    wanted,
    least_run: memory.least_run.next(inputs.minute, memory.wanted.mist, mist),
    orders,
    guess_alert: alert,
  }
}

// Whether this is what's decided from its own inputs, with this memory.
pub spec fn Decision.follows(self, memory: Memory) -> Bool {
  decide(@inputs, memory) returns _ and identical(self, decide(@inputs, memory))
}

fn Inputs.override_or(self, device: Device, wanted: Choice) -> Choice {
  override = in_force(@overrides, device, @minute) else return wanted
  Choice { level: override.level, reason: :overridden(override.until) }
}

pub fn Decision.memory(self) -> Memory {
  claim result.vote == @vote and result.risk == @situation.dew.risk
  claim result.stillness == @stillness and result.leaf == @situation.dew.unrounded_leaf
  claim result.wanted == @wanted and result.shade == @orders.shade.level
  claim result.least_run == @least_run and result.guess_alert == @guess_alert

  Memory {
    vote: @vote,
    stillness: @stillness,
    risk: @situation.dew.risk,
    leaf: @situation.dew.unrounded_leaf,
    wanted: @wanted,
    least_run: @least_run,
    shade: @orders.shade.level,
    guess_alert: @guess_alert,
  }
}

// An outvoted sensor has no say: put any other outvoted reading in its place, and the orders are
// the same, as is all that's remembered for later minutes.
pub proof fn outvoted_reading_changes_nothing(
  inputs: Inputs,
  other: Readings,
  odd: Sensor,
  memory: Memory,
) {
  require inputs.readings.outvote(odd) and other.outvote(odd)
  require every sensor: Sensor {
    sensor == odd or other.from(sensor) == inputs.readings.from(sensor)
  }

  claim if decide(inputs, memory) returns first {
    if decide(Inputs { ..inputs, readings: other }, memory) returns second {
      first.orders == second.orders and first.memory() == second.memory()
    }
  }
}

// Nor has a sensor that's still on probation, though it may no longer be outvoted. Whether its
// reading moves isn't remembered either.
pub proof fn left_out_reading_changes_no_order(
  inputs: Inputs,
  other: Readings,
  odd: Sensor,
  memory: Memory,
) {
  require every sensor: Sensor {
    sensor == odd or other.from(sensor) == inputs.readings.from(sensor)
  }

  claim if decide(inputs, memory) returns first {
    if decide(Inputs { ..inputs, readings: other }, memory) returns second {
      if first.vote.left_out == odd and second.vote.left_out == odd {
        first.situation == second.situation
          and first.orders == second.orders
          and first.stillness == second.stillness
      }
    }
  }
}

// From its stated minute on, an override might as well not be there.
pub proof fn ended_override_changes_nothing(inputs: Inputs, without: Overrides, memory: Memory) {
  require every device: Device {
    if inputs.overrides.get(device) is some(override) and override.until <= inputs.minute {
      without.get(device) is none
    } else {
      without.get(device) == inputs.overrides.get(device)
    }
  }

  claim if decide(inputs, memory) returns first {
    if decide(Inputs { ..inputs, overrides: without }, memory) returns second {
      first.orders == second.orders
    }
  }
}
