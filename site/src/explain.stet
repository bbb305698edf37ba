// The controller's reasons, in a grower's words. Every figure comes from the decision itself.
import ./clock
import ./control/controller { Decision }
import ./control/dew
import ./control/equipment { Device }
import ./control/misting { least_minutes }
import ./control/outdoors { high_wind }
import ./control/plan { Reason, Situation }
import ./control/stillness { Stillness, stuck_minutes }
import ./control/voting { Sensor }
import ./units { Percent }
import ./world/bay { Bay }

pub table level_text(device: Device, level: Percent) -> Text {
  :vents | 0 => "Shut"
  _      | 0 => "Off"
  _      | _ => "{level}%"
}

// Why a device is doing what it's doing.
pub fn choice(bay: Bay, device: Device) -> Text {
  order = bay.decision.orders.get(device)
  var text = if device == :vents and bay.is_jammed() {
    jammed_vent(bay)
  } else {
    because(bay.decision.situation, device, order.reason)
  }

  if order.reason is :overridden(_) {
    wanted = bay.decision.wanted.get(device).level
    text += " The controller would choose {level_text(device, wanted).lower_ascii()}."
  } else if bay.override_of(device) is some(override) {
    text += " Your override gives way, and still ends at {clock.stamp(override.until)}."
  }

  text
}

// `because` tells an order as it's carried out, which a jammed vent's isn't.
fn jammed_vent(bay: Bay) -> Text {
  (situation, order) = (bay.decision.situation, bay.decision.orders.vents)
  place: Text = if bay.running.vents == 0 { "shut" } else { "at {bay.running.vents}%" }
  goal: Text = if order.level == 0 { "shut" } else { "to {order.level}%" }
  cause = match order.reason {
    :idle => "the air, at {situation.air.temperature} °C, needs neither cooling nor drying"
    :hot => "the air is hot, at {situation.air.temperature} °C"
    :drying => "the air is damp, and leaves are {margin_text(situation.dew)}"
    :overridden(until) => "of your override, which ends at {clock.stamp(until)}"
    :wind_lock => "the wind is {situation.outdoors.wind} km/h, and {high_wind} or more latches even a jammed vent"
    :cold
      | :strong_sun
      | :night_screen
      | :dry_air
      | :near_dew
      | :split_vote
      | :stuck_sensors
      | :waiting(_)
      | :finishing(_)
      | :dew_lock => panic("a vent has another device's reason")
  }

  "The motor is jammed, and the vent is stuck {place}. It's ordered {goal} because {cause}."
}

fn because(situation: Situation, device: Device, reason: Reason) -> Text {
  Situation { air, outdoors, .. } = situation
  leaves = margin_text(situation.dew)
  match reason {
    :idle => idle_because(situation, device)
    :cold =>
      "The air is {air.temperature} °C, so it's warming the bay toward {situation.heat_until()} °C."
    :hot if device == :mist =>
      "The air is {air.temperature} °C, so mist is cooling it toward {situation.cool_until()} °C."
    :hot => "The air is {air.temperature} °C, so it's venting toward {situation.vent_until()} °C."
    :drying if device == :heat => "Leaves are {leaves}, so it's warming them."
    :drying => "Leaves are {leaves}, so it's letting damp air out."
    :strong_sun => "The sun is {outdoors.sun} W/m² and has warmed the bay, so it's shaded until that falls below {situation.strong_sun()}."
    :night_screen =>
      "Dew came close tonight, so the screen keeps the cold sky off the leaves until sunrise."
    :dry_air => "Humidity is {air.humidity}%, so it's misting toward {situation.mist_until()}%."
    :near_dew => "Leaves are {leaves}, which is too close to add water."
    :split_vote => "The sensors don't agree, and it won't add water on a guess."
    :stuck_sensors => "Sensors that it goes by seem stuck, and it won't add water on a guess."
    :waiting(until) => "It would mist, but it's waiting until {clock.end_stamp(until)}, for the all clear after its last guess. Short bursts wear out the pump."
    :finishing(until) => "It's finishing its least run, which ends at {clock.end_stamp(until)}. Runs under {clock.duration_text(least_minutes)} wear out the pump."
    :overridden(until) => "You set this until {clock.stamp(until)}."
    :wind_lock =>
      "The wind is {outdoors.wind} km/h. At {high_wind} or more, every vent is latched shut."
    :dew_lock => "The bay is flagged for condensation, so mist is locked off."
  }
}

fn idle_because(situation: Situation, device: Device) -> Text {
  air = situation.air
  match device {
    :heat if situation.dew.risk != :dry =>
      "The air is {air.temperature} °C, which is too warm to dry with more heat."
    :heat => "The air is {air.temperature} °C. Heat starts below {situation.heat_below()} °C."
    :vents => "The air is {air.temperature} °C. Vents open above {situation.vent_above()} °C."
    :shade => "The sun is {situation.outdoors.sun} W/m². Shade needs {situation.strong_sun()} W/m², and air above {situation.shade_above()} °C."
    :mist => "Humidity is {air.humidity}%. Mist starts below {situation.crop.driest}%."
  }
}

fn margin_text(watch: dew.Watch) -> Text {
  margin = watch.margin()
  if margin == 0.0 { return "at the dew point" }
  "{margin.abs()} °C {if margin > 0.0 { "above" } else { "below" }} the dew point"
}

pub fn dew_watch(watch: dew.Watch) -> Text {
  outlook = if watch.risk == :flagged {
    "The flag clears at {dew.unflag_margin} °C above."
  } else {
    "It flags the bay at {dew.flag_margin} °C above."
  }

  "The controller puts the leaves at {watch.leaf} °C, which is {margin_text(watch)}. {outlook}"
}

pub fn vote(bay: Bay) -> Text {
  decision = bay.decision
  if not decision.situation.has_stuck_pair { return verdict(decision) }
  "{verdict(decision)} {stuck_sensors(decision.stillness)}, so it's only guessing."
}

// Why the controller is guessing, which may be for both causes at once.
pub fn guess(decision: Decision) -> Text {
  var causes = List<Text>()
  if decision.situation.is_split { causes.push("the sensors' vote is split") }
  if decision.situation.has_stuck_pair {
    causes.push("sensors {stuck_sensors(decision.stillness)}")
  }

  "The controller is guessing, because {causes.join(", and ")}."
}

fn stuck_sensors(stillness: Stillness) -> Text {
  require stillness.has_stuck_pair()

  letters =
    Sensor.all.filter(sensor => stillness.seems_stuck(sensor)).map(sensor => sensor.letter())
  last = letters.size - 1
  "{letters[..last].join(", ")} and {letters[last]} haven't moved for {clock.duration_text(stuck_minutes)} or more and seem stuck"
}

fn verdict(decision: Decision) -> Text {
  sensor = decision.vote.left_out else {
    if decision.situation.is_split {
      return "No two sensors agree, so the controller guesses with the middle reading."
    }

    return "No sensor is outvoted, so the controller takes the middle reading."
  }

  (left, right) = sensor.neighbors()
  (odd, others) = (sensor.letter(), "{left.letter()} and {right.letter()}")
  if decision.inputs.readings.outvote(sensor) {
    "{others} agree and {odd} doesn't, so the controller averages those two."
  } else if decision.situation.is_split {
    "{odd} is out, and now {others} disagree too. The controller guesses with their average."
  } else {
    remaining = voting.probation_minutes - decision.vote.minutes_agreeing
    "{odd} lost an earlier vote. It has to agree with {others} for another {clock.duration_text(remaining)} to count again."
  }
}
