// What's worth writing down about a minute, found by comparing it with the one before.
import ./alarms/alarm { Alarm, Quiet, Trouble, quiet_minutes }
import ./alarms/board { Board }
import ./alarms/limits { Limits }
import ./alarms/watches { Side, minutes_out_to_raise, minutes_to_clear }
import ./clock { Minute }
import ./control/crops { Crop }
import ./control/equipment { Device }
import ./control/guess_alert { all_clear_minutes }
import ./control/voting { Sensor }
import ./explain
import ./world/bay { Bay, Change }
import ./world/climate { germination_minutes }
import ./world/greenhouse { Event, Greenhouse, mishaps }

pub table Kind | label: Str {
  choice       | "Choice"
  alert        | "Alert"
  clear        | "All clear"
  hardware     | "Hardware"
  grower       | "You"
}

// An entry with no crop is about every bay.
pub data Entry { minute: Minute, crop: Crop?, kind: Kind, text: Text }

pub fn Entry.place(self) -> Str { @crop?.label else "All bays" }

type Note = (Kind, Text)

pub fn entries(before: Frozen<Greenhouse>?, now: Greenhouse, actions: [Event]) -> List<Entry> {
  minute = now.minute
  var found = changes(mishaps(), minute, :hardware) + changes(actions, minute, :grower)
  if before is some(earlier) {
    if wind_note(earlier.value, now) is some((kind, text)) {
      found.push(Entry { minute, crop: none, kind, text })
    }

    for crop in Crop.all {
      for (kind, text) in bay_notes(earlier.bay(crop), now.bay(crop)) {
        found.push(Entry { minute, crop, kind, text })
      }
    }
  }

  found
}

pub fn alarm_entries(before: Board, now: Board, house: Greenhouse) -> List<Entry> {
  claim every crop: Crop {
    every trouble: Trouble {
      if now.alarm(crop, trouble)?.rang == house.minute { has_alert(result, crop, house.minute) }
    }
  }

  minute = house.minute
  var found = List<Entry>()
  for bays_done, crop in Crop.all {
    invariant every other: Crop {
      every which: Trouble {
        if Int(other) < bays_done and now.alarm(other, which)?.rang == minute {
          has_alert(found, other, minute)
        }
      }
    }

    spec written = found
    for done, trouble in Trouble.all {
      invariant every other: Crop {
        if has_alert(written, other, minute) { has_alert(found, other, minute) }
      }

      invariant every which: Trouble {
        if Int(which) < done and now.alarm(crop, which)?.rang == minute {
          has_alert(found, crop, minute)
        }
      }

      earlier = before.alarm(crop, trouble)
      if now.alarm(crop, trouble) is some(standing) {
        if standing.rang == minute {
          text = ringing_text(earlier, standing, house.bay(crop), now.bay(crop).limits)
          found.push(Entry { minute, crop, kind: :alert, text })
        }

        if standing.quiet?.since == minute {
          text = "The {trouble.word} alarm was acknowledged."
          found.push(Entry { minute, crop, kind: :grower, text })
        }
      } else if earlier is not none {
        found.push(Entry { minute, crop, kind: :clear, text: clear_text(trouble) })
      }
    }
  }

  found
}

pub spec fn has_alert(written: [Entry], crop: Crop, minute: Int) -> Bool {
  any entry in written {
    entry.minute == minute and entry.crop == crop and entry.kind == :alert
  }
}

fn changes(events: [Event], minute: Minute, kind: Kind) -> List<Entry> {
  events
    .filter(event => event.minute == minute)
    .filter_map(event => change_text(event.change)
      .map(text => Entry { minute, crop: event.crop, kind, text }))
}

fn change_text(change: Change) -> Text? {
  match change {
    :override(device, override) =>
      "{device.label} overridden to {override.level}% until {clock.stamp(override.until)}."
    :release(device) => "The {device.name} override was canceled."
    :jam => "The vent motor jammed."
    :unjam => "The vent motor was serviced."
    :freeze(sensor) => "Sensor {sensor.letter()} froze. The controller isn't told."
    :drift(sensor) => "Sensor {sensor.letter()} began to drift. The controller isn't told."
    :repair(sensor) => "Sensor {sensor.letter()} was serviced."
    :alarms(:set_limits(limits)) =>
      "The alarm limits were set to {limits.low} and {limits.high} °C."
    // alarm_entries notes this, if it quiets an alarm.
    :alarms(:acknowledge(_, _)) => none
  }
}

fn wind_note(before: Greenhouse, now: Greenhouse) -> Note? {
  wind = now.outdoors.wind
  match (before.outdoors.is_high_wind(), now.outdoors.is_high_wind()) {
    (false, true) => (:alert, "The wind reached {wind} km/h, and every vent was latched shut.")
    (true, false) => (:clear, "The wind fell to {wind} km/h, and the vents were unlatched.")
    else => none
  }
}

fn bay_notes(before: Bay, now: Bay) -> List<Note> {
  var notes = vote_notes(before, now) + dew_notes(before, now)
  for device in Device.all { notes.append(device_notes(before, now, device)) }
  notes
}

fn vote_notes(before: Bay, now: Bay) -> List<Note> {
  (was_out, is_out) = (before.decision.vote.left_out, now.decision.vote.left_out)
  var notes = List<Note>()
  if was_out == is_out { return notes }
  if was_out is some(sensor) {
    notes.push((:clear, "Sensor {sensor.letter()} counts again."))
  }

  if is_out is some(sensor) {
    (odd, belief) = (now.reading(sensor), now.belief())
    notes.push(
      (
        :alert,
        "Sensor {sensor.letter()} was voted out. It read {odd.temperature} °C and {odd.humidity}%, "
          + "against {belief.temperature} °C and {belief.humidity}%.",
      )
    )
  }

  notes
}

fn ringing_text(earlier: Alarm?, ringing: Alarm, bay: Bay, limits: Limits) -> Text {
  match earlier?.quiet {
    none => first_ring_text(ringing.trouble, bay, limits)
    some(quiet) => later_ring_text(ringing, quiet, bay, limits)
  }
}

fn first_ring_text(trouble: Trouble, bay: Bay, limits: Limits) -> Text {
  match trouble {
    :cold => "Too cold, {temperature_against_limit(:cold, bay, limits)}"
    :hot => "Too hot, {temperature_against_limit(:hot, bay, limits)}"
    :guessing => explain.guess(bay.decision)
    :left_out => "The bay has had a sensor left out for {clock.duration_text(minutes_out_to_raise)}. {which_sensor_is_out(bay)}"
  }
}

fn later_ring_text(ringing: Alarm, quiet: Quiet, bay: Bay, limits: Limits) -> Text {
  trouble = ringing.trouble
  again: Text = if ringing.rang == quiet.until() {
    "The {trouble.word} alarm still stands after {clock.duration_text(quiet_minutes)}, and rings again"
  } else {
    "It's worse than when it was acknowledged, so the {trouble.word} alarm rings again"
  }

  match trouble {
    :cold => "{again}, {temperature_against_limit(:cold, bay, limits)}"
    :hot => "{again}, {temperature_against_limit(:hot, bay, limits)}"
    :guessing => "{again}."
    :left_out => "{again}. {which_sensor_is_out(bay)}"
  }
}

fn which_sensor_is_out(bay: Bay) -> Text {
  sensor = bay.decision.vote.left_out else panic("this alarm stands only while a sensor is out")
  (left, right) = sensor.neighbors()
  "Sensor {sensor.letter()} is out, and either it's wrong or {left.letter()} and {right.letter()} both are."
}

fn temperature_against_limit(side: Side, bay: Bay, limits: Limits) -> Text {
  temperature = side.temperature(bay.decision)
  text = "at {temperature} °C against a limit of {side.limit(limits)} °C."
  if not bay.decision.situation.is_guessing() { return text }
  sensor = Sensor.all.first_where(one => bay.reading(one).temperature == temperature)
    else panic("in a guess, an alarm goes by one sensor")
  "{text} That's sensor {sensor.letter()}'s reading, since the belief is only a guess."
}

table clear_text(trouble: Trouble) -> Text {
  :guessing => "The controller stopped guessing {clock.duration_text(all_clear_minutes)} ago."
  :left_out => "The sensor alarm cleared, since all three sensors count."
  _         => "The {trouble.word} alarm cleared, after {clock.duration_text(minutes_to_clear)} within its limit."
}

fn dew_notes(before: Bay, now: Bay) -> List<Note> {
  var notes = List<Note>()
  match (before.is_flagged(), now.is_flagged()) {
    (false, true) => notes.push((:alert, "Flagged for condensation, so mist is locked off."))
    (true, false) => notes.push((:clear, "The condensation flag cleared."))
    else => {}
  }

  if now.truth.climate.wet_for == germination_minutes + 1 {
    notes.push(
      (
        :alert,
        "Leaves have been wet for {clock.duration_text(germination_minutes)}, and mold is growing.",
      )
    )
  }

  notes
}

// A device's level changes all the time, so only its starts and stops are noted.
fn device_notes(before: Bay, now: Bay, device: Device) -> List<Note> {
  var notes = List<Note>()
  if before.override_of(device)?.until == now.truth.minute {
    notes.push((:clear, "The {device.name} override reached its end."))
  }

  level = now.running.get(device)
  if (level == 0) != (before.running.get(device) == 0) {
    notes.push(
      (
        :choice,
        "{device.label} {explain.level_text(device, level).lower_ascii()}. {explain.choice(now, device)}",
      )
    )
  }

  notes
}
