import ../control/voting { Sensor }
import ../experiments
import ../helpers { acknowledge, entries_about_alarms, set_limits }
import ../journal { Kind }
import ../units { Tenths }
import ../week { Week }

test "alarms that were raised together are listed west to east, and then cold, hot, guessing" {
  var week = Week(0, [])
  for crop in [Crop.lettuce, :tomatoes] {
    for sensor in Sensor.all { week.act(crop, :freeze(sensor)) }
  }

  week.go_to(46)
  set_limits(edit week, :lettuce, 40, 45)
  set_limits(edit week, :tomatoes, 0, 5)
  week.go_to(60)
  standing = week.board_at(60).alarms()
  expect standing.all(one => one.raised == 60)
  expect standing.map(one => one.title())
    == ["Tomatoes: too hot", "Tomatoes: guessing", "Lettuce: too cold", "Lettuce: guessing"]
}

test "a bay can have all four alarms, and acknowledging quiets just one" {
  var week = Week(clock.at(:monday, 20), experiments.fool_the_vote.actions())
  set_limits(edit week, :cucumbers, 16, 21)
  week.go_to(week.now + 14)
  acknowledge(edit week, :cucumbers, :cold)
  expect week.board_at(week.now)
      .alarms()
      .filter(one => one.crop == :cucumbers)
      .map(one => (one.trouble, one.is_ringing()))
    == [(:guessing, true), (:left_out, true), (:hot, true), (:cold, false)]
}

test "the sensor alarm comes after guessing in a tie" {
  var week = Week(clock.at(:monday, 10, 33), [])
  week.act(:tomatoes, :freeze(:a))
  week.act(:tomatoes, :freeze(:c))
  week.go_to(clock.at(:monday, 11, 33))
  expect week.board_at(week.now).alarms().map(one => (one.trouble, one.raised))
    == [(:guessing, week.now), (:left_out, week.now)]
}

// The rest of this file is a plain model, which looks back over the week and keeps no counts.

fn temperature_for(week: Week, crop: Crop, trouble: Trouble, minute: Int) -> Tenths {
  bay = week.at(minute).bay(crop)
  if not bay.decision.situation.is_guessing() { return bay.belief().temperature }
  Sensor.all
    .map(sensor => bay.reading(sensor).temperature)
    .sorted()[if trouble == :cold { 0 } else { 2 }]
}

fn is_bad(week: Week, crop: Crop, trouble: Trouble, minute: Int) -> Bool {
  var low = F64(crop.coolest) - 2.0, high = F64(crop.warmest) + 2.0
  for action in week.actions {
    if action.minute <= minute and action.change is :alarms(:set_limits(set)) {
      (low, high) = (F64(set.low), F64(set.high))
    }
  }

  temperature = F64(temperature_for(week, crop, trouble, minute))
  if trouble == :cold { temperature < low } else { temperature > high }
}

// Returns the minutes and kinds of the entries that the journal should have.
fn expect_as_modeled(week: Week, crop: Crop, trouble: Trouble) -> List<(Int, Kind)> {
  var bad = List<Bool>(), seen = List<Tenths>(), notes = List<(Int, Kind)>()
  var out = List<Bool>(), raised: Int? = none, acknowledged: Int? = none
  for minute in 0..=week.now {
    bad.push(is_bad(week, crop, trouble, minute))
    out.push(week.at(minute).bay(crop).decision.vote.left_out is not none)
    temperature = temperature_for(week, crop, trouble, minute)
    is_alerted = week.at(minute).bay(crop).has_guess_alert()
    (raises, clears) = if trouble == :guessing {
      (is_alerted, not is_alerted)
    } else if trouble == :left_out {
      (minute >= 239 and not out[minute - 239..].has(false), not out[minute])
    } else {
      (
        minute >= 14 and not bad[minute - 14..].has(false),
        minute >= 29 and not bad[minute - 29..].has(true),
      )
    }

    if raises and raised is none {
      raised = minute
      seen.clear()
      notes.push((minute, :alert))
    } else if clears and raised is not none {
      (raised, acknowledged) = (none, none)
      notes.push((minute, :clear))
    } else if acknowledged is some(since) {
      rise = temperature - temperature_for(week, crop, trouble, since)
      if minute == since + 240
          or (trouble == :cold and rise <= -3.0)
          or (trouble == :hot and rise >= 3.0) {
        acknowledged = none
        notes.push((minute, :alert))
      }
    }

    is_asked = week.actions.any(
      action => action.minute == minute
        and action.change is :alarms(:acknowledge(which, _))
        and which == trouble
    )
    if is_asked and raised is not none and acknowledged is none {
      acknowledged = minute
      notes.push((minute, :grower))
    }

    found = week.board_at(minute).alarm(crop, trouble)
    expect found?.raised == raised and found?.quiet?.since == acknowledged
    if found is some(standing) and trouble is :cold | :hot {
      seen.push(temperature)
      expect standing.worst == if trouble == :cold { seen.min() } else { seen.max() }
    }
  }

  notes
}

type Pause = Int where 0 <= it <= 120
type Low = Int where 10 <= it <= 30
type Meddling = limits(Low) | acknowledge | freeze(Sensor) | drift(Sensor) | repair(Sensor) | jam
type Steps = List<(Meddling, Pause)> where 4 <= it.size <= 12

test "whatever the grower does, the alarms match the model, and alter nothing in the greenhouse" (
  crop: Crop,
  steps: Steps,
) {
  set_time_limit(120s)
  var week = Week(clock.at(:monday, 5), [])
  for (meddling, pause) in steps {
    match meddling {
      :limits(low) => set_limits(edit week, crop, low, low + 5)
      :acknowledge => for standing in week.board_at(week.now).alarms() {
        if standing.crop == crop { acknowledge(edit week, crop, standing.trouble) }
      }
      :freeze(sensor) => week.act(crop, :freeze(sensor))
      :drift(sensor) => week.act(crop, :drift(sensor))
      :repair(sensor) => week.act(crop, :repair(sensor))
      :jam => week.act(crop, :jam)
    }

    week.go_to(week.now + pause)
  }

  week.go_to(week.now + 240)
  settings = week.actions
    .filter(action => action.change is :alarms(:set_limits(_)))
    .map(action => (Int(action.minute), Kind.grower))
  expected = settings + Trouble.all.flat_map(trouble => expect_as_modeled(week, crop, trouble))
  written = entries_about_alarms(week).filter(entry => entry.crop == crop)
  expect written.map(entry => (Int(entry.minute), entry.kind)) == expected.sorted_by(note => note.0)

  without = Week(week.now, week.actions.filter(action => action.change is not :alarms(_)))
  expect without.at(week.now) == week.at(week.now)
}
