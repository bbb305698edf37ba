import ../clock { Minute, at }
import ../experiments
import ../explain
import ../week { Week }
import ../world/greenhouse { Event }
import ../units { Tenths }
import ./controller { Decision, Inputs, Memory }
import ./crops { Crop }
import ./equipment { PerDevice }
import ./outdoors { Outdoors }
import ./overrides { Override, no_overrides }
import ./voting { Reading, Readings }

// The level that a bay's mist is running at in one minute, and each change to it until another.
fn mist(week: Week, crop: Crop, from: Minute, until: Minute) -> Text {
  var changes = List<Text>()
  for minute in from..=until {
    level = week.at(minute).bay(crop).running.mist
    if minute == from or level != week.at(minute - 1).bay(crop).running.mist {
      changes.push("{clock.time_text(minute)} {level}%")
    }
  }

  changes.join(", ")
}

fn friday(hours: Int, minutes: Int) -> Minute { at(:friday, hours, minutes: minutes) }

fn jammed_shut(until: Minute) -> Week {
  Week(until, [Event { minute: at(:thursday, 12), crop: :tomatoes, change: :jam }])
}

// The length of each of the bay's runs that has ended.
fn run_lengths(week: Week, crop: Crop) -> List<Int> {
  var lengths = List<Int>(), length = 0
  for minute in 0..=week.now {
    if week.at(minute).bay(crop).running.mist > 0 {
      length += 1
    } else if length > 0 {
      lengths.push(length)
      length = 0
    }
  }

  lengths
}

test "left alone, no run needs finishing" {
  week = Week(clock.last_minute, [])
  for crop in Crop.all {
    for minute in 0..=week.now {
      expect week.at(minute).bay(crop).decision.wanted.mist.reason is not :finishing(_)
    }
  }
}

test "behind a vent that's jammed shut, each short run finishes at 20%" {
  week = jammed_shut(clock.last_minute)
  expect mist(week, :tomatoes, friday(9, 32), friday(10, 29))
    == "09:32 0%, 09:33 100%, 09:42 20%, 09:48 0%, 10:14 100%, 10:20 20%, 10:29 0%"
  expect run_lengths(week, :tomatoes).min() == 15

  noted = week.entries_so_far()
    .filter(entry => friday(9, 32) <= entry.minute <= friday(10, 13))
    .filter(entry => entry.crop == Crop.tomatoes and entry.text.starts_with("Mist"))
    .map(entry => (clock.time_text(entry.minute), entry.text.cut('.').0))
  expect noted == [("09:33", "Mist 100%"), ("09:48", "Mist off")]
}

test "the usual rules can take a finishing run back, and its 15 minutes don't begin anew" {
  var week = jammed_shut(friday(9, 42))
  week.act(:tomatoes, :unjam)
  week.go_to(friday(9, 48))
  expect mist(week, :tomatoes, friday(9, 33), week.now)
    == "09:33 100%, 09:42 20%, 09:44 100%, 09:46 20%, 09:48 0%"
}

test "a run is finished for just the minutes that it lacks" {
  week = Week(friday(12, 37), experiments.jam_before_the_frost.actions())
  expect mist(week, :seedlings, friday(9, 0), friday(9, 16))
    == "09:00 0%, 09:01 100%, 09:08 20%, 09:16 0%"
  expect mist(week, :seedlings, friday(11, 51), week.now)
    == "11:51 0%, 11:52 100%, 12:06 20%, 12:07 0%, 12:21 100%, 12:37 0%"
}

test "a run that's already under 20% finishes at its own level" {
  evening = at(:tuesday, 18)
  var week = Week(evening, [])
  week.act(:tomatoes, :override(:vents, Override { level: 100, until: evening + 15 }))
  week.go_to(evening + 27)
  expect mist(week, :tomatoes, evening + 11, evening + 12) == "18:11 0%, 18:12 40%"
  expect mist(week, :tomatoes, evening + 18, week.now) == "18:18 5%, 18:27 0%"
  expect explain.choice(week.at(evening + 20).bay(:tomatoes), :mist).contains("ends at Tue 18:27")
}

test "an override has no least run" {
  morning = at(:monday, 11)
  var week = Week(morning, [])
  week.act(:tomatoes, :override(:mist, Override { level: 100, until: morning + 5 }))
  week.go_to(morning + 15)
  expect mist(week, :tomatoes, morning - 1, week.now) == "10:59 0%, 11:00 100%, 11:05 0%"
}

test "an override can stop the mist during a run, whose 15 minutes go on beneath it" {
  var week = jammed_shut(friday(9, 42))
  week.act(:tomatoes, :override(:mist, Override { level: 0, until: friday(9, 45) }))
  expect explain.choice(week.at(week.now).bay(:tomatoes), :mist)
    == "You set this until Fri 09:45. The controller would choose 20%."
  week.go_to(friday(9, 48))
  expect mist(week, :tomatoes, friday(9, 33), week.now)
    == "09:33 100%, 09:42 0%, 09:45 20%, 09:48 0%"
}

test "a least run can end after the week does" {
  var week = Week(at(:sunday, 23, minutes: 30), [])
  week.act(:cucumbers, :override(:heat, Override { level: 100, until: week.now + 21 }))
  week.go_to(clock.last_minute)
  expect mist(week, :cucumbers, week.now - 9, week.now - 8) == "23:50 0%, 23:51 40%"
  expect explain.choice(week.at(week.now).bay(:cucumbers), :mist)
    .starts_with("It's finishing its least run, which ends at 00:06 next Monday.")
}

fn saturday(hours: Int, minutes: Int) -> Minute { at(:saturday, hours, minutes: minutes) }

fn splitting_vote(until: Minute) -> Week {
  Week(until, [Event { minute: at(:monday, 11), crop: :lettuce, change: :freeze(:c) }])
}

test "a vote that keeps splitting leaves the mist off until its all clear" {
  week = splitting_vote(saturday(19, 55))
  expect mist(week, :lettuce, saturday(16, 14), week.now - 1) == "16:14 0%"
  expect [saturday(16, 13), week.now].all(minute => week.at(minute).bay(:lettuce).running.mist > 0)
  expect explain.choice(week.at(saturday(16, 15)).bay(:lettuce), :mist)
    == "It would mist, but it's waiting until Sat 16:45, for the all clear after its last guess. Short bursts wear out the pump."
}

test "an override can still mist during the wait" {
  var week = splitting_vote(saturday(16, 20))
  week.act(:lettuce, :override(:mist, Override { level: 100, until: saturday(16, 25) }))
  week.go_to(saturday(16, 44))
  expect mist(week, :lettuce, saturday(16, 14), week.now) == "16:14 0%, 16:20 100%, 16:25 0%"
}

// The rest of this file gives the tomatoes' controller made-up readings. Its sensors are `spread`
// degrees apart.
table Air      | temperature: Tenths | humidity: Tenths | spread: Tenths {
  hot          | 27.5                | 55.0             | 0.0
  warm         | 26.0                | 55.0             | 0.0
  mild         | 24.0                | 60.0             | 0.0
  dry          | 24.0                | 45.0             | 0.0
  nearly_moist | 24.0                | 57.0             | 0.0
  damp         | 24.0                | 90.0             | 0.0
  wet          | 24.0                | 99.0             | 0.0
  split        | 24.0                | 60.0             | 3.0
  split_damp   | 24.0                | 90.0             | 3.0
}

type Length = Int where 1 <= it <= 16

fn decisions(spells: [(Air, Int)]) -> List<Decision> {
  var made = List<Decision>()
  for (air, length) in spells {
    readings = Readings {
      a: Reading { temperature: air.temperature - air.spread, humidity: air.humidity },
      b: Reading { temperature: air.temperature, humidity: air.humidity },
      c: Reading { temperature: air.temperature + air.spread, humidity: air.humidity },
    }

    for _ in 0..length {
      inputs = Inputs {
        minute: made.size,
        crop: :tomatoes,
        readings,
        outdoors: Outdoors { sun: 200, cloud: 50 },
        overrides: no_overrides,
      }

      made.push(controller.decide(inputs, made.last()?.memory() else Memory {}))
    }
  }

  made
}

// Each level that the mist is ordered to in turn, and for how many minutes.
fn levels(spells: [(Air, Int)]) -> List<(Int, Int)> {
  var found = List<(Int, Int)>()
  for decision in decisions(spells) {
    level = decision.orders.mist.level
    if found.last()?.0 == level { found[found.size - 1].1 += 1 } else { found.push((level, 1)) }
  }

  found
}

expect [Air.damp, :split_damp, :wet].map(air => decisions([(air, 1)])[0].situation.dew.risk)
  == [:damp, :damp, :flagged]

test "a run is finished when the air is cool or moist enough, or dew is near" {
  expect levels([(:hot, 2), (:mild, 20)]) == [(100, 2), (20, 13), (0, 7)]
  expect levels([(:dry, 2), (:mild, 20)]) == [(65, 2), (20, 13), (0, 7)]
  expect levels([(:hot, 2), (:damp, 20)]) == [(100, 2), (20, 13), (0, 7)]
}

test "air that would keep mist on, but not start it, doesn't take a finishing run back" {
  expect levels([(:hot, 1), (:warm, 1), (:mild, 1), (:warm, 13)]) == [(100, 2), (20, 13), (0, 1)]
}

test "a run that's taken back as its 15 minutes end gets no more, but the next needs no rest" {
  expect levels([(:hot, 1), (:mild, 14), (:hot, 1), (:mild, 1), (:hot, 1), (:mild, 15)])
    == [(100, 1), (20, 14), (100, 1), (0, 1), (100, 1), (20, 14), (0, 1)]
}

test "a guess or a flag ends a run for good, even a guess while dew is near" {
  ending = each(Air.split, :split_damp, :wet)
  rest = if ending == :wet { 2 } else { 30 }
  expect levels([(:hot, 1), (:mild, 1), (ending, 1), (:mild, rest), (:hot, 1), (:mild, 15)])
    == [(100, 1), (20, 1), (0, 1 + rest), (100, 1), (20, 14), (0, 1)]
}

test "at the all clear, the mist is judged as off, and a run that starts then is a whole one" {
  expect levels([(:hot, 1), (:split, 1), (:hot, 30), (:warm, 1)]) == [(100, 1), (0, 32)]
  expect levels([(:hot, 1), (:split, 1), (:hot, 31), (:mild, 15)])
    == [(100, 1), (0, 31), (100, 1), (20, 14), (0, 1)]
}

test "sensors that come to seem stuck end a run too" {
  var memory = decisions([(:mild, 58)])[57].memory()
  memory.wanted.mist = Choice { level: 100, reason: :hot }
  memory.least_run = LeastRun { until: 72 }
  inputs = decisions([(:mild, 1)])[0].inputs
  for minute in 58..=60 {
    decision = controller.decide(Inputs { ..inputs, minute }, memory)
    expect decision.orders.mist.level == if minute < 60 { 20 } else { 0 }
    memory = decision.memory()
  }
}

test "the controller agrees with a plain reading of the rules" (spells: List<(Air, Length)>) {
  var usual: plan.Plan = equipment.for_all(Choice {}), chosen = 0, minutes_on = 0, all_clear = 0
  for decision in decisions(spells.map(((air, length)) => (air, Int(length)))) {
    situation = decision.situation

    // These are the usual rules, to which mist that's finishing or waiting is off.
    usual = plan.make(situation, usual)
    if situation.is_split or situation.has_stuck_pair { all_clear = decision.inputs.minute + 31 }
    is_waiting = usual.mist.level > 0 and decision.inputs.minute < all_clear
    if is_waiting { usual.mist = Choice {} }

    is_safe = not (situation.is_split or situation.has_stuck_pair or situation.dew.risk == :flagged)
    is_finishing = usual.mist.level == 0 and 0 < minutes_on < 15 and is_safe
    chosen = if is_finishing { min(20, chosen) } else { usual.mist.level }
    minutes_on = if chosen > 0 { minutes_on + 1 } else { 0 }

    end = decision.inputs.minute + 16 - minutes_on
    expected = if is_finishing {
      Choice { level: chosen, reason: :finishing(end) }
    } else if is_waiting {
      Choice { reason: :waiting(all_clear) }
    } else {
      usual.mist
    }

    expect decision.wanted == PerDevice { ..usual, mist: expected }
  }
}
