import ../clock { Minute, at }
import ../experiments
import ../explain
import ../week { Week }
import ../world/greenhouse { Event }
import ./crops { Crop }
import ./overrides { Override }

// The level that a bay's mist is running at in one minute, and each change to it until another.
fn mist(week: Week, crop: Crop, from: Minute, until: Minute) -> Text {
  var changes = List<Text>()
  for minute in from..=until {
    level = week.at(minute).bay(crop).running.mist
    if minute == from or level != week.at(minute - 1).bay(crop).running.mist {
      changes.push("{clock.time_text(minute)} {level}%")
    }
  }

  changes.join(", ")
}

fn friday(hours: Int, minutes: Int) -> Minute { at(:friday, hours, minutes: minutes) }

fn jammed_shut(until: Minute) -> Week {
  Week(until, [Event { minute: at(:thursday, 12), crop: :tomatoes, change: :jam }])
}

// The length of each of the bay's runs that has ended.
fn run_lengths(week: Week, crop: Crop) -> List<Int> {
  var lengths = List<Int>(), length = 0
  for minute in 0..=week.now {
    if week.at(minute).bay(crop).running.mist > 0 {
      length += 1
    } else if length > 0 {
      lengths.push(length)
      length = 0
    }
  }

  lengths
}

test "left alone, no run needs finishing, and the mold is as it was" {
  week = Week(clock.last_minute, [])
  for crop in Crop.all {
    for minute in 0..=week.now {
      expect week.at(minute).bay(crop).decision.wanted.mist.reason is not :finishing(_)
    }
  }

  expect Crop.all.map(crop => week.at(week.now).bay(crop).truth.climate.mold.to_fixed(2))
    == ["1.25", "3.75", "4.10", "4.15"]
}

test "behind a vent that's jammed shut, each short run finishes at 20%" {
  week = jammed_shut(clock.last_minute)
  expect mist(week, :tomatoes, friday(9, 32), friday(10, 29))
    == "09:32 0%, 09:33 100%, 09:42 20%, 09:48 0%, 10:14 100%, 10:20 20%, 10:29 0%"
  expect run_lengths(week, :tomatoes).min() == 15

  noted = week.entries_so_far()
    .filter(entry => friday(9, 32) <= entry.minute <= friday(10, 13))
    .filter(entry => entry.crop == Crop.tomatoes and entry.text.starts_with("Mist"))
    .map(entry => (clock.time_text(entry.minute), entry.text.cut('.').0))
  expect noted == [("09:33", "Mist 100%"), ("09:48", "Mist off")]
}

test "the usual rules can take a finishing run back, and its 15 minutes don't begin anew" {
  var week = jammed_shut(friday(9, 42))
  week.act(:tomatoes, :unjam)
  week.go_to(friday(9, 48))
  expect mist(week, :tomatoes, friday(9, 33), week.now)
    == "09:33 100%, 09:42 20%, 09:44 100%, 09:46 20%, 09:48 0%"
}

test "a run is finished for just the minutes that it lacks" {
  week = Week(friday(12, 37), experiments.all[1].actions())
  expect mist(week, :seedlings, friday(9, 0), friday(9, 16))
    == "09:00 0%, 09:01 100%, 09:08 20%, 09:16 0%"
  expect mist(week, :seedlings, friday(11, 51), week.now)
    == "11:51 0%, 11:52 100%, 12:06 20%, 12:07 0%, 12:21 100%, 12:37 0%"
}

test "a run that's already under 20% finishes at its own level" {
  evening = at(:tuesday, 18)
  var week = Week(evening, [])
  week.act(:tomatoes, :override(:vents, Override { level: 100, until: evening + 15 }))
  week.go_to(evening + 27)
  expect mist(week, :tomatoes, evening + 11, evening + 12) == "18:11 0%, 18:12 40%"
  expect mist(week, :tomatoes, evening + 18, week.now) == "18:18 5%, 18:27 0%"
  expect explain.choice(week.at(evening + 20).bay(:tomatoes), :mist).contains("ends at Tue 18:27")
}

test "an override has no least run" {
  morning = at(:monday, 11)
  var week = Week(morning, [])
  week.act(:tomatoes, :override(:mist, Override { level: 100, until: morning + 5 }))
  week.go_to(morning + 15)
  expect mist(week, :tomatoes, morning - 1, week.now) == "10:59 0%, 11:00 100%, 11:05 0%"
}
