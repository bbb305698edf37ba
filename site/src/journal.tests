import ./clock { at }
import ./control/voting { Sensor }
import ./experiments
import ./helpers { acknowledge, entries_about_alarms, set_limits }
import ./week { Week }

fn guess_entries(week: Week) -> List<(Text, Crop?, Kind)> {
  entries_about_alarms(week)
    .filter(entry => entry.text.contains("guessing"))
    .map(entry => (clock.stamp(entry.minute), entry.crop, entry.kind))
}

fn is_guessing(week: Week, crop: Crop, minute: Int) -> Bool {
  week.at(minute).bay(crop).decision.situation.is_guessing()
}

fn fool_the_vote(until: Minute) -> Week { Week(until, experiments.fool_the_vote.actions()) }

test "left alone, the controller never guesses" {
  expect guess_entries(Week(clock.last_minute, [])).is_empty()
}

test "a repair stops the guessing at once, and only the all clear waits" {
  repair = at(:monday, 18)
  var week = fool_the_vote(repair)
  week.act(:cucumbers, :repair(:a))
  week.act(:cucumbers, :repair(:b))
  week.go_to(at(:monday, 23))
  expect is_guessing(week, :cucumbers, repair - 1) and not is_guessing(week, :cucumbers, repair)
  expect guess_entries(week)
    == [("Mon 14:55", :cucumbers, :alert), ("Mon 18:30", :cucumbers, :clear)]
}

test "the mist waits for the all clear, whether or not the alarm was acknowledged" {
  var week = fool_the_vote(at(:monday, 15, 30))
  if each(false, true) { acknowledge(edit week, :cucumbers, :guessing) }
  week.act(:cucumbers, :repair(:a))
  week.act(:cucumbers, :repair(:b))
  week.go_to(at(:monday, 16))
  for minute in at(:monday, 15, 30)..=week.now {
    bay = week.at(minute).bay(:cucumbers)
    expect bay.has_guess_alert() == (minute < week.now)
    expect (bay.running.mist > 0) == (minute == week.now)
  }
}

test "a minute's break in the guessing brings neither an all clear nor a second alert" {
  var week = Week(at(:monday, 11), [])
  week.act(:tomatoes, :drift(:a))
  week.go_to(at(:tuesday, 7))
  pause = at(:monday, 18, minutes: 49)
  for minute in at(:monday, 11)..at(:tuesday, 6) {
    expect is_guessing(week, :tomatoes, minute)
      == (at(:monday, 12, minutes: 19) <= minute < at(:monday, 19, minutes: 43) and minute != pause)
  }

  expect guess_entries(week) == [
    ("Mon 12:19", :tomatoes, :alert),
    ("Mon 20:13", :tomatoes, :clear),
    ("Tue 06:19", :tomatoes, :alert),
  ]
}

test "a grower who ignores the alert still loses the crop" {
  week = fool_the_vote(clock.last_minute)
  expect week.at(week.now).bay(:cucumbers).truth.climate.mold > 99.0
}

fn alarm_notes(week: Week, crop: Crop) -> List<Text> {
  entries_about_alarms(week)
    .filter(entry => entry.crop == crop)
    .map(entry => "{clock.stamp(entry.minute)} {entry.place()} {entry.kind.label}: {entry.text}")
}

test "an alarm rings again each time that it's 3 °C worse, but not while it's left ringing" {
  var week = Week(at(:monday, 21, 22), experiments.jam_before_the_frost.actions())
  acknowledge(edit week, :seedlings, :cold)
  week.go_to(at(:monday, 23, 39))
  acknowledge(edit week, :seedlings, :cold)
  week.go_to(at(:tuesday, 9))
  again = "Seedlings Alert: It's worse than when it was acknowledged, so the cold alarm rings again"
  expect alarm_notes(week, :seedlings) == [
    "Mon 21:22 Seedlings Alert: Too cold, at 15.5 °C against a limit of 16 °C.",
    "Mon 21:22 Seedlings You: The cold alarm was acknowledged.",
    "Mon 23:39 {again}, at 12.5 °C against a limit of 16 °C.",
    "Mon 23:39 Seedlings You: The cold alarm was acknowledged.",
    "Tue 02:26 {again}, at 9.5 °C against a limit of 16 °C.",
    "Tue 08:38 Seedlings All clear: The cold alarm cleared, after 30 min within its limit.",
  ]
}

test "a guess rings again after 4 hours, and a chill behind it names its sensor" {
  var week = fool_the_vote(at(:monday, 14, 55))
  acknowledge(edit week, :cucumbers, :guessing)
  week.go_to(at(:monday, 20))
  expect alarm_notes(week, :cucumbers) == [
    "Mon 14:55 Cucumbers Alert: The controller is guessing, because sensors A and B haven't moved for 1 h or more and seem stuck.",
    "Mon 14:55 Cucumbers You: The guessing alarm was acknowledged.",
    "Mon 18:55 Cucumbers Alert: The guessing alarm still stands after 4 h, and rings again.",
    "Mon 19:04 Cucumbers Alert: The bay has had a sensor left out for 4 h. Sensor C is out, and either it's wrong or A and B both are.",
    "Mon 19:08 Cucumbers Alert: Too cold, at 15.0 °C against a limit of 16 °C. That's sensor C's reading, since the belief is only a guess.",
  ]
}

test "heat behind a guess names its sensor too" {
  var week = Week(at(:saturday, 9), [])
  week.act(:lettuce, :freeze(:a))
  week.act(:lettuce, :freeze(:b))
  week.go_to(at(:saturday, 10, 36))
  expect alarm_notes(week, :lettuce).last()
    == "Sat 10:36 Lettuce Alert: Too hot, at 26.0 °C against a limit of 25 °C. That's sensor C's reading, since the belief is only a guess."
}

test "the sensor alarm names the one that's out each time that it rings" {
  var week = Week(at(:tuesday, 21), [])
  week.act(:cucumbers, :drift(:b))
  week.go_to(at(:wednesday, 13))
  acknowledge(edit week, :cucumbers, :left_out)
  week.go_to(at(:wednesday, 17))
  expect alarm_notes(week, :cucumbers).filter(note => note.contains(" sensor ")) == [
    "Wed 02:13 Cucumbers Alert: The bay has had a sensor left out for 4 h. Sensor A is out, and either it's wrong or B and C both are.",
    "Wed 13:00 Cucumbers You: The sensor alarm was acknowledged.",
    "Wed 17:00 Cucumbers Alert: The sensor alarm still stands after 4 h, and rings again. Sensor B is out, and either it's wrong or A and C both are.",
  ]
  expect alarm_notes(week, :tomatoes)[1]
    == "Mon 20:50 Tomatoes All clear: The sensor alarm cleared, since all three sensors count."
}

test "limits that take back an alarm in its first minute take back its entries too" {
  var week = Week(at(:monday, 21, 22), experiments.jam_before_the_frost.actions())
  acknowledge(edit week, :seedlings, :cold)
  set_limits(edit week, :seedlings, 5, 28)
  expect alarm_notes(week, :seedlings)
    == ["Mon 21:22 Seedlings You: The alarm limits were set to 5 and 28 °C."]
}

// The rest of this file works the guesses out again from the readings and the vote, with no memory.

fn should_guess(week: Week, crop: Crop, now: Int) -> Bool {
  bay = week.at(now).bay(crop)
  counting = Sensor.all.filter(sensor => bay.decision.vote.left_out != sensor)
  two_agree = counting.any(
    one => counting.any(other => one != other and bay.decision.inputs.readings.agree(one, other))
  )
  not two_agree or counting.count(sensor => has_stood_still(week, crop, sensor, now)) >= 2
}

fn has_stood_still(week: Week, crop: Crop, sensor: Sensor, now: Int) -> Bool {
  if now < 60 { return false }
  latest = week.at(now).bay(crop).reading(sensor)
  for minute in now - 60..=now {
    bay = week.at(minute).bay(crop)
    if bay.decision.vote.left_out == sensor or bay.reading(sensor) != latest { return false }
  }

  true
}

type Pause = Int where 0 <= it <= 120
type Meddling = freeze | drift | repair
type Steps = List<(Pause, Meddling, Sensor)> where 2 <= it.size <= 12

test "however sensors are broken and mended, each spell of guessing has one alert and all clear" (
  crop: Crop,
  steps: Steps,
) {
  set_time_limit(120s)
  var week = Week(at(:monday, 6), [])
  for (pause, meddling, sensor) in steps {
    week.act(crop, match meddling {
      :freeze => :freeze(sensor)
      :drift => :drift(sensor)
      :repair => :repair(sensor)
    })

    week.go_to(week.now + pause)
  }

  var expected = List<(Text, Crop?, Kind)>(), all_clear_due: Int? = none
  for minute in 0..=week.now {
    expect is_guessing(week, crop, minute) == should_guess(week, crop, minute)
    if is_guessing(week, crop, minute) {
      if all_clear_due is none { expected.push((clock.stamp(minute), crop, :alert)) }
      all_clear_due = minute + 1 + 30
    } else if all_clear_due == minute {
      expected.push((clock.stamp(minute), crop, :clear))
      all_clear_due = none
    }

    expect all_clear_due is none or week.at(minute).bay(crop).running.mist == 0
  }

  expect guess_entries(week).filter(entry => entry.1 == crop) == expected
}
