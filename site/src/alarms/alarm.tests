import ../clock { at }
import ../experiments
import ../helpers { acknowledge, set_limits }
import ../week { Week }

// Each alarm that has cleared: when it stood, and the worst temperature of a cold or hot one.
fn history(week: Week) -> List<Text> {
  var found = List<Text>()
  for minute in 1..=week.now {
    for crop in Crop.all {
      for trouble in Trouble.all {
        ended = week.board_at(minute - 1).alarm(crop, trouble) else continue
        if week.board_at(minute).alarm(crop, trouble) is not none { continue }
        text = "{crop.name} {trouble.word}, {clock.stamp(ended.raised)} to {clock.stamp(minute)}"
        found.push(if ended.worst is some(worst) { "{text}, {worst}" } else { text })
      }
    }
  }

  found
}

test "left alone, each faulty sensor raises an alarm, and the lettuce is twice too hot" {
  expect history(Week(clock.last_minute, [])) == [
    "tomatoes sensor, Mon 11:33 to Mon 20:50",
    "cucumbers sensor, Wed 02:11 to Wed 16:59",
    "lettuce hot, Thu 13:11 to Thu 15:50, 25.7",
    "lettuce hot, Sat 12:09 to Sat 16:42, 27.0",
    "lettuce sensor, Sat 20:16 to Sun 10:59",
  ]
}

test "a vent that's jammed before the frost leaves the seedlings too cold all night" {
  week = Week(at(:tuesday, 9), experiments.jam_before_the_frost.actions())
  expect history(week)
    == ["tomatoes sensor, Mon 11:33 to Mon 20:45", "seedlings cold, Mon 21:22 to Tue 08:38, 8.6"]
}

test "in a guess, cold goes by the coldest sensor, though it's left out" {
  week = Week(at(:monday, 19, minutes: 8), experiments.fool_the_vote.actions())
  (bay, board) = (week.at(week.now).bay(:cucumbers), week.board_at(week.now))
  expect board.alarm(:cucumbers, :guessing)?.raised == at(:monday, 14, minutes: 55)
  expect board.alarm(:cucumbers, :cold) is some(cold)
    and cold.raised == week.now
    and cold.worst == 15.0
  expect bay.decision.vote.left_out is some(:c) and bay.reading(:c).temperature == 15.0
  expect bay.belief().temperature == 25.4 and bay.running.heat == 0
}

test "two sensors that drift together hide a real chill, and raise only the sensor alarm" {
  var week = Week(at(:monday, 15), [])
  week.act(:cucumbers, :drift(:a))
  week.act(:cucumbers, :drift(:b))
  week.go_to(at(:tuesday, 4))
  expect week.at(week.now).bay(:cucumbers).truth.climate.temperature < 14.0
  expect Trouble.all.filter(
    trouble => week.board_at(week.now).alarm(:cucumbers, trouble) is not none
  ) == [:left_out]
}

fn state(edit week: Week, minute: Minute, crop: Crop, trouble: Trouble) -> Str {
  week.go_to(minute)
  alarm = week.board_at(minute).alarm(crop, trouble) else return "clear"
  if alarm.is_ringing() { "ringing" } else { "quiet" }
}

test "an acknowledged alarm stands until it clears" {
  var week = Week(at(:monday, 21, 22), experiments.jam_before_the_frost.actions())
  acknowledge(edit week, :seedlings, :cold)
  week.act(:seedlings, :unjam)
  expect state(edit week, at(:monday, 21, 52), :seedlings, :cold) == "quiet"
  expect state(edit week, at(:monday, 21, 53), :seedlings, :cold) == "clear"
}

test "new limits count at once, and an acknowledgment doesn't carry over" {
  var week = Week(at(:saturday, 12, 9), [])
  acknowledge(edit week, :lettuce, :hot)
  week.go_to(at(:saturday, 13))
  set_limits(edit week, :lettuce, 8, 30)
  expect state(edit week, at(:saturday, 13, 28), :lettuce, :hot) == "quiet"
  expect state(edit week, at(:saturday, 13, 29), :lettuce, :hot) == "clear"
  week.go_to(at(:saturday, 14))
  set_limits(edit week, :lettuce, 8, 25)
  expect state(edit week, at(:saturday, 14, 13), :lettuce, :hot) == "clear"
  expect state(edit week, at(:saturday, 14, 14), :lettuce, :hot) == "ringing"
}

test "an acknowledgment follows an alarm whose start is moved, but not one that's cut in two" {
  var week = Week(100, [])
  set_limits(edit week, :lettuce, 40, 45)
  week.go_to(200)
  acknowledge(edit week, :lettuce, :cold)
  week.go_to(50)
  set_limits(edit week, :lettuce, 39, 45)
  expect state(edit week, 200, :lettuce, :cold) == "quiet"

  week.go_to(120)
  set_limits(edit week, :lettuce, 0, 45)
  week.go_to(160)
  set_limits(edit week, :lettuce, 40, 45)
  expect state(edit week, 200, :lettuce, :cold) == "ringing" and week.actions.size == 5
}

test "an acknowledgment of an alarm that's quiet by then doesn't put off its ringing" {
  var week = Week(at(:monday, 16), experiments.fool_the_vote.actions())
  acknowledge(edit week, :cucumbers, :guessing)
  week.go_to(at(:monday, 15))
  acknowledge(edit week, :cucumbers, :guessing)
  expect state(edit week, at(:monday, 18, 59), :cucumbers, :guessing) == "quiet"
  expect state(edit week, at(:monday, 19), :cucumbers, :guessing) == "ringing"
}

test "two sensors that drift together and outvote the sound one raise an alarm before any mold" {
  var week = Week(at(:tuesday, 21), [])
  week.act(:cucumbers, :drift(:b))
  week.go_to(at(:wednesday, 2, 13))
  bay = week.at(week.now).bay(:cucumbers)
  expect bay.decision.vote.left_out is some(:a) and bay.truth.climate.mold == 0.0
  expect week.board_at(week.now).alarms().map(one => (one.title(), one.raised))
    == [("Cucumbers: sensor left out", week.now)]

  // The same alarm carries on once B is left out in A's place.
  week.go_to(clock.last_minute)
  left_out = [
    at(:tuesday, 22, 13), at(:tuesday, 22, 14), at(:wednesday, 15, 59), at(:wednesday, 16),
  ].map(minute => week.at(minute).bay(:cucumbers).decision.vote.left_out?.letter() else "none")
  expect left_out == ["none", "A", "A", "B"]
  expect week.board_at(week.now).alarm(:cucumbers, :left_out)?.raised == at(:wednesday, 2, 13)
}

test "a sensor that's out for 239 minutes raises no alarm, and one that's out for 240 does" {
  for (minutes, expected) in [(34, ""), (35, "tomatoes sensor, Mon 11:33 to Mon 11:34")] {
    var week = Week(at(:monday, 10, minutes), [])
    week.act(:tomatoes, :repair(:b))
    week.go_to(at(:monday, 12))
    expect history(week).join(", ") == expected and week.board_at(week.now).alarms().is_empty()
  }
}
