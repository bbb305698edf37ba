import ../clock { at }
import ../experiments
import ../week { Week }

// Each alarm that has cleared: when it stood, and its worst temperature.
fn history(week: Week) -> List<Text> {
  var found = List<Text>()
  for minute in 1..=week.now {
    for crop in Crop.all {
      for trouble in Trouble.all {
        ended = week.board_at(minute - 1).alarm(crop, trouble) else continue
        if week.board_at(minute).alarm(crop, trouble) is not none { continue }
        found.push(
          "{crop.name} {trouble.name}, {clock.stamp(ended.raised)} to {clock.stamp(minute)}, {ended.worst}"
        )
      }
    }
  }

  found
}

test "left alone, only the lettuce has alarms" {
  expect history(Week(clock.last_minute, []))
    == ["lettuce hot, Thu 13:11 to Thu 15:50, 25.7", "lettuce hot, Sat 12:09 to Sat 16:42, 27.0"]
}

test "a vent that's jammed before the frost leaves the seedlings too cold all night" {
  week = Week(at(:tuesday, 9), experiments.all[1].actions())
  expect history(week) == ["seedlings cold, Mon 21:22 to Tue 08:38, 8.6"]
}

test "in a guess, cold goes by the coldest sensor, though it's left out" {
  week = Week(at(:monday, 19, minutes: 8), experiments.all[0].actions())
  (bay, board) = (week.at(week.now).bay(:cucumbers), week.board_at(week.now))
  expect board.alarm(:cucumbers, :guessing)?.raised == at(:monday, 14, minutes: 55)
  expect board.alarm(:cucumbers, :cold) is some(cold)
    and cold.raised == week.now
    and cold.worst == 15.0
  expect bay.decision.vote.left_out is some(:c) and bay.reading(:c).temperature == 15.0
  expect bay.belief().temperature == 25.4 and bay.running.heat == 0
}

test "two sensors that drift together hide a real chill" {
  var week = Week(at(:monday, 15), [])
  week.act(:cucumbers, :drift(:a))
  week.act(:cucumbers, :drift(:b))
  week.go_to(at(:tuesday, 4))
  expect week.at(week.now).bay(:cucumbers).truth.climate.temperature < 14.0
  expect Trouble.all.all(trouble => week.board_at(week.now).alarm(:cucumbers, trouble) is none)
}
