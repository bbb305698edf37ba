import ./control/equipment { Device }
import ./control/overrides { Override }
import ./units { Percent }

type Early = Int where 0 <= it <= 90

test "any going back and forth ends as one straight run of the same actions does" (
  steps: List<(Early, Crop, Change?)>,
) {
  var week = Week(0, [])
  for (minute, crop, change) in steps {
    week.go_to(minute)
    if change is some(made) { week.act(crop, made) }
  }

  week.go_to(100)
  straight = Week(100, week.actions)
  expect week.at(100) == straight.at(100) and week.entries_so_far() == straight.entries_so_far()
}

test "an override runs for just the minutes that were asked for" (
  start: Early,
  length: Early,
  level: Percent,
  device: Device,
) {
  var week = Week(clock.at(:monday, 10) + start, [])
  (from, until) = (week.now, week.now + length)
  week.act(:lettuce, :override(device, Override { level, until }))
  week.go_to(until + 5)
  for minute in from - 5..=week.now {
    bay = week.at(minute).bay(:lettuce)
    expected = if from <= minute < until { level } else { bay.decision.wanted.get(device).level }
    expect bay.running.get(device) == expected
  }
}

test "going back keeps later actions, until something new is done" {
  var week = Week(50, [])
  week.act(:lettuce, :jam)
  week.go_to(20)
  expect week.actions_ahead() == 1 and not week.at(20).bay(:lettuce).is_jammed()
  week.go_to(60)
  expect week.at(60).bay(:lettuce).is_jammed()

  week.go_to(20)
  week.act(:tomatoes, :jam)
  week.go_to(60)
  expect Crop.all.filter(crop => week.at(60).bay(crop).is_jammed()) == [:tomatoes]
}

test "heating one bay warms the next more than the far one" {
  var heated = Week(0, [])
  heated.act(:seedlings, :override(:heat, Override { level: 100, until: 9 }))
  heated.go_to(2)
  plain = Week(2, [])
  gains = Crop.all.map(
    crop => heated.at(2).bay(crop).truth.climate.temperature
      - plain.at(2).bay(crop).truth.climate.temperature
  )
  expect gains[0] > gains[1] > 0.0 and gains[3] == 0.0
}
