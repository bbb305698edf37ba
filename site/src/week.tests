import ./control/equipment { Device }
import ./control/overrides { Override }
import ./control/voting { Reading, Sensor }
import ./units { Percent }

type Early = Int where 0 <= it <= 90

test "any going back and forth ends as one straight run of the same actions does" (
  steps: List<(Early, Crop, Change?)>,
) {
  var week = Week(0, [])
  for (minute, crop, change) in steps {
    week.go_to(minute)
    if change is some(made) { week.act(crop, made) }
  }

  week.go_to(100)
  straight = Week(100, week.actions)
  expect week.at(100) == straight.at(100) and week.entries_so_far() == straight.entries_so_far()
  expect week.board_at(100) == straight.board_at(100)
}

test "an override runs for just the minutes that were asked for" (
  start: Early,
  length: Early,
  level: Percent,
  device: Device,
) {
  var week = Week(clock.at(:monday, 10) + start, [])
  (from, until) = (week.now, week.now + length)
  week.act(:lettuce, :override(device, Override { level, until }))
  week.go_to(until + 5)
  for minute in from - 5..=week.now {
    bay = week.at(minute).bay(:lettuce)
    expected = if from <= minute < until { level } else { bay.decision.wanted.get(device).level }
    expect bay.running.get(device) == expected
  }
}

test "going back keeps later actions, until something new is done" {
  var week = Week(50, [])
  week.act(:lettuce, :jam)
  week.go_to(20)
  expect week.actions_ahead().size == 1 and not week.at(20).bay(:lettuce).is_jammed()
  week.go_to(60)
  expect week.at(60).bay(:lettuce).is_jammed()

  week.go_to(20)
  week.act(:tomatoes, :jam)
  week.go_to(60)
  expect Crop.all.filter(crop => week.at(60).bay(crop).is_jammed()) == [:tomatoes]
}

test "a mishap happens whatever was done before it, and can be mended in its own minute" {
  freezing = clock.at(:monday, 5)
  var week = Week(freezing - 1, [])
  week.act(:tomatoes, :drift(:b))
  week.go_to(freezing)
  expect week.at(freezing).bay(:tomatoes).health(:b) is :frozen(_)
  week.act(:tomatoes, :repair(:b))
  expect week.at(freezing).bay(:tomatoes).health(:b) == :sound
}

test "Tuesday's mishap doesn't mend a sensor that the grower set drifting" {
  var week = Week(clock.at(:monday, 11), [])
  week.act(:cucumbers, :drift(:c))
  week.go_to(clock.at(:tuesday, 22))
  bay = week.at(week.now).bay(:cucumbers)
  expect (F64(bay.reading(:c).temperature) - bay.truth.climate.temperature).is_near(8.0, 0.3)
  expect bay.decision.vote.left_out == Sensor.c
}

test "heating one bay warms the next more than the far one" {
  var heated = Week(0, [])
  heated.act(:seedlings, :override(:heat, Override { level: 100, until: 9 }))
  heated.go_to(2)
  plain = Week(2, [])
  gains = Crop.all.map(
    crop => heated.at(2).bay(crop).truth.climate.temperature
      - plain.at(2).bay(crop).truth.climate.temperature
  )
  expect gains[0] > gains[1] > 0.0 and gains[3] == 0.0
}

test "behind frozen sensors, the controller notices neither a jam nor the cold that it lets in" {
  var sound = Week(clock.at(:monday, 15), [])
  for sensor in Sensor.all { sound.act(:seedlings, :freeze(sensor)) }
  var jammed = copy sound
  jammed.act(:seedlings, :jam)

  midnight = clock.at(:tuesday, 0)
  shut = Change.override(:vents, Override { level: 0, until: midnight })
  sound.act(:seedlings, shut)
  jammed.act(:seedlings, shut)
  sound.go_to(midnight)
  jammed.go_to(midnight)
  for minute in 0..=midnight {
    expect sound.at(minute).bay(:seedlings).decision == jammed.at(minute).bay(:seedlings).decision
  }

  evening = clock.at(:monday, 17)
  expect jammed.at(evening).bay(:seedlings).truth.climate.temperature + 5.0
    < sound.at(evening).bay(:seedlings).truth.climate.temperature
}

test "mist stops before the leaves are wet, though the air is warming faster than they are" {
  dawn = clock.at(:thursday, 5)
  var week = Week(dawn, [])
  week.act(:cucumbers, :override(:mist, Override { level: 100, until: dawn + 240 }))
  week.go_to(dawn + 240)
  for minute in dawn..=week.now {
    bay = week.at(minute).bay(:cucumbers)
    expect bay.running.mist == 0 or not bay.truth.climate.is_wet()
  }
}

// The page shows one decimal, and three of these are on the edge of rounding the other way.
test "left alone, each bay ends the week with a little mold" {
  house = Week(clock.last_minute, []).at(clock.last_minute)
  mold = Crop.all.map(crop => house.bay(crop).truth.climate.mold)
  expect mold.map(percent => (percent.to_fixed(2), percent.to_fixed(1)))
    == [("1.25", "1.3"), ("3.75", "3.7"), ("4.10", "4.1"), ("4.15", "4.1")]
}

test "left alone, playing stops just five times" {
  var week = Week(0, []), stops = List<(Text, Crop, Trouble)>()
  while week.play_on(clock.last_minute, week.rings_now()) is some(ring) {
    stops.push((clock.stamp(week.now), ring.crop, ring.trouble))
  }

  expect stops == [
    ("Mon 11:33", :tomatoes, :left_out),
    ("Wed 02:11", :cucumbers, :left_out),
    ("Thu 13:11", :lettuce, :hot),
    ("Sat 12:09", :lettuce, :hot),
    ("Sat 20:16", :lettuce, :left_out),
  ]
  expect week.is_over()
}

// The rest of this file checks the brief's rules from the outside, with its own arithmetic.

type MinuteOfDay = Int where 0 <= it < 1440

type Meddling =
  | override(Device, Percent, length: MinuteOfDay)
  | jam
  | freeze(Sensor)
  | drift(Sensor)

fn are_close(a: Reading, b: Reading) -> Bool {
  (a.temperature - b.temperature).abs() <= 1.5 and (a.humidity - b.humidity).abs() <= 6.0
}

test "no meddling on the day of the gale breaks a rule" (
  crop: Crop,
  plan: List<(MinuteOfDay, Meddling)>,
) {
  set_time_limit(120s)
  var week = Week(clock.at(:thursday, 0), []), ordered = Map<Device, Override>()
  for minute in 0..1440 {
    for (_, meddling) in plan.filter(step => step.0 == minute) {
      change = change_for(meddling, week.now)
      if change is :override(device, override) { ordered[device] = override }
      week.act(crop, change)
    }

    expect_rules_kept(week.at(week.now).value, crop, ordered)
    week.go_to(week.now + 1)
  }
}

table change_for(meddling: Meddling, now: Int) -> Change {
  :override(device, level, length) | _ => :override(device, Override { level, until: now + length })
  :jam                             | _ => :jam
  :freeze(sensor)                  | _ => :freeze(sensor)
  :drift(sensor)                   | _ => :drift(sensor)
}

fn expect_rules_kept(house: Greenhouse, crop: Crop, ordered: Map<Device, Override>) {
  bay = house.bay(crop)
  for i, sensor in Sensor.all {
    odd = bay.reading(sensor)
    (left, right) = (bay.reading(Sensor.all[(i + 1) % 3]), bay.reading(Sensor.all[(i + 2) % 3]))
    if are_close(left, right) and not are_close(odd, left) and not are_close(odd, right) {
      expect (bay.belief().temperature * 2 - left.temperature - right.temperature).abs() <= 0.1
      expect (bay.belief().humidity * 2 - left.humidity - right.humidity).abs() <= 0.1
    }
  }

  for device in Device.all {
    level = bay.running.get(device)
    if (device == :mist and bay.is_flagged()) or (device == :vents and house.outdoors.wind >= 40) {
      expect level == 0
    } else if device == :vents and bay.setup.jammed_at is some(stuck) {
      expect level == stuck
    } else if ordered.get(device) is some(override) and house.minute < override.until {
      expect level == override.level
    } else {
      expect level == bay.decision.wanted.get(device).level
    }
  }
}
