const off: Levels = PerDevice { heat: 0, vents: 0, shade: 0, mist: 0 }
const sunny = Outdoors { temperature: 10.0, sun: 600 }

fn after_a_minute(running: Levels, neighbors: [Climate] = []) -> Climate {
  Climate(22.0, 60.0).next(:tomatoes, running, sunny, neighbors)
}

test "each device pushes the air the way that it should" {
  alone = after_a_minute(off)
  heated = after_a_minute(PerDevice { ..off, heat: 100 })
  expect (heated.temperature - alone.temperature).is_near(0.44, 0.001)
  vented = after_a_minute(PerDevice { ..off, vents: 100 })
  expect vented.temperature < alone.temperature and vented.vapor < alone.vapor
  shaded = after_a_minute(PerDevice { ..off, shade: 100 })
  expect shaded.temperature < alone.temperature and shaded.leaf < alone.leaf
  misted = after_a_minute(PerDevice { ..off, mist: 100 })
  expect misted.temperature < alone.temperature and misted.vapor > alone.vapor
}

test "heat and damp spread from the next bay" {
  (alone, joined) = (after_a_minute(off), after_a_minute(off, [Climate(30.0, 90.0)]))
  expect joined.temperature > alone.temperature and joined.vapor > alone.vapor
}

test "a bay left shut on a clear night collects dew, and mold follows an hour later" {
  var climate = Climate(18.0, 80.0)
  for _ in 0..240 {
    climate = climate.next(:cucumbers, off, Outdoors {}, [])
    expect climate.humidity() < 100.001
    expect (climate.mold > 0.0) == (climate.wet_for > 60)
  }

  expect climate.is_wet() and climate.mold > 0.0
}

test "a dry minute starts the wet hour over, but takes no mold away" {
  moldy = Climate { ..Climate(22.0, 60.0), wet_for: 90, mold: 1.5 }
  dried = moldy.next(:tomatoes, off, sunny, [])
  expect dried.wet_for == 0 and dried.mold == 1.5
}
