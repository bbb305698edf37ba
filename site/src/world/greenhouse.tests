import ../control/equipment { Device }
import ../control/overrides { Override }
import ../control/voting { Sensor }
import ../units { Percent }

test "left alone, the controller drops each faulty sensor and no other, and is never misled" {
  var house = Greenhouse(mishaps), dropped = List<(Crop, Sensor)>()
  while house.minute < clock.last_minute {
    later = house.next(mishaps)
    for crop in Crop.all {
      sensor = later.bay(crop).decision.vote.left_out else continue
      if house.bay(crop).decision.vote.left_out != sensor { dropped.push((crop, sensor)) }
    }

    house = later
  }

  expect dropped == [(:tomatoes, :b), (:cucumbers, :c), (:lettuce, :a)]
  for crop in Crop.all {
    expect house.tally(crop).worst_error < 0.5 and house.tally(crop).comfort_percent() >= 90.0
  }
}

test "left alone, no leaf is ever wet in a bay that isn't flagged" {
  var house = Greenhouse(mishaps)
  while house.minute < clock.last_minute {
    house = house.next(mishaps)
    expect house.bays.all(bay => bay.is_flagged() or not bay.truth.climate.is_wet())
  }

  expect house.tally(:lettuce).wet_minutes > 0
}

test "each bay shares its air with the bays beside it, and the two ends don't meet" {
  // After a minute, no two bays are alike.
  house = Greenhouse([]).next([])
  air = Crop.all.map(crop => house.bay(crop).truth.climate)
  expect air.all(one => air.count(other => other == one) == 1)
  expect house.climates_beside(:seedlings) == [air[1]]
  expect house.climates_beside(:tomatoes) == [air[0], air[2]]
  expect house.climates_beside(:cucumbers) == [air[1], air[3]]
  expect house.climates_beside(:lettuce) == [air[2]]
}

// The proofs take it for granted that a minute can be played, which needs the climate to stay a
// number.
test "the physics holds up for a week, with each device held off or full on" {
  set_time_limit(120s)
  levels: List<Percent> = [each(0, 100), each(0, 100), each(0, 100), each(0, 100)]
  var orders = List<Event>()
  for crop in Crop.all {
    for device in Device.all {
      held = Override { level: levels[Int(device)], until: clock.last_minute }
      orders.push(Event { minute: 0, crop, change: :override(device, held) })
    }
  }

  var house = Greenhouse(orders)
  while house.minute < clock.last_minute {
    house = house.next([])
    for bay in house.bays {
      air = bay.truth.climate
      expect -10.0 < air.temperature < 120.0 and 0.0 < air.humidity() < 100.001
      expect 0.0 <= air.mold <= 100.0
    }
  }
}
