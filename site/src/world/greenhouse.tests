import ../control/voting { Sensor }

test "left alone, the controller drops each faulty sensor and no other, and is never misled" {
  var house = Greenhouse(mishaps), dropped = List<(Crop, Sensor)>()
  while house.minute < clock.last_minute {
    later = house.next(mishaps)
    for crop in Crop.all {
      sensor = later.bay(crop).decision.vote.left_out else continue
      if house.bay(crop).decision.vote.left_out != sensor { dropped.push((crop, sensor)) }
    }

    house = later
  }

  expect dropped == [(:tomatoes, :b), (:cucumbers, :c), (:lettuce, :a)]
  for crop in Crop.all {
    expect house.tally(crop).worst_error < 0.5 and house.tally(crop).comfort_percent() >= 90.0
  }
}

test "left alone, no leaf is ever wet in a bay that isn't flagged" {
  var house = Greenhouse(mishaps)
  while house.minute < clock.last_minute {
    house = house.next(mishaps)
    expect house.bays.all(bay => bay.is_flagged() or not bay.truth.climate.is_wet())
  }

  expect house.tally(:lettuce).wet_minutes > 0
}
