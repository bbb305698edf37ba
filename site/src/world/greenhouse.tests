import ../control/equipment { Device, PerDevice }
import ../control/overrides { Override }
import ../control/voting { Sensor }
import ../units { Percent }

test "left alone, the controller drops each faulty sensor and no other, and is never misled" {
  var house = Greenhouse(mishaps()), dropped = List<(Crop, Sensor)>()
  while house.minute < clock.last_minute {
    later = house.next(mishaps())
    for crop in Crop.all {
      sensor = later.bay(crop).decision.vote.left_out else continue
      if house.bay(crop).decision.vote.left_out != sensor { dropped.push((crop, sensor)) }
    }

    house = later
  }

  expect dropped == [(:tomatoes, :b), (:cucumbers, :c), (:lettuce, :a)]
  for crop in Crop.all {
    expect house.tally(crop).worst_error < 0.5 and house.tally(crop).comfort_percent() >= 90.0
  }
}

test "left alone, no leaf is ever wet in a bay that isn't flagged" {
  var house = Greenhouse(mishaps())
  while house.minute < clock.last_minute {
    house = house.next(mishaps())
    expect house.bays.all(bay => bay.is_flagged() or not bay.truth.climate.is_wet())
  }

  expect house.tally(:lettuce).wet_minutes > 0
}

type Hour = Int where 0 <= it < 24
type Fault = sound | frozen | drifting

table Setting | level: Percent? {
  full        | 100
  off         | 0
  half        | 50
  automatic   | none
}

// The settings that every bay is given, for an hour each.
type Shifts = List<PerDevice<Setting>> where 1 <= it.size <= 6

fn changes_to(settings: PerDevice<Setting>) -> List<Change> {
  Device.all.map(device => match settings.get(device).level {
    some(level) => Change.override(device, Override { level, until: clock.last_minute })
    none => Change.release(device)
  })
}

fn in_every_bay(minute: Int, change: Change) -> List<Event> {
  Crop.all.map(crop => Event { minute: clock.within_week(minute), crop, change })
}

test "with two sound sensors, wet leaves are flagged and unmisted however the devices are set" (
  hour: Hour,
  shifts: Shifts,
  third: Sensor,
  fault: Fault,
) {
  set_time_limit(120s)
  start = clock.at(clock.Day.all[each(0..7)], hour)
  var events: List<Event> = match fault {
    :sound => []
    :frozen => in_every_bay(start, :freeze(third))
    :drifting => in_every_bay(start, :drift(third))
  }

  for i, settings in shifts {
    for change in changes_to(settings) { events += in_every_bay(start + i * clock.hour, change) }
  }

  var house = Greenhouse(events)
  while house.minute < clock.within_week(start + 8 * clock.hour) {
    house = house.next(events.filter(event => event.minute == house.minute + 1))
    for bay in house.bays {
      expect not bay.truth.climate.is_wet() or (bay.is_flagged() and bay.running.mist == 0)
    }
  }
}

test "each bay shares its air with the bays beside it, and the two ends don't meet" {
  // After a minute, no two bays are alike.
  house = Greenhouse([]).next([])
  air = Crop.all.map(crop => house.bay(crop).truth.climate)
  expect air.all(one => air.count(other => other == one) == 1)
  expect house.climates_beside(:seedlings) == [air[1]]
  expect house.climates_beside(:tomatoes) == [air[0], air[2]]
  expect house.climates_beside(:cucumbers) == [air[1], air[3]]
  expect house.climates_beside(:lettuce) == [air[2]]
}

// The proofs take it for granted that a minute can be played, which needs the climate to stay a
// number.
test "the physics holds up for a week, with each device held off or full on" {
  set_time_limit(120s)
  levels: List<Percent> = [each(0, 100), each(0, 100), each(0, 100), each(0, 100)]
  var orders = List<Event>()
  for crop in Crop.all {
    for device in Device.all {
      held = Override { level: levels[Int(device)], until: clock.last_minute }
      orders.push(Event { minute: 0, crop, change: :override(device, held) })
    }
  }

  var house = Greenhouse(orders)
  while house.minute < clock.last_minute {
    house = house.next([])
    for bay in house.bays {
      air = bay.truth.climate
      expect -10.0 < air.temperature < 120.0 and 0.0 < air.humidity() < 100.001
      expect 0.0 <= air.mold <= 100.0
    }
  }
}
