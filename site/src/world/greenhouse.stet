// All four bays at one minute, and the step to the next.
import ../clock { Minute }
import ../control/controller { Memory }
import ../control/crops { Crop }
import ../control/outdoors { Outdoors }
import ./bay { Bay, Change, Setup, Truth }
import ./climate { Climate }
import ./tally { Tally }
import ./weather

pub data Event { minute: Minute, crop: Crop, change: Change }

// What goes wrong even if the grower touches nothing, and when it's mended.
const scheduled_mishaps: List<Event> = [
  Event { minute: clock.at(:monday, 5), crop: :tomatoes, change: :freeze(:b) },
  Event { minute: clock.at(:tuesday, 8), crop: :tomatoes, change: :repair(:b) },
  Event { minute: clock.at(:tuesday, 21), crop: :cucumbers, change: :drift(:c) },
  Event { minute: clock.at(:wednesday, 16), crop: :cucumbers, change: :repair(:c) },
  Event { minute: clock.at(:friday, 15), crop: :seedlings, change: :jam },
  Event { minute: clock.at(:friday, 22), crop: :seedlings, change: :unjam },
  Event { minute: clock.at(:saturday, 13), crop: :lettuce, change: :freeze(:a) },
  Event { minute: clock.at(:sunday, 10), crop: :lettuce, change: :repair(:a) },
]

// package.stet can keep the controller from calling a function, but not from reading a constant.
pub fn mishaps() -> [Event] { scheduled_mishaps }

pub type Greenhouse {
  pub readonly minute: Minute,
  pub readonly outdoors: Outdoors,
  bays: List<Bay>,
  tallies: List<Tally>,
}
  // There are four bays, one for each crop, from west to east.
  claim @bays.size == 4 and @tallies.size == 4
  claim every place, bay in @bays { Int(bay.truth.crop) == place }
  // Nothing that happens indoors changes the weather.
  claim weather.at(@minute) returns _ and @outdoors == weather.at(@minute)
  // Every bay goes by the clock and the wind that the page shows.
  claim every bay in @bays {
    bay.truth.minute == @minute and bay.truth.outdoors == @outdoors
  }

pub fn Greenhouse.new(events: [Event]) -> Greenhouse {
  claim result.minute == 0
  claim every crop: Crop { comes_from(result.bay(crop), Setup {}, Memory {}, events) }

  outdoors = weather.at(0)
  var bays = List<Bay>()
  for crop in Crop.all {
    truth = Truth { minute: 0, crop, outdoors, climate: Climate(F64(crop.coolest) + 1.5, 68.0) }
    bays.push(Bay(truth, Setup {}, Memory {}, changes_for(truth, events)))
  }

  Greenhouse { minute: 0, outdoors, bays, tallies: Crop.all.map(_ => Tally {}) }
}

// The greenhouse one minute later. Of the events, only those of that minute matter.
pub fn Greenhouse.next(self, events: [Event]) -> Greenhouse {
  require @minute < clock.last_minute
  claim result.minute == @minute + 1

  // Each bay carries on from its own setup and memory, and from no other bay's.
  claim every crop: Crop {
    comes_from(result.bay(crop), @bay(crop).setup, @bay(crop).decision.memory(), events)
  }

  minute = @minute + 1
  outdoors = weather.at(minute)
  var bays = List<Bay>()
  for done, bay in @bays {
    invariant bays.size == done
    invariant every place in 0..done {
      comes_from(bays[place], @bays[place].setup, @bays[place].decision.memory(), events)
    }

    crop = bay.crop()
    climate = bay.truth.climate.next(crop, bay.running, @outdoors, @climates_beside(crop))
    truth = Truth { minute, crop, outdoors, climate }
    bays.push(Bay(truth, bay.setup, bay.decision.memory(), changes_for(truth, events)))
    prove comes_from(bays[done], bay.setup, bay.decision.memory(), events)
  }

  tallies = Crop.all.map(crop => @tally(crop).plus(@bay(crop)))
  Greenhouse { minute, outdoors, bays, tallies }
}

// Whether this is the bay that a setup and a memory lead to, with the events that are its own.
pub spec fn comes_from(bay: Bay, setup: Setup, memory: Memory, events: [Event]) -> Bool {
  changes_for(bay.truth, events) returns _
    and Bay(bay.truth, setup, memory, changes_for(bay.truth, events)) returns _
    and identical(bay, Bay(bay.truth, setup, memory, changes_for(bay.truth, events)))
}

pub fn Greenhouse.bay(self, crop: Crop) -> read Bay {
  claim never panics
  claim result.truth.crop == crop

  @bays[Int(crop)]
}

pub fn Greenhouse.tally(self, crop: Crop) -> Tally { @tallies[Int(crop)] }

fn Greenhouse.climates_beside(self, crop: Crop) -> List<Climate> {
  Crop.all
    .filter(other => (Int(other) - Int(crop)).abs() == 1)
    .map(other => @bay(other).truth.climate)
}

pub fn changes_for(truth: Truth, events: [Event]) -> List<Change> {
  events
    .filter(event => event.minute == truth.minute and event.crop == truth.crop)
    .map(event => event.change)
}
