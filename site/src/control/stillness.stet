// Watching for readings that never move. Two stuck sensors agree, so the vote can't catch them.
import ./voting { Reading, Readings, Sensor, Vote }

pub const stuck_minutes = 60

// A sensor has counted, and has given this reading, at every minute from `minutes` ago until now.
pub data Streak { reading: Reading, minutes: Int } where 0 <= minutes <= stuck_minutes

// Nothing is kept of a sensor that's left out.
pub data Stillness { a: Streak? = none, b: Streak? = none, c: Streak? = none }

pub fn Stillness.streak(self, sensor: Sensor) -> Streak? {
  match sensor {
    :a => @a
    :b => @b
    :c => @c
  }
}

// The streaks one minute later, given that minute's readings and vote.
pub fn Stillness.next(self, readings: Readings, vote: Vote) -> Stillness {
  Stillness {
    a: @next_streak(:a, readings, vote),
    b: @next_streak(:b, readings, vote),
    c: @next_streak(:c, readings, vote),
  }
}

fn Stillness.next_streak(self, sensor: Sensor, readings: Readings, vote: Vote) -> Streak? {
  if vote.left_out == sensor { return none }
  reading = readings.from(sensor)
  if @streak(sensor) is some(earlier) and earlier.reading == reading {
    return Streak { reading, minutes: min(earlier.minutes + 1, stuck_minutes) }
  }

  Streak { reading, minutes: 0 }
}

pub fn Stillness.seems_stuck(self, sensor: Sensor) -> Bool {
  @streak(sensor)?.minutes == stuck_minutes
}

// One stuck sensor is left to the vote.
pub fn Stillness.has_stuck_pair(self) -> Bool {
  Sensor.all.count(sensor => @seems_stuck(sensor)) >= 2
}
