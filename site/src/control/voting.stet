// How a bay's three sensors vote, and what the controller believes as a result.
import ../units { Tenths }

pub type Sensor = a | b | c

// The temperature is in °C, and the humidity is relative, in percent.
pub data Reading { temperature: Tenths, humidity: Tenths }
  where -50.0 <= temperature <= 90.0 and 1.0 <= humidity <= 100.0

pub data Readings { a: Reading, b: Reading, c: Reading }

pub const temperature_tolerance: Tenths = 1.5
pub const humidity_tolerance: Tenths = 6.0

// A stuck sensor is right whenever the air happens to pass its reading, so one that was voted out
// has to agree for this long before it counts again.
pub const probation_minutes = 60

pub table Sensor.letter(self) -> Str {
  :a => "A"
  :b => "B"
  :c => "C"
}

pub table Sensor.neighbors(self) -> (Sensor, Sensor) {
  :a => (:b, :c)
  :b => (:a, :c)
  :c => (:a, :b)
}

pub fn Readings.from(self, sensor: Sensor) -> Reading {
  match sensor {
    :a => @a
    :b => @b
    :c => @c
  }
}

pub fn Readings.agree(self, one: Sensor, other: Sensor) -> Bool {
  claim result
    == (-1.5 <= @from(one).temperature - @from(other).temperature <= 1.5
      and -6.0 <= @from(one).humidity - @from(other).humidity <= 6.0)

  (first, second) = (@from(one), @from(other))
  (first.temperature - second.temperature).abs() <= temperature_tolerance
    and (first.humidity - second.humidity).abs() <= humidity_tolerance
}

// Whether this sensor disagrees with both of its neighbors, while they agree with each other.
pub fn Readings.outvote(self, sensor: Sensor) -> Bool {
  // Two different sensors agree just when neither of them is this one.
  claim result == every one: Sensor {
    every other: Sensor {
      one == other or @agree(one, other) == (one != sensor and other != sensor)
    }
  }

  (left, right) = sensor.neighbors()
  @agree(left, right) and not @agree(sensor, left) and not @agree(sensor, right)
}

pub spec fn Readings.has_loser(self) -> Bool {
  any sensor: Sensor { @outvote(sensor) }
}

pub fn Readings.are_unanimous(self) -> Bool {
  claim result == every one: Sensor {
    every other: Sensor { @agree(one, other) }
  }

  @agree(:a, :b) and @agree(:a, :c) and @agree(:b, :c)
}

pub data Vote { left_out: Sensor? = none, minutes_agreeing: Int = 0 }
  where 0 <= minutes_agreeing < probation_minutes

// The vote one minute later.
pub fn Vote.next(self, readings: Readings) -> Vote {
  claim every sensor: Sensor {
    if readings.outvote(sensor) { result == Vote { left_out: sensor } }
  }

  // No sensor is dropped without having lost a vote.
  claim if result.left_out is some(sensor) { readings.outvote(sensor) or @left_out == sensor }
  claim if @left_out is not none and result.left_out is none {
    readings.are_unanimous() and @minutes_agreeing == 59
  }

  // Probation counts the minutes in a row that all three agree, and ends at the sixtieth.
  claim if @left_out is not none and not readings.has_loser() {
    if not readings.are_unanimous() {
      result.left_out == @left_out and result.minutes_agreeing == 0
    } else if @minutes_agreeing < 59 {
      result.left_out == @left_out and result.minutes_agreeing == @minutes_agreeing + 1
    } else {
      result.left_out is none
    }
  }

  for sensor in Sensor.all {
    if readings.outvote(sensor) { return Vote { left_out: sensor } }
  }

  if @left_out is none or not readings.are_unanimous() { return Vote { left_out: @left_out } }
  if @minutes_agreeing + 1 == probation_minutes { return Vote {} }
  Vote { left_out: @left_out, minutes_agreeing: @minutes_agreeing + 1 }
}

// The middle one of three readings, or the mean of the two that still count.
pub fn Vote.belief(self, readings: Readings) -> Reading {
  claim @is_central(
    result.temperature, readings.a.temperature, readings.b.temperature, readings.c.temperature,
  )
  claim @is_central(result.humidity, readings.a.humidity, readings.b.humidity, readings.c.humidity)

  if @left_out is some(sensor) {
    (left, right) = sensor.neighbors()
    return mean(readings.from(left), readings.from(right))
  }

  Readings { a, b, c } = readings
  Reading {
    temperature: median(a.temperature, b.temperature, c.temperature),
    humidity: median(a.humidity, b.humidity, c.humidity),
  }
}

// Whether this is the mean of the two figures that count, to a tenth, or the middle one of three.
spec fn Vote.is_central(self, believed: Tenths, a: Tenths, b: Tenths, c: Tenths) -> Bool {
  figures = [a, b, c]
  if @left_out is some(sensor) {
    return -0.1 <= believed * 2 - (a + b + c - figures[Int(sensor)]) <= 0.1
  }

  figures.count(figure => figure < believed) <= 1
    and figures.count(figure => figure > believed) <= 1
}

// Whether no two of the sensors that count agree, so that the belief is only a guess.
pub fn Vote.is_split(self, readings: Readings) -> Bool {
  claim result == every one: Sensor {
    every other: Sensor {
      one == other or @left_out == one or @left_out == other or not readings.agree(one, other)
    }
  }

  if @left_out is some(sensor) {
    (left, right) = sensor.neighbors()
    return not readings.agree(left, right)
  }

  not (readings.agree(:a, :b) or readings.agree(:a, :c) or readings.agree(:b, :c))
}

fn mean(one: Reading, other: Reading) -> Reading {
  Reading {
    temperature: halfway(one.temperature, other.temperature),
    humidity: halfway(one.humidity, other.humidity),
  }
}

fn halfway(a: Tenths, b: Tenths) -> Tenths { Tenths.units((a.units + b.units) / 2) }

fn median(a: Tenths, b: Tenths, c: Tenths) -> Tenths { max(min(a, b), min(max(a, b), c)) }

// Whether this is no more than 0.8 °C and 3 points of humidity outside the other two.
pub spec fn Reading.is_about_between(self, left: Reading, right: Reading) -> Bool {
  @temperature >= min(left.temperature, right.temperature) - 0.8
    and @temperature <= max(left.temperature, right.temperature) + 0.8
    and @humidity >= min(left.humidity, right.humidity) - 3.0
    and @humidity <= max(left.humidity, right.humidity) + 3.0
}

// While two sensors agree, the third can't drag the belief more than half a tolerance outside
// them, whatever it says and however the earlier votes went.
pub proof fn one_bad_sensor_cannot_mislead(earlier: Vote, readings: Readings, bad: Sensor) {
  spec left = readings.from(bad.neighbors().0)
  spec right = readings.from(bad.neighbors().1)
  spec belief = earlier.next(readings).belief(readings)

  require readings.agree(bad.neighbors().0, bad.neighbors().1)

  claim belief.is_about_between(left, right)
}
