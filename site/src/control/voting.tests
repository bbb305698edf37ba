fn temperatures(a: Tenths, b: Tenths, c: Tenths) -> Readings {
  Readings {
    a: Reading { temperature: a, humidity: 70.0 },
    b: Reading { temperature: b, humidity: 70.0 },
    c: Reading { temperature: c, humidity: 70.0 },
  }
}

test "three that agree all count, and the middle one is believed" {
  readings = temperatures(20.9, 20.0, 20.1)
  vote = Vote {}.next(readings)
  expect vote.left_out is none and not vote.is_split(readings)
  expect vote.belief(readings).temperature == 20.1
}

test "the odd one out is dropped, and the other two are averaged" {
  readings = temperatures(20.0, 31.0, 21.0)
  vote = Vote {}.next(readings)
  expect vote.left_out == Sensor.b and not vote.is_split(readings)
  expect vote.belief(readings).temperature == 20.5
}

test "a sensor that still agrees with one neighbor stays in" {
  expect Vote {}.next(temperatures(20.0, 21.0, 22.5)).left_out is none
  expect Vote {}.next(temperatures(20.0, 21.0, 22.6)).left_out == Sensor.c
}

test "humidity alone can lose the vote" {
  damp = Reading { temperature: 20.0, humidity: 76.1 }
  expect Vote {}.next(Readings { ..temperatures(20.0, 20.0, 20.0), a: damp }).left_out == Sensor.a
}

test "when no two agree, nobody is dropped and the vote is split" {
  readings = temperatures(30.0, 10.0, 15.0)
  vote = Vote {}.next(readings)
  expect vote.left_out is none and vote.is_split(readings)
  expect vote.belief(readings).temperature == 15.0
}

test "a dropped sensor needs an unbroken hour of agreement" {
  agreed = temperatures(20.0, 20.0, 20.0)
  var vote = Vote { left_out: :c, minutes_agreeing: 58 }.next(temperatures(20.0, 21.0, 22.0))
  for _ in 0..59 { vote = vote.next(agreed) }
  expect vote.left_out == Sensor.c
  expect vote.next(agreed).left_out is none
}

test "a new majority takes the place of an old one" {
  expect Vote { left_out: :c }.next(temperatures(25.0, 20.0, 20.0)).left_out == Sensor.a
}

// The claims find readings by `from` too, so they wouldn't notice if it mixed two up.
test "each sensor gives its own reading" {
  readings = temperatures(1.0, 2.0, 3.0)
  expect Sensor.all.map(sensor => readings.from(sensor).temperature) == [1.0, 2.0, 3.0]
}
