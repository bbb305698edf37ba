const mild = Reading { temperature: 20.0, humidity: 60.0 }
const steady = Readings { a: mild, b: mild, c: mild }

fn held(take stillness: Stillness, readings: Readings, polls: Int) -> Stillness {
  for _ in 0..polls { stillness = stillness.next(readings, Vote {}) }
  stillness
}

fn stuck(stillness: Stillness) -> List<Sensor> {
  Sensor.all.filter(sensor => stillness.seems_stuck(sensor))
}

test "from 60 minutes ago until now is 61 readings" {
  expect stuck(held(Stillness {}, steady, 60)).is_empty()
  expect stuck(held(Stillness {}, steady, 61)) == [:a, :b, :c]
}

test "a tenth of a degree or of a point is a move, and one stuck sensor isn't a pair" {
  still = held(Stillness {}, steady, 61)
  one_moved = Readings { ..steady, a: Reading { ..mild, temperature: 20.1 } }
  two_moved = Readings { ..one_moved, c: Reading { ..mild, humidity: 60.1 } }
  expect stuck(held(still, one_moved, 1)) == [:b, :c] and held(still, one_moved, 1).has_stuck_pair()
  expect stuck(held(still, two_moved, 1)) == [:b] and not held(still, two_moved, 1).has_stuck_pair()
}

test "a sensor that was left out starts its hour when it counts again" {
  out = held(Stillness {}, steady, 61).next(steady, Vote { left_out: :b })
  expect stuck(out) == [:a, :c] and stuck(held(out, steady, 60)) == [:a, :c]
  expect stuck(held(out, steady, 61)) == [:a, :b, :c]
}
