test "each day lives up to its headline" {
  expect at(clock.at(:tuesday, 4)).temperature == -1.0
  expect is_raining(at(clock.at(:wednesday, 14))) and not is_raining(at(clock.at(:sunday, 14)))
  expect at(clock.at(:thursday, 14)).wind == 58
  expect at(clock.at(:saturday, 14)).temperature == 26.0
}

test "the weather never jumps, and there's just one gale" {
  var gales = 0
  for minute in 1..=clock.last_minute {
    (before, now) = (at(minute - 1), at(minute))
    expect (now.temperature - before.temperature).abs() <= 0.1
    expect (now.sun - before.sun).abs() <= 5 and (now.wind - before.wind).abs() <= 1
    if now.is_high_wind() and not before.is_high_wind() { gales += 1 }
  }

  expect gales == 1
}
