import ../clock { Minute }

test "sound sensors stay near the truth, and never lose a vote" (crop: Crop, minute: Minute) {
  readings = read_all([:sound, :sound, :sound], Climate(20.0, 70.0), crop, minute)
  for sensor in Sensor.all {
    expect 19.7 <= readings.from(sensor).temperature <= 20.3
    expect 68.8 <= readings.from(sensor).humidity <= 71.2
    expect not readings.outvote(sensor)
  }
}

test "a frozen sensor repeats itself, and a drifting one reads warm and dry" {
  held = Reading { temperature: 5.0, humidity: 40.0 }
  readings = read_all([:sound, :frozen(held), :drifting(100)], Climate(20.0, 70.0), :lettuce, 280)
  expect readings.b == held
  expect 23.7 <= readings.c.temperature <= 24.3 and 56.8 <= readings.c.humidity <= 59.2
}

test "a sensor drifts 1 degree and 3 points every 45 minutes, and stops at 8 degrees" {
  air = Climate(20.0, 70.0)
  for (minutes, degrees) in [(0, 0), (45, 1), (315, 7), (360, 8), (9000, 8)] {
    sound = read_one(:sound, air, 0, 100 + minutes)
    drifted = read_one(:drifting(100), air, 0, 100 + minutes)
    expect (drifted.temperature - sound.temperature).units == 10 * degrees
    expect (sound.humidity - drifted.humidity).units == 30 * degrees
  }
}
