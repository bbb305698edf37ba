import ./equipment

const idle: Plan = equipment.for_all(Choice {})

// Tomatoes like 16 to 27 °C, and at least 50% humidity.
fn tomatoes(temperature: Tenths, humidity: Tenths = 60.0, sun: Int = 200) -> Situation {
  Situation {
    crop: :tomatoes,
    air: Reading { temperature, humidity },
    is_split: false,
    has_stuck_pair: false,
    dew: dew.Watch {
      leaf: temperature,
      unrounded_leaf: dew.Thousandths.units(100 * temperature.units),
      dew_point: 5.0,
      risk: :dry,
    },
    outdoors: Outdoors { sun },
  }
}

fn damp(situation: Situation) -> Situation {
  Situation {
    ..situation,
    dew: dew.Watch { leaf: 16.5, unrounded_leaf: 16.5, dew_point: 15.0, risk: :damp },
  }
}

expect make(tomatoes(20.0), idle) == idle

test "heat starts under 17 degrees, and runs on to 18" {
  expect make(tomatoes(17.0), idle) == idle
  heating = make(tomatoes(16.5), idle)
  expect heating == PerDevice { ..idle, heat: Choice { level: 75, reason: :cold } }
  expect make(tomatoes(17.8), heating).heat.level == 10
  expect make(tomatoes(18.0), heating) == idle
}

test "a warming bay gets vents, then shade, then mist" {
  expect make(tomatoes(24.0, sun: 700), idle) == idle
  expect make(tomatoes(24.5, sun: 700), idle)
    == PerDevice { ..idle, vents: Choice { level: 50, reason: :hot } }
  shaded = make(tomatoes(26.5, sun: 700), idle)
  expect (shaded.vents.level, shaded.shade.level, shaded.mist.level) == (100, 70, 0)
  expect make(tomatoes(27.1, sun: 700), idle).mist == Choice { level: 100, reason: :hot }
}

test "the shade stays drawn until the sun weakens" {
  shaded = make(tomatoes(26.5, sun: 700), idle)
  expect make(tomatoes(22.0, sun: 500), shaded).shade.level == 70
  expect make(tomatoes(26.5, sun: 499), shaded).shade.level == 0
}

test "high wind draws the shade sooner, and fully" {
  gale = Situation { ..tomatoes(23.0), outdoors: Outdoors { sun: 200, wind: 40 } }
  expect make(gale, idle).shade == Choice { level: 100, reason: :strong_sun }
}

test "a damp night gets heat, a crack of vent and the screen, which stays until sunrise" {
  drying = make(damp(tomatoes(19.0, sun: 0)), idle)
  expect drying == PerDevice {
    heat: Choice { level: 50, reason: :drying },
    vents: Choice { level: 25, reason: :drying },
    shade: Choice { level: 100, reason: :night_screen },
    mist: Choice { reason: :near_dew },
  }

  expect make(tomatoes(19.0, sun: 0), drying).shade.level == 100
  expect make(tomatoes(19.0, sun: 1), drying) == idle
}

test "a bay that's already hot isn't heated to dry it" {
  expect make(damp(tomatoes(25.0)), idle).heat.level == 0
}

test "dry air is misted, unless the sensors can't agree on it" {
  dry = tomatoes(20.0, humidity: 48.0)
  expect make(dry, idle).mist == Choice { level: 50, reason: :dry_air }
  expect make(Situation { ..dry, is_split: true }, idle).mist == Choice { reason: :split_vote }
}

test "stuck sensors stop the mist, and change no other device" (air: Reading) {
  sure = tomatoes(air.temperature, humidity: air.humidity, sun: 700)
  expect make(Situation { ..sure, has_stuck_pair: true }, idle)
    == PerDevice { ..make(sure, idle), mist: Choice { reason: :stuck_sensors } }
}

test "a bay that's both cold and damp is heated steadily, for whichever needs more" {
  cold = make(damp(tomatoes(16.5)), idle)
  expect cold.heat == Choice { level: 75, reason: :cold }
  drying = make(damp(tomatoes(17.2)), cold)
  expect drying.heat == Choice { level: 50, reason: :drying }
  expect make(tomatoes(17.2), drying).heat == Choice { level: 40, reason: :cold }
}

test "a bay that's barely hot still gets all the vent that drying needs" {
  venting = make(tomatoes(24.5), idle)
  expect make(damp(tomatoes(22.7)), venting).vents == Choice { level: 25, reason: :drying }
}

test "drying heat runs up to 22.5 degrees, and starts again only under 22" {
  drying = make(damp(tomatoes(21.9)), idle)
  expect make(damp(tomatoes(22.4)), drying).heat == Choice { level: 5, reason: :drying }
  expect make(damp(tomatoes(22.5)), drying).heat.level == 0
  expect make(damp(tomatoes(22.0)), idle).heat.level == 0
}
