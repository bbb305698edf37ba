import ../control/controller { Memory }
import ../control/outdoors { Outdoors }
import ../control/overrides { Override }
import ../control/voting { Reading }
import ./bay { Setup, Truth }
import ./climate { Climate }

fn tomatoes(air: Climate, setup: Setup) -> Bay {
  Bay(
    Truth { minute: 0, crop: :tomatoes, outdoors: Outdoors {}, climate: air },
    setup,
    Memory {},
    [],
  )
}

test "half an hour cold, wet and misled, and then an hour of half heat and full mist" {
  var busy = Setup {}
  busy.overrides.heat = Override { level: 50, until: 1 }
  busy.overrides.mist = Override { level: 100, until: 1 }
  stale = Reading { temperature: 20.0, humidity: 60.0 }
  misled = Setup { sensors: [:frozen(stale), :frozen(stale), :sound] }

  var tally = Tally {}
  for _ in 0..30 {
    tally = tally.plus(tomatoes(Climate { ..Climate(12.0, 99.0), wet_for: 1 }, misled))
  }

  for _ in 0..60 { tally = tally.plus(tomatoes(Climate(20.0, 60.0), busy)) }

  expect (tally.comfort_percent(), tally.wet_minutes, tally.worst_error) == (200.0 / 3.0, 30, 8.0)
  expect tally.heat_kwh() == 0.11 and tally.mist_liters() == 0.24
}
