import ./overrides { Override, no_overrides }
import ./voting { Reading }

const mild = Reading { temperature: 20.0, humidity: 60.0 }
const full_until_100 = Override { level: 100, until: 100 }

fn all_reading(air: Reading) -> Inputs {
  Inputs {
    minute: 99,
    crop: :tomatoes,
    readings: Readings { a: air, b: air, c: air },
    outdoors: Outdoors {},
    overrides: no_overrides,
  }
}

fn orders(inputs: Inputs) -> Plan { decide(inputs, Memory {}).orders }

test "no reading from one sensor can start a device in a mild bay" (wild: Reading) {
  inputs = Inputs { ..all_reading(mild), readings: Readings { a: mild, b: wild, c: mild } }
  expect orders(inputs) == equipment.for_all(Choice {})
}

test "an override runs in its last minute, and not in its stated one" (device: Device) {
  var inputs = all_reading(mild)
  inputs.overrides.set(device, full_until_100)
  expect orders(inputs).get(device) == Choice { level: 100, reason: :overridden(100) }
  inputs.minute = 100
  expect orders(inputs).get(device) == Choice {}
}

test "wind of 40 km/h closes overridden vents" {
  var inputs = all_reading(mild)
  inputs.overrides.vents = full_until_100
  inputs.outdoors.wind = 39
  expect orders(inputs).vents.level == 100
  inputs.outdoors.wind = 40
  expect orders(inputs).vents == Choice { level: 0, reason: :wind_lock }
}

test "a flag stops overridden mist" {
  var inputs = all_reading(Reading { temperature: 20.0, humidity: 95.0 })
  inputs.overrides.mist = full_until_100
  expect orders(inputs).mist == Choice { level: 0, reason: :dew_lock }
}
