// What a bay's sensors report, which is the truth plus noise until something goes wrong.
import ../control/crops { Crop }
import ../control/voting { Reading, Readings, Sensor }
import ../units { tenths }
import ./climate { Climate }

pub type Health = sound | frozen(Reading) | drifting(since: Int)

// A drifting sensor reads warmer and drier as time goes on, which hides the risk of dew.
const drift_minutes_a_degree = 45.0
const most_drift = 8.0
const humidity_lost_a_degree = 3.0

pub fn read_all(health: [Health; 3], climate: Climate, crop: Crop, minute: Int) -> Readings {
  first_serial = 3 * Int(crop)
  Readings {
    a: read_one(health[Int(Sensor.a)], climate, first_serial, minute),
    b: read_one(health[Int(Sensor.b)], climate, first_serial + 1, minute),
    c: read_one(health[Int(Sensor.c)], climate, first_serial + 2, minute),
  }
}

fn read_one(health: Health, climate: Climate, serial: Int, minute: Int) -> Reading {
  drift = match health {
    :sound => 0.0
    :frozen(reading) => return reading
    :drifting(since) => (F64(minute - since) / drift_minutes_a_degree).clamp(0.0, most_drift)
  }

  temperature = climate.temperature + 0.25 * noise(serial, minute) + drift
  humidity = climate.humidity() + 1.2 * noise(serial + 12, minute) - humidity_lost_a_degree * drift
  Reading {
    temperature: tenths(temperature).clamp(-50.0, 90.0),
    humidity: tenths(humidity).clamp(1.0, 100.0),
  }
}

// A slow wobble from -1 to 1 that's different for each sensor. It isn't random, so that going back
// and playing the week again gives the same readings.
fn noise(serial: Int, minute: Int) -> F64 {
  (time, phase) = (F64(minute), F64(serial))
  0.7 * (time / (61.0 + 3.0 * phase) + 2.1 * phase).sin()
    + 0.3 * (time / (7.0 + phase) + phase).sin()
}
