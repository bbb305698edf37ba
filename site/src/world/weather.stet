// A made-up spring week. It's the same every time, so that two runs can be compared.
import math { pi }
import ../clock { Day, Minute }
import ../control/outdoors { Outdoors }
import ../moisture
import ../units { tenths }

// Each day has its low at 04:00, and the rest of these at 14:00.
data Forecast { low: F64, high: F64, dew_point: F64, cloud: F64, wind: F64 }

table forecast(day: Day) -> Forecast {
  :monday    => Forecast { low: 7.0, high: 17.0, dew_point: 6.0, cloud: 25.0, wind: 12.0 }
  :tuesday   => Forecast { low: -1.0, high: 14.0, dew_point: -1.0, cloud: 0.0, wind: 6.0 }
  :wednesday => Forecast { low: 9.0, high: 15.0, dew_point: 14.0, cloud: 100.0, wind: 18.0 }
  :thursday  => Forecast { low: 8.0, high: 14.0, dew_point: 5.0, cloud: 45.0, wind: 58.0 }
  :friday    => Forecast { low: 6.0, high: 20.0, dew_point: 6.0, cloud: 15.0, wind: 14.0 }
  :saturday  => Forecast { low: 11.0, high: 26.0, dew_point: 8.0, cloud: 0.0, wind: 8.0 }
  :sunday    => Forecast { low: 14.0, high: 21.0, dew_point: 16.0, cloud: 70.0, wind: 10.0 }
}

pub table headline(day: Day) -> Str {
  :monday    => "Mild"
  :tuesday   => "Frost"
  :wednesday => "Rain"
  :thursday  => "Gale"
  :friday    => "Bright"
  :saturday  => "Hot"
  :sunday    => "Muggy"
}

pub const sunrise = 6 * clock.hour
pub const sunset = 20 * clock.hour
const coldest = 4 * clock.hour
const warmest = 14 * clock.hour

pub fn at(minute: Minute) -> Outdoors {
  temperature = temperature_at(minute)
  cloud = between_days(minute, day => day.cloud)
  vapor = moisture.saturation(between_days(minute, day => day.dew_point))
  clear_sun = 850.0 * (pi * (daylight_gone(minute) else 0.0)).sin().pow(1.3)
  Outdoors {
    temperature: tenths(temperature),
    humidity: (100.0 * vapor / moisture.saturation(temperature)).round().to_int_clamped(0, 100),
    sun: (clear_sun * (1.0 - 0.008 * cloud)).round().to_int_clamped(),
    cloud: cloud.round().to_int_clamped(0, 100),
    wind: wind_at(minute).round().to_int_clamped(),
  }
}

pub fn is_raining(outdoors: Outdoors) -> Bool { outdoors.cloud >= 88 }

// How far the sun has crossed the sky, from 0 to 1, or none at night.
pub fn daylight_gone(minute: Minute) -> F64? {
  time = minute % clock.day
  if sunrise <= time < sunset { F64(time - sunrise) / F64(sunset - sunrise) } else { none }
}

// The week's first and last days stand in for the days beyond them.
fn forecast_for(day_number: Int) -> Forecast { forecast(Day.all[day_number.clamp(0, 6)]) }

fn temperature_at(minute: Minute) -> F64 {
  day_number = (minute - coldest).floor_div(clock.day)
  since_low = (minute - coldest).floor_mod(clock.day)
  today = forecast_for(day_number)
  rise = warmest - coldest
  if since_low < rise { return ease(today.low, today.high, since_low, rise) }
  ease(today.high, forecast_for(day_number + 1).low, since_low - rise, clock.day - rise)
}

// The wind drops at night to half of what it would be by day.
fn wind_at(minute: Minute) -> F64 {
  turn = 2.0 * pi * F64(minute - warmest) / F64(clock.day)
  between_days(minute, day => day.wind) * (0.75 + 0.25 * turn.cos())
}

fn between_days(minute: Minute, part: fn(Forecast) -> F64) -> F64 {
  day_number = (minute - warmest).floor_div(clock.day)
  gone = (minute - warmest).floor_mod(clock.day)
  ease(part(forecast_for(day_number)), part(forecast_for(day_number + 1)), gone, clock.day)
}

fn ease(from: F64, to: F64, gone: Int, whole: Int) -> F64 {
  from + (to - from) * (1.0 - (pi * F64(gone) / F64(whole)).cos()) / 2.0
}
