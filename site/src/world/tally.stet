// A bay's running totals, which are judged on the truth and not on what was believed.
import ./bay { Bay }
import ./climate

// The two `percent_minutes` add up a device's level over every minute.
pub data Tally {
  minutes: Int = 0,
  comfortable_minutes: Int = 0,
  wet_minutes: Int = 0,
  heat_percent_minutes: Int = 0,
  mist_percent_minutes: Int = 0,
  worst_error: F64 = 0.0,
}

// The totals once the bay has spent a minute as it is now.
pub fn Tally.plus(self, bay: Bay) -> Tally {
  (crop, air) = (bay.crop(), bay.truth.climate)
  is_comfortable = F64(crop.coolest) <= air.temperature <= F64(crop.warmest)
  Tally {
    minutes: @minutes + 1,
    comfortable_minutes: @comfortable_minutes + Int(is_comfortable),
    wet_minutes: @wet_minutes + Int(air.is_wet()),
    heat_percent_minutes: @heat_percent_minutes + bay.running.heat,
    mist_percent_minutes: @mist_percent_minutes + bay.running.mist,
    worst_error: max(@worst_error, (F64(bay.belief().temperature) - air.temperature).abs()),
  }
}

pub fn Tally.comfort_percent(self) -> F64 {
  if @minutes == 0 { 100.0 } else { 100.0 * F64(@comfortable_minutes) / F64(@minutes) }
}

// Both of these are for one square meter of floor.
pub fn Tally.heat_kwh(self) -> F64 {
  F64(@heat_percent_minutes) / 100.0 * climate.heater_watts / 60_000.0
}

pub fn Tally.mist_liters(self) -> F64 {
  F64(@mist_percent_minutes) / 100.0 * climate.mist_grams_a_minute / 1000.0
}
