// The physics of damp air, by the Magnus formula. Temperatures are in °C, humidity is relative and
// in percent, and vapor is in grams per cubic meter.

fn magnus(temperature: F64) -> F64 { 17.62 * temperature / (243.12 + temperature) }

// The most vapor that air can hold.
pub fn saturation(temperature: F64) -> F64 {
  1324.5 * magnus(temperature).exp() / (273.15 + temperature)
}

// The temperature at which a surface in this air begins to collect dew.
pub fn dew_point(temperature: F64, humidity: F64) -> F64 {
  exponent = (humidity / 100.0).ln() + magnus(temperature)
  243.12 * exponent / (17.62 - exponent)
}

// The expected figures are from psychrometric tables.
expect saturation(20.0).is_near(17.3, 0.1) and saturation(0.0).is_near(4.85, 0.05)
expect dew_point(20.0, 50.0).is_near(9.3, 0.1) and dew_point(30.0, 80.0).is_near(26.2, 0.1)
