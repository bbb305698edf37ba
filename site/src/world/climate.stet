// The true conditions in a bay, which the controller never sees. This is a toy model, with
// plausible numbers for one square meter of floor.
import ../control/crops { Crop }
import ../control/equipment { PerDevice }
import ../control/outdoors { Outdoors }
import ../moisture { saturation }
import ../units { Percent }

pub type Levels = PerDevice<Percent>

pub const heater_watts = 220.0
pub const mist_grams_a_minute = 4.0

// Soil, benches and plants store heat and moisture too, so these are more than the air's own.
const joules_per_degree = 30_000.0
const moisture_volume = 14.0

// The heat carried by one cubic meter of air a minute for each degree, and taken up by evaporating
// one gram of water a minute.
const airflow_watts = 20.0
const evaporation_watts = 41.0

// The air that passes through each doorway between bays, in cubic meters a minute.
const doorway_airflow = 0.08

const leaf_lag_minutes = 15.0

// Spores germinate once leaves have been wet for this long without a break.
pub const germination_minutes = 60
const mold_percent_a_minute = 0.05

// Vapor is in grams per cubic meter, and mold is the percentage of the crop that it has reached.
pub data Climate { temperature: F64, vapor: F64, leaf: F64, wet_for: Int = 0, mold: F64 = 0.0 }

pub fn Climate.new(temperature: F64, humidity: F64) -> Climate {
  Climate {
    temperature,
    vapor: saturation(temperature) * humidity / 100.0,
    leaf: temperature - 1.0,
  }
}

pub fn Climate.humidity(self) -> F64 { 100.0 * @vapor / saturation(@temperature) }
pub fn Climate.dew_point(self) -> F64 { moisture.dew_point(@temperature, @humidity()) }
pub fn Climate.margin(self) -> F64 { @leaf - @dew_point() }
pub fn Climate.is_wet(self) -> Bool { @wet_for > 0 }

// The climate one minute later.
pub fn Climate.next(
  self,
  crop: Crop,
  running: Levels,
  outdoors: Outdoors,
  neighbors: [Climate],
) -> Climate {
  watts = @heat_gain(running, outdoors)
    + neighbors.sum(it => it.temperature - @temperature) * doorway_airflow * airflow_watts
  grams = @moisture_gain(crop, running, outdoors)
    + neighbors.sum(it => it.vapor - @vapor) * doorway_airflow

  temperature = @temperature + watts * 60.0 / joules_per_degree
  var later = Climate {
    temperature,
    vapor: min(@vapor + grams / moisture_volume, saturation(temperature)),
    leaf: @leaf + (temperature + leaf_offset(running, outdoors) - @leaf) / leaf_lag_minutes,
    mold: @mold,
  }

  if later.margin() <= 0.0 { later.wet_for = @wet_for + 1 }
  if later.wet_for > germination_minutes { later.mold = min(@mold + mold_percent_a_minute, 100.0) }
  later
}

fn Climate.heat_gain(self, running: Levels, outdoors: Outdoors) -> F64 {
  through_glass = (6.0 + 0.06 * F64(outdoors.wind)) * (1.0 - 0.3 * share(running.shade))
  loss_per_degree = through_glass + airflow(running, outdoors) * airflow_watts
  heater_watts * share(running.heat)
    + 0.42 * F64(outdoors.sun) * exposure(running)
    - evaporation_watts * @mist_evaporated(running)
    - loss_per_degree * (@temperature - F64(outdoors.temperature))
}

fn Climate.moisture_gain(self, crop: Crop, running: Levels, outdoors: Outdoors) -> F64 {
  outside = F64(outdoors.temperature)
  light = F64(outdoors.sun) * exposure(running)
  breathed_out = thirst(crop) * (0.55 + 0.006 * light) * (0.7 + 0.3 * @dryness())
  on_glass =
    0.1 * exposure(running) * max(0.0, @vapor - saturation(0.4 * @temperature + 0.6 * outside))
  outside_vapor = saturation(outside) * share(outdoors.humidity)
  breathed_out
    + @mist_evaporated(running)
    - on_glass
    - airflow(running, outdoors) * (@vapor - outside_vapor)
}

// How readily the air takes up water, from 0 when it's saturated to 1.
fn Climate.dryness(self) -> F64 { min((saturation(@temperature) - @vapor) / 4.0, 1.0) }

fn Climate.mist_evaporated(self, running: Levels) -> F64 {
  mist_grams_a_minute * share(running.mist) * @dryness()
}

table thirst(crop: Crop) -> F64 {
  :seedlings => 0.6
  :tomatoes  => 1.0
  :cucumbers => 1.3
  :lettuce   => 0.7
}

// The air swapped with the outdoors, in cubic meters a minute. A little leaks past shut vents.
fn airflow(running: Levels, outdoors: Outdoors) -> F64 {
  (0.02 + 1.5 * share(running.vents)) * (1.0 + F64(outdoors.wind) / 50.0)
}

fn leaf_offset(running: Levels, outdoors: Outdoors) -> F64 {
  exposure(running) * (0.0037 * F64(outdoors.sun) - 2.0 * (1.0 - 0.8 * share(outdoors.cloud)))
}

// The share of the sky that reaches the crop past the shade screen.
fn exposure(running: Levels) -> F64 { 1.0 - 0.6 * share(running.shade) }

fn share(percent: Percent) -> F64 { F64(percent) / 100.0 }
