// What the weather station on the roof tells the controller.
import ../units { Percent, Tenths }

pub const high_wind = 40

// The sun is in W/m², and the wind is in km/h.
pub data Outdoors {
  temperature: Tenths = 10.0,
  humidity: Percent = 70,
  sun: Int = 0,
  cloud: Percent = 0,
  wind: Int = 0,
}

pub fn Outdoors.is_high_wind(self) -> Bool { @wind >= high_wind }
pub fn Outdoors.is_dark(self) -> Bool { @sun == 0 }
