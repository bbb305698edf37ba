// The grower's orders, which take a device from the controller for a set time.
import json { Json }
import ../clock { Minute }
import ../units { Percent }
import ./equipment { Device, PerDevice }

// `until` is the first minute of the week at which the override no longer applies.
pub data Override { level: Percent, until: Minute }

pub Override is Json {
  version = 2
  fn upgrade(take old: OverrideV1) -> Override { Override { level: old.level, until: old.until } }
}

// Version 1 had no limit on `until`, but the page never saved one outside the week.
data OverrideV1 { level: Percent, until: Int } where 0 <= until <= clock.last_minute
pub OverrideV1 is Json

pub type Overrides = PerDevice<Override?>

pub const no_overrides: Overrides = PerDevice { heat: none, vents: none, shade: none, mist: none }

pub fn in_force(overrides: Overrides, device: Device, minute: Int) -> Override? {
  override = try overrides.get(device)
  if minute < override.until { override } else { none }
}
