// The grower's orders, which take a device from the controller for a set time.
import ../units { Percent }
import ./equipment { Device, PerDevice }

// `until` is the first minute of the week at which the override no longer applies.
pub data Override { level: Percent, until: Int }
pub type Overrides = PerDevice<Override?>

pub const no_overrides: Overrides = PerDevice { heat: none, vents: none, shade: none, mist: none }

pub fn in_force(overrides: Overrides, device: Device, minute: Int) -> Override? {
  override = try overrides.get(device)
  if minute < override.until { override } else { none }
}
