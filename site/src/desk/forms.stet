// Which form is open, if any.
import ../control/equipment { Device }

pub var overriding: Device? = none
pub var is_setting_limits = false

pub live is_any_open = @overriding is not none or @is_setting_limits

pub fn open_limits() { @is_setting_limits = true }
pub fn close_limits() { @is_setting_limits = false }
pub fn open_override(device: Device) { @overriding = device }
pub fn close_override() { @overriding = none }
