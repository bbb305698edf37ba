// The four devices in each bay.

pub table Device | label: Str {
  heat           | "Heat"
  vents          | "Vents"
  shade          | "Shade"
  mist           | "Mist"
}

pub data PerDevice<T> { heat: T, vents: T, shade: T, mist: T }

pub fn for_all<T: Copy>(value: T) -> PerDevice<T> {
  PerDevice { heat: value, vents: value, shade: value, mist: value }
}

pub fn PerDevice.get<T: Copy>(self, device: Device) -> T {
  match device {
    :heat => @heat
    :vents => @vents
    :shade => @shade
    :mist => @mist
  }
}

pub fn PerDevice.set<T>(edit self, device: Device, take value: T) {
  match device {
    :heat => @heat = value
    :vents => @vents = value
    :shade => @shade = value
    :mist => @mist = value
  }
}

// The claims find devices by `get` too, so they wouldn't notice if it mixed two up.
expect Device.all.map(device => PerDevice { heat: 1, vents: 2, shade: 3, mist: 4 }.get(device))
  == [1, 2, 3, 4]
