// One bay at one minute: the truth, what the controller made of it, and what's really running.
import ../alarms/alarm { Request }
import ../clock { Minute }
import ../control/controller { Decision, Inputs, Memory }
import ../control/crops { Crop }
import ../control/equipment { Device, PerDevice }
import ../control/outdoors { Outdoors }
import ../control/overrides { Override, Overrides, in_force, no_overrides }
import ../control/voting { Reading, Sensor }
import ../units { Percent }
import ./climate { Climate, Levels }
import ./sensors { Health }

// Something that the grower, or bad luck, does to a bay.
pub type Change =
  | override(Device, Override)
  | release(Device)
  | jam
  | unjam
  | freeze(Sensor)
  | drift(Sensor)
  | repair(Sensor)
  // The week hands these to the bay's alarms, and never to the Bay.
  | alarms(Request)

// Whether this starts, replaces or cancels the device's override.
pub spec fn Change.is_for(self, device: Device) -> Bool {
  match self {
    :override(changed, _) | :release(changed) => changed == device
    else => false
  }
}

// What the changes so far add up to.
pub data Setup {
  overrides: Overrides = no_overrides,
  jammed_at: Percent? = none,
  sensors: [Health; 3] = [:sound, :sound, :sound],
}

// The facts of a minute that no change can alter.
pub data Truth { minute: Minute, crop: Crop, outdoors: Outdoors, climate: Climate }

pub type Bay {
  pub readonly truth: Truth,
  pub readonly setup: Setup,
  pub readonly decision: Decision,
  pub readonly running: Levels,
}
  // The controller was told the right time, weather, overrides and crop, and what the sensors read.
  claim @decision.inputs.minute == @truth.minute and @decision.inputs.outdoors == @truth.outdoors
  claim @decision.inputs.overrides == @setup.overrides and @decision.inputs.crop == @truth.crop
  claim sensors.read_all(@setup.sensors, @truth.climate, @truth.crop, @truth.minute) returns _
  claim @decision.inputs.readings
    == sensors.read_all(@setup.sensors, @truth.climate, @truth.crop, @truth.minute)
  // The equipment does as it's ordered, apart from a jammed vent, which is where it stuck.
  claim every device: Device {
    @running.get(device) == @decision.orders.get(device).level
      or (device == :vents and @setup.jammed_at is not none)
  }
  claim if @setup.jammed_at is some(level) { @running.vents == level }
  // Both locks hold for the equipment itself, even when a vent is jammed.
  claim if @decision.situation.dew.risk == :flagged { @running.mist == 0 }
  claim if @truth.outdoors.wind >= 40 { @running.vents == 0 }

// The changes take effect at once and in order, so a vent that's opened and then jammed in the
// same minute is jammed open.
pub fn Bay.new(truth: Truth, setup: Setup, memory: Memory, changes: [Change]) -> Bay {
  claim identical(result.truth, truth)

  // However many changes there are, the controller moves on by just one minute.
  claim result.decision.follows(memory)

  // Nothing but a change to its own device alters an override, so none is cut short or extended.
  claim every device: Device {
    result.setup.overrides.get(device) == setup.override_after(changes, device)
  }

  // A vent is jammed from a jam until it's freed, and until then only high wind moves it.
  claim result.is_jammed() == setup.is_jammed_after(changes)
  claim if setup.jammed_at is some(level) and not changes.has(:unjam) {
    result.is_jammed() and result.running.vents == if truth.outdoors.wind >= 40 { 0 } else { level }
  }

  // A vent that has just jammed is at the level that it was ordered to.
  claim if setup.has_just_jammed(changes) {
    result.running.vents == result.decision.orders.vents.level
  }

  var bay = settle(truth, setup, memory)
  for done, change in changes {
    invariant every device: Device {
      bay.setup.overrides.get(device) == setup.override_after(changes[..done], device)
    }

    invariant bay.is_jammed() == setup.is_jammed_after(changes[..done])
    invariant if setup.has_just_jammed(changes[..done]) {
      bay.running.vents == bay.decision.orders.vents.level
    }

    invariant identical(bay.truth, truth) and bay.decision.follows(memory)

    // A jam changes nothing that the controller is told, so the vent sticks at what it orders.
    spec before = bay
    bay = settle(truth, bay.setup_after(change), memory)
    prove if change == :jam { identical(bay.decision.inputs, before.decision.inputs) }
  }

  bay
}

pub spec fn Setup.override_after(self, changes: [Change], device: Device) -> Override? {
  match changes.filter(change => change.is_for(device)).last() {
    some(:override(_, override)) => override
    some(_) => none
    none => @overrides.get(device)
  }
}

pub spec fn Setup.is_jammed_after(self, changes: [Change]) -> Bool {
  match changes.filter(change => change is :jam | :unjam).last() {
    some(change) => change == :jam
    none => @jammed_at is not none
  }
}

pub spec fn Setup.has_just_jammed(self, changes: [Change]) -> Bool {
  changes.last() == Change.jam and not @is_jammed_after(changes[..changes.size - 1])
}

fn settle(truth: Truth, setup: Setup, memory: Memory) -> Bay {
  claim identical(result.truth, truth) and result.setup.overrides == setup.overrides
  claim identical(result.setup.sensors, setup.sensors)
  claim result.setup.jammed_at
    == if truth.outdoors.wind >= 40 and setup.jammed_at is not none {
      some(0)
    } else {
      setup.jammed_at
    }

  claim result.decision.follows(memory)

  Truth { minute, crop, outdoors, climate } = truth
  readings = sensors.read_all(setup.sensors, climate, crop, minute)
  inputs = Inputs { minute, crop, readings, outdoors, overrides: setup.overrides }
  decision = controller.decide(inputs, memory)

  // It's the motor that jams. The storm latch drops a vent shut without it, and there it stays.
  jammed_at: Percent? = if outdoors.is_high_wind() and setup.jammed_at is not none {
    0
  } else {
    setup.jammed_at
  }

  running = PerDevice {
    heat: decision.orders.heat.level,
    vents: jammed_at else decision.orders.vents.level,
    shade: decision.orders.shade.level,
    mist: decision.orders.mist.level,
  }

  Bay { truth, setup: Setup { ..setup, jammed_at }, decision, running }
}

fn Bay.setup_after(self, change: Change) -> Setup {
  claim every device: Device {
    result.overrides.get(device) == match change {
      :override(changed, override) if changed == device => some(override)
      :release(changed) if changed == device => none
      else => @setup.overrides.get(device)
    }
  }

  // A vent jams where it is.
  claim result.jammed_at == match change {
    :jam => some(@running.vents)
    :unjam => none
    else => @setup.jammed_at
  }

  claim if change == :jam {
    identical(result.sensors, @setup.sensors) and result.overrides == @setup.overrides
  }

  // Breaking a part in the way that it's already broken leaves it as it is.
  claim if @has_fault(change) { identical(result, @setup) }

  var setup = @setup
  match change {
    :override(device, override) => setup.overrides.set(device, override)
    :release(device) => setup.overrides.set(device, none)
    :jam => setup.jammed_at = @running.vents
    :unjam => setup.jammed_at = none
    :freeze(sensor) => setup.sensors[Int(sensor)] = :frozen(@reading(sensor))
    :drift(sensor) => if @health(sensor) is not :drifting(_) {
      setup.sensors[Int(sensor)] = :drifting(@truth.minute)
    }
    :repair(sensor) => setup.sensors[Int(sensor)] = :sound
    :alarms(_) => {}
  }

  setup
}

spec fn Bay.has_fault(self, change: Change) -> Bool {
  match change {
    :jam => @is_jammed()
    :freeze(sensor) => @health(sensor) is :frozen(_)
    :drift(sensor) => @health(sensor) is :drifting(_)
    :override(_, _) | :release(_) | :unjam | :repair(_) | :alarms(_) => false
  }
}

pub fn Bay.crop(self) -> Crop { @truth.crop }
pub fn Bay.belief(self) -> Reading { @decision.situation.air }
pub fn Bay.is_flagged(self) -> Bool { @decision.situation.dew.risk == :flagged }
pub fn Bay.has_guess_alert(self) -> Bool { @decision.guess_alert != :clear }
pub fn Bay.is_jammed(self) -> Bool { @setup.jammed_at is not none }
pub fn Bay.reading(self, sensor: Sensor) -> Reading { @decision.inputs.readings.from(sensor) }
pub fn Bay.health(self, sensor: Sensor) -> Health { @setup.sensors[Int(sensor)] }

pub fn Bay.override_of(self, device: Device) -> Override? {
  in_force(@setup.overrides, device, @truth.minute)
}
