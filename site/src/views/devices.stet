// What each device in the chosen bay is doing and why, with the buttons that interfere.
import icons { Icon }
import ../clock
import ../control/equipment { Device }
import ../desk/changes
import ../desk/desk
import ../desk/forms
import ../explain
import ../world/bay { Bay }
import ./bay_tabs { RiskBadge }

table device_icon(device: Device) -> icons.Drawing {
  :heat  => icons.flame
  :vents => icons.wind
  :shade => icons.blinds
  :mist  => icons.cloud_drizzle
}

pub view Devices(bay: Bay) {
  live watch = bay.decision.situation.dew

  <section class="panel">
    <header><h2>"{bay.crop().label}: what and why"</h2><RiskBadge risk={@watch.risk}/></header>
    <p class="dew-watch">{explain.dew_watch(@watch)}</p>
    <ul>
      for device in Device.all { <DeviceRow bay={bay} device={device}/> }
    </ul>
  </section>
}

view DeviceRow(bay: Bay, device: Device) {
  live level = bay.running.get(device)
  live is_locked = bay.decision.orders.get(device).reason is :wind_lock | :dew_lock

  <li
    class="device device-{device.name}"
    class.running={@level > 0}
    class.locked={@is_locked}
    tabindex="-1"
  >
    <span class="dial" style.--level="{@level}%">
      <Icon name={if @is_locked { icons.lock } else { device_icon(device) }}/>
    </span>
    <h3>"{device.label} " <span class="level">{explain.level_text(device, @level)}</span></h3>
    <div class="buttons">
      if device == :vents {
        <button
          class="small"
          disabled={desk.week.is_over()}
          on.click={changes.act(if bay.is_jammed() { :unjam } else { :jam })}
        >
          if bay.is_jammed() { "Free vent" } else { "Jam vent" }
        </button>
      }
      <button
        class="small"
        aria-label="Override {device.name}"
        disabled={desk.week.is_over()}
        on.click={forms.open_override(device)}
      >
        "Override"
      </button>
    </div>
    <p class="why">{explain.choice(bay, device)}</p>
    if bay.override_of(device) is some(override) {
      <p class="override">
        <span>
          "Override: {explain.level_text(device, override.level)}, {clock.duration_text(override.until - bay.truth.minute)} left"
        </span>
        <button
          class="link"
          aria-label="Cancel {device.name} override"
          on.click={changes.act(:release(device))}
        >
          "Cancel"
        </button>
      </p>
    }
  </li>
}
