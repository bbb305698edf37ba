// The chosen bay's three sensors, how they voted, and the buttons that break them.
import ../control/voting { Sensor }
import ../desk/changes
import ../desk/desk
import ../explain
import ../world/bay { Bay, Change }

pub view Ballot(bay: Bay) {
  <section class="panel">
    <header>
      <h2>"Sensor vote"</h2>
      <small class="muted">
        "Agreeing is within {voting.temperature_tolerance} °C and {voting.humidity_tolerance}%"
      </small>
    </header>
    <ul>
      for sensor in Sensor.all { <Voter bay={bay} sensor={sensor}/> }
    </ul>
    <p class="verdict">{explain.vote(bay)}</p>
  </section>
}

view Voter(bay: Bay, sensor: Sensor) {
  live is_out = bay.decision.vote.left_out == sensor
  live health = bay.health(sensor)

  <li class="voter" class.out={@is_out}>
    <h3>
      "{sensor.letter()} " if @is_out { "is left out" } else { "counts" }
    </h3>
    <b class="reading">"{bay.reading(sensor).temperature} °C"</b>
    <span class="reading">"{bay.reading(sensor).humidity}%"</span>
    match @health {
      :sound => <span class="badge">"Working"</span>
      :frozen(_) => <span class="badge warning">"Frozen"</span>
      :drifting(_) => <span class="badge warning">"Drifting"</span>
    }
    <div class="buttons">
      <FaultButton
        sensor={sensor}
        verb="Freeze"
        fault={:freeze(sensor)}
        has_fault={@health is :frozen(_)}
      />
      <FaultButton
        sensor={sensor}
        verb="Drift"
        fault={:drift(sensor)}
        has_fault={@health is :drifting(_)}
      />
    </div>
  </li>
}

// The button that caused a fault also repairs it, and so keeps the keyboard's focus.
view FaultButton(sensor: Sensor, verb: Str, fault: Change, has_fault: Bool) {
  live label: Text = if has_fault { "Repair" } else { verb }

  <button
    class="small"
    aria-label="{@label} sensor {sensor.letter()}"
    disabled={desk.week.is_over()}
    on.click={changes.act(if has_fault { :repair(sensor) } else { fault })}
  >
    {@label}
  </button>
}
