// The dialog in which the grower takes over a device for a set time.
import widgets/dialog
import ../clock
import ../control/equipment { Device }
import ../control/outdoors { high_wind }
import ../control/overrides { Override }
import ../desk/changes
import ../desk/desk
import ../desk/forms
import ../explain
import ../units { Percent }

type Length = Int where 1 <= it <= clock.day, "Enter from 1 to 1440 minutes."

const usual_lengths: List<Length> = [15, 60, 180, 480]

pub view OverrideForm(device: Device) {
  var level: Percent = desk.chosen_bay.override_of(device)?.level else 100
  var length: Length? = 60

  // An override can't outlast the week, or its stated minute would never come.
  live until = @length.map(minutes => clock.within_week(desk.week.now + minutes))

  fn start() {
    end = @until else return
    changes.act(:override(device, Override { level: @level, until: end }))
    forms.close_override()
  }

  <dialog.Dialog aria-labelledby="override-title" on.close={forms.close_override()}>
    <form on.submit={start()}>
      <h2 id="override-title">"{desk.crop.label}: override the {device.name}"</h2>
      <label>
        <span>"Level: {explain.level_text(device, @level)}"</span>
        <input type="range" aria-label="Level" min="0" max="100" step="5" value={edit @level}/>
      </label>
      <label>"Minutes" <input inputmode="numeric" value={edit @length}/></label>
      <div class="segmented" role="group" aria-label="Usual lengths">
        for minutes in usual_lengths {
          <button type="button" aria-pressed={@length == minutes} on.click={@length = minutes}>
            {clock.duration_text(minutes)}
          </button>
        }
      </div>
      <p class="ending" role="status">
        if @until is some(end) {
          "It starts now, at {clock.stamp(desk.week.now)}, and ends at "
          <b>{clock.stamp(end)}</b> "."
        } else {
          <span class="danger">"Enter a whole number of minutes, from 1 to 1440."</span>
        }
      </p>
      match device {
        :vents => <p class="muted">
          "Wind of {high_wind} km/h or more will still close the vents."
        </p>
        :mist => <p class="muted">"A condensation flag will still stop the mist."</p>
        :heat | :shade => {}
      }
      <footer>
        <button type="button" on.click={forms.close_override()}>"Close"</button>
        <button class="primary" disabled={@until is none}>"Start override"</button>
      </footer>
    </form>
  </dialog.Dialog>
}
