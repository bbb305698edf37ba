// The chosen bay's alarm limits, and the dialog in which the grower sets them.
import widgets/dialog
import ../alarms/limits { Limits, Refusal, highest, least_gap, lowest, read_limits }
import ../clock
import ../desk/changes
import ../desk/desk
import ../desk/forms

live current = desk.board.bay(desk.crop).limits

pub view LimitsPanel() {
  <section class="panel">
    <header>
      <h2>"Alarm limits"</h2>
      <button class="small" disabled={desk.week.is_over()} on.click={forms.open_limits()}>
        "Change limits"
      </button>
    </header>
    <p class="muted current-limits">
      "Too cold below {@current.low} °C, and too hot above {@current.high} °C."
    </p>
  </section>
}

table reason(refusal: Refusal) -> Text {
  :not_whole    => "Enter each limit as a whole number of degrees."
  :out_of_range => "Each limit has to be from {lowest} to {highest} °C."
  :too_close    => "The high limit has to be at least {least_gap} °C above the low one."
}

fn refusal_of(low: Str, high: Str) -> Refusal? {
  _ = read_limits(low, high) catch refusal { return refusal }
  none
}

pub view LimitsForm() {
  var low = "{@current.low}"
  var high = "{@current.high}"

  live refusal = refusal_of(@low, @high)

  fn set() {
    changes.set_limits(read_limits(@low, @high) catch _ { return })
    forms.close_limits()
  }

  <dialog.Dialog aria-labelledby="limits-title" on.close={forms.close_limits()}>
    <form on.submit={set()}>
      <h2 id="limits-title">"{desk.crop.label}: alarm limits"</h2>
      <label>"Low limit (°C)" <input inputmode="numeric" value={edit @low}/></label>
      <label>"High limit (°C)" <input inputmode="numeric" value={edit @high}/></label>
      <p class="outcome" role="status">
        if @refusal is some(refusal) {
          <span class="danger">{reason(refusal)}</span>
        } else {
          "They count from now, {clock.stamp(desk.week.now)}. Earlier minutes keep their own."
        }
      </p>
      <p class="muted">
        "Alarms go by the sensors, so bad ones can raise a false alarm or hide a real one."
      </p>
      <footer>
        <button type="button" on.click={forms.close_limits()}>"Close"</button>
        <button class="primary" disabled={@refusal is not none}>"Set limits"</button>
      </footer>
    </form>
  </dialog.Dialog>
}
