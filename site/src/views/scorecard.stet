// The week's results: a table as it goes, and a verdict at its end.
import extra/data_table
import ../clock
import ../desk/desk
import ../score

pub view Scorecard() {
  live scores = score.by_bay(desk.house.value)
  live columns = [
    data_table.column("bay", "Bay"),
    data_table.column("comfort", "Time in temperature range", numeric: true),
    data_table.column("wet_minutes", "Wet leaves", numeric: true),
    data_table.column("mold", "Mold", numeric: true),
    data_table.column("heat", "Heat used", numeric: true),
    data_table.column("mist", "Mist used", numeric: true),
    data_table.column("worst_error", "Worst error in belief", numeric: true),
  ]
  live table = data_table.table(@scores, row => row.bay, @columns)

  <section class="panel full-width scorecard">
    <h2>"How the crops have really fared"</h2>
    <data_table.Table table={@table} label="Results by bay">
      view cell(row, field) {
        match field {
          "comfort" => "{row.comfort.to_fixed(1)}%"
          "wet_minutes" => "{clock.duration_text(row.wet_minutes)}"
          "mold" => <span class.danger={row.mold > 0.0}>"{row.mold.to_fixed(1)}%"</span>
          "heat" => "{row.heat.to_fixed(2)} kWh/m²"
          "mist" => "{row.mist.to_fixed(2)} L/m²"
          "worst_error" => "{row.worst_error.to_fixed(1)} °C"
          else => "{row.bay}"
        }
      }
    </data_table.Table>
  </section>
}

pub view Ending() {
  live yours = score.overall(score.by_bay(desk.house.value))
  live alone = score.hands_off()

  <section class="panel week-end" role="status">
    <h2>"The week is over"</h2>
    <dl class="stats">
      <Outcome label="Crop with mold" unit="%" yours={@yours.mold} alone={@alone.mold}/>
      <Outcome
        label="Time in temperature range"
        unit="%"
        yours={@yours.comfort}
        alone={@alone.comfort}
      />
      <Outcome label="Heat used" unit=" kWh/m²" yours={@yours.heat} alone={@alone.heat}/>
    </dl>
    <p>"Drag the timeline back to any minute, and try something else from there."</p>
  </section>
}

view Outcome(label: Str, unit: Str, yours: F64, alone: F64) {
  <div>
    <dt>{label}</dt>
    <dd>"{yours.to_fixed(1)}{unit}"</dd>
    <dd>"Controller alone: {alone.to_fixed(1)}{unit}"</dd>
  </div>
}
