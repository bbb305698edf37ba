// What the controller believed about the chosen bay, drawn over what was true.
import ../clock
import ../control/dew
import ../control/equipment { Device }
import ../desk/desk
import ../explain
import ../plot { Axis, Frame, Measure, Source, Span }
import ../units { tenths }
import ../world/bay { Bay }

// The thin lanes under the devices' own, each of which is either on or off.
table StatusLane | label: Str {
  flagged        | "Flagged"
  wet            | "Truly wet"
  wind           | "High wind"
  outvoted       | "Sensor out"
}

fn StatusLane.is_on(self, bay: Bay) -> Bool {
  match self {
    :flagged => bay.is_flagged()
    :wet => bay.truth.climate.is_wet()
    :wind => bay.truth.outdoors.is_high_wind()
    :outvoted => bay.decision.vote.left_out is not none
  }
}

table line_class(source: Source) -> Literal {
  :sensor(_) => "sensor"
  :truth     => "truth"
  :belief    => "belief"
}

var span = Span.day

// How far across the charts the pointer is, from 0 to 1.
var pointer: F64? = none

live frame = Frame { crop: desk.crop, span: @span, now: desk.week.now }
live inspected_minute = @frame.minute_at(@pointer else 1.0)
live inspected = desk.week.at(@inspected_minute).bay(desk.crop)
live inspected_limits = desk.week.board_at(@inspected_minute).bay(desk.crop).limits

pub view Charts() {
  <section class="panel charts">
    <header>
      <h2>"{desk.crop.label}: believed and true"</h2>
      <div class="segmented" role="group" aria-label="Time shown">
        for choice in Span.all {
          <button class="small" aria-pressed={@span == choice} on.click={@span = choice}>
            {choice.label}
          </button>
        }
      </div>
    </header>
    <p class="legend">
      <span class="inspected">
        "Figures for " <b>{clock.stamp(@inspected_minute)}</b> ". Point at a chart to look back."
      </span>
      <span class="key sensor">"Each sensor"</span>
      <span class="key comfort">"Crop's range"</span>
      <span class="key hazard">"Flag zone"</span>
    </p>
    for measure in Measure.all { <Chart measure={measure}/> }
    <TimeAxis/>
    <div class="lanes">
      for device in Device.all {
        <div class="lane lane-{device.name}">
          <span>
            {device.label} <b>{explain.level_text(device, @inspected.running.get(device))}</b>
          </span>
          <Plot low={0} high={100} label="{device.label} over time">
            <path class="area" d={@frame.steps(desk.week, bay => bay.running.get(device))}/>
          </Plot>
        </div>
      }
      for lane in StatusLane.all {
        <div class="lane thin lane-{lane.name}">
          <span class.on={lane.is_on(@inspected)}>{lane.label}</span>
          <Plot low={0} high={1} label="{lane.label} over time">
            <path class="area" d={@frame.steps(desk.week, bay => Int(lane.is_on(bay)))}/>
          </Plot>
        </div>
      }
    </div>
  </section>
}

view Chart(measure: Measure) {
  live lines = @frame.lines(desk.week, measure)
  live limit_steps = if measure == :temperature { @frame.limit_steps(desk.week) } else { [] }
  live axis = Axis(measure, @lines, @limit_steps)

  <figure class="chart chart-{measure.name}">
    <figcaption>
      <b>{measure.label}</b>
      if measure == :temperature {
        <span class="key limit">
          "Alarm limits {@inspected_limits.low} and {@inspected_limits.high} °C"
        </span>
      }
      <span class="key belief">
        "Believed {tenths(measure.value(:belief, @inspected))}{measure.unit}"
      </span>
      <span class="key truth">
        "True {tenths(measure.value(:truth, @inspected))}{measure.unit}"
      </span>
    </figcaption>
    <div class="values">
      for value in @axis.ticks() {
        <span style.top="{@axis.percent_down(value)}%">"{value}{measure.unit}"</span>
      }
    </div>
    <Plot low={@axis.low} high={@axis.high} label="{measure.label}, believed and true">
      match measure {
        :temperature => <path
          class="comfort"
          d={band(F64(desk.crop.coolest), F64(desk.crop.warmest))}
        />
        :humidity => {}
        :margin => <path class="hazard" d={band(F64(@axis.low), F64(dew.flag_margin))}/>
      }
      for value in @axis.ticks() {
        <path class="grid" d="M{@frame.start()} {value}h{@span.minutes}"/>
      }
      if measure == :temperature {
        <path class="line limit low" d={@frame.limit_path(@limit_steps, limits => limits.low)}/>
        <path class="line limit high" d={@frame.limit_path(@limit_steps, limits => limits.high)}/>
      }
      for i, line in @lines key i {
        <path class="line {line_class(line.source)}" d={line.path()}/>
      }
    </Plot>
  </figure>
}

fn band(low: F64, high: F64) -> Text {
  "M{@frame.start()} {low}h{@span.minutes}V{high}H{@frame.start()}Z"
}

// The children are drawn with minutes across and values upward.
view Plot(low: Int, high: Int, label: Str, children: view()) {
  <svg
    class="plot"
    viewBox="{@frame.start()} {-high} {@span.minutes} {high - low}"
    preserveAspectRatio="none"
    role="img"
    aria-label={label}
    on.pointermove={@pointer = event.x / max(event.width, 1.0)}
    on.pointerleave={@pointer = none}
  >
    <g transform="scale(1 -1)">
      for minute in @frame.ticks() { <path class="grid" d="M{minute} {low}V{high}"/> }
      children()
      <path class="cursor" d="M{@inspected_minute} {low}V{high}"/>
    </g>
  </svg>
}

view TimeAxis() {
  <div class="times">
    for minute in @frame.ticks() {
      <span style.left="{@frame.percent_across(minute)}%">
        if minute % clock.day == 0 {
          <b>{clock.day_of(minute).short}</b>
        } else {
          {clock.time_text(minute)}
        }
      </span>
    }
  </div>
}
