// The charts' data. Paths have the minute as x and the value itself as y, and the SVG scales them.
import ./alarms/limits { Limits }
import ./clock { Minute }
import ./control/crops { Crop }
import ./control/voting { Reading, Sensor }
import ./week { Week }
import ./world/bay { Bay }

// A line has a point every `stride` minutes, and the time axis a label every `tick`.
pub table Span | label: Str | minutes: Int | stride: Int | tick: Int {
  hours        | "6 hours"  | 360          | 1           | 60
  day          | "24 hours" | 1440         | 3           | 240
  week         | "Week"     | 10_080       | 15          | 1440
}

// An axis always covers from `low` to `high`, and grows by whole steps to fit the lines.
pub table Measure | label: Str               | unit: Str | low: Int | high: Int | step: Int {
  temperature     | "Temperature"            | " °C"     | 15       | 30        | 5
  humidity        | "Humidity"               | "%"       | 40       | 100       | 20
  margin          | "Leaves above dew point" | " °C"     | 0        | 10        | 5
}

pub type Source = sensor(Sensor) | truth | belief

pub fn Measure.sources(self) -> List<Source> {
  if self == :margin { return [:truth, :belief] }
  [:sensor(:a), :sensor(:b), :sensor(:c), :truth, :belief]
}

pub fn Measure.value(self, source: Source, bay: Bay) -> F64 {
  match (source, self) {
    (:truth, :temperature) => bay.truth.climate.temperature
    (:truth, :humidity) => bay.truth.climate.humidity()
    (:truth, :margin) => bay.truth.climate.margin()
    (_, :margin) => F64(bay.decision.situation.dew.margin())
    (:belief, _) => @part_of(bay.belief())
    (:sensor(sensor), _) => @part_of(bay.reading(sensor))
  }
}

fn Measure.part_of(self, reading: Reading) -> F64 {
  F64(if self == :temperature { reading.temperature } else { reading.humidity })
}

// The stretch of one bay's history that's on show. It's empty to the right of `now`.
pub data Frame { crop: Crop, span: Span, now: Minute }

pub fn Frame.start(self) -> Int { max(0, @now - @span.minutes) }

pub fn Frame.percent_across(self, minute: Int) -> F64 {
  100.0 * F64(minute - @start()) / F64(@span.minutes)
}

pub fn Frame.minute_at(self, fraction: F64) -> Int {
  (F64(@start()) + fraction * F64(@span.minutes)).round().to_int_clamped(@start(), @now)
}

pub fn Frame.ticks(self) -> List<Int> { multiples(@span.tick, @start(), @start() + @span.minutes) }

fn multiples(step: Int, from: Int, before: Int) -> List<Int> {
  var found = List<Int>()
  for value in from.ceil_div(step) * step..before by step { found.push(value) }
  found
}

pub data Line { source: Source, points: List<(Int, F64)> }

// The points are at fixed times, so that a line keeps its shape as it scrolls.
pub fn Frame.lines(self, week: Week, measure: Measure) -> List<Line> {
  var minutes = multiples(@span.stride, @start(), @now)
  minutes.push(@now)
  measure.sources().map(source => Line {
    source,
    points: minutes.map(minute => (minute, measure.value(source, week.at(minute).bay(@crop)))),
  })
}

pub fn Line.path(self) -> Text {
  "M" + @points.map(((minute, value)) => "{minute} {value.to_fixed(2)}").join("L")
}

// The area under a level that changes in steps. No minute is left out, however short a run is.
pub fn Frame.steps(self, week: Week, level_of: fn(Bay) -> Int) -> Text {
  var path = "M{@start()} 0", drawn = 0
  for minute in @start()..=@now {
    level = level_of(week.at(minute).bay(@crop))
    if level != drawn { path += "H{minute}V{level}" }
    drawn = level
  }

  path + "H{@now + 1}V0Z"
}

// The alarm limits that count from this minute until the next step's.
pub data LimitStep { from: Int, limits: Limits }

pub fn Frame.limit_steps(self, week: Week) -> List<LimitStep> {
  var found = List<LimitStep>()
  for from in @start()..=@now {
    current = week.board_at(from).bay(@crop).limits
    if found.last()?.limits != current { found.push(LimitStep { from, limits: current }) }
  }

  found
}

pub fn Frame.limit_path(self, steps: [LimitStep], limit_of: fn(Limits) -> Int) -> Text {
  var path = "M{@start()} {limit_of(steps[0].limits)}"
  for step in steps[1..] { path += "H{step.from}V{limit_of(step.limits)}" }
  path + "H{@now + 1}"
}

pub data Axis { low: Int, high: Int, step: Int }

pub fn Axis.new(measure: Measure, lines: [Line], limit_steps: [LimitStep] = []) -> Axis {
  var low = measure.low, high = measure.high
  for line in lines {
    for (_, value) in line.points {
      low = min(low, value.round_to(2).floor().to_int_clamped())
      high = max(high, value.round_to(2).ceil().to_int_clamped())
    }
  }

  for shown in limit_steps {
    low = min(low, shown.limits.low)
    high = max(high, shown.limits.high)
  }

  step = measure.step * (high - low).ceil_div(5 * measure.step)
  Axis { low: low.floor_div(step) * step, high: high.ceil_div(step) * step, step }
}

pub fn Axis.ticks(self) -> List<Int> { multiples(@step, @low, @high + 1) }
pub fn Axis.percent_down(self, value: Int) -> F64 { 100.0 * F64(@high - value) / F64(@high - @low) }
