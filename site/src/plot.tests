import ./control/overrides { Override }

test "the frame fills from the left, and then scrolls" {
  early = Frame { crop: :lettuce, span: :hours, now: 90 }
  expect early.ticks() == [0, 60, 120, 180, 240, 300] and early.percent_across(90) == 25.0
  expect [-0.1, 0.1, 0.9].map(fraction => early.minute_at(fraction)) == [0, 36, 90]
  late = Frame { ..early, now: 400 }
  expect late.ticks() == [60, 120, 180, 240, 300, 360] and late.minute_at(0.5) == 220
}

test "a one-minute run shows even on the week's chart" {
  var week = Week(7, [])
  week.act(:seedlings, :override(:shade, Override { level: 45, until: 8 }))
  week.go_to(20)
  frame = Frame { crop: :seedlings, span: :week, now: 20 }
  expect frame.steps(week, bay => bay.running.shade) == "M0 0H7V45H8V0H21V0Z"
}

test "with every sensor frozen, the belief stays flat while the truth climbs" {
  var week = Week(0, [])
  for sensor in Sensor.all { week.act(:tomatoes, :freeze(sensor)) }
  week.act(:tomatoes, :override(:heat, Override { level: 100, until: 99 }))
  week.go_to(31)
  lines = Frame { crop: :tomatoes, span: :week, now: 31 }.lines(week, :temperature)
  (truth, belief) = (lines[3], lines[4])
  expect truth.source == :truth and truth.points.map(point => point.0) == [0, 15, 30, 31]
  expect truth.path().starts_with("M0 17.50L15 ") and truth.points[3].1 > 20.0
  expect belief.points.all(point => point.1.is_near(17.5, 0.3))
}

test "an axis grows to fit, and keeps its labels few" {
  expect Axis(:temperature, []).ticks() == [15, 20, 25, 30]
  wide = Line { source: :truth, points: [(0, -0.2), (1, 61.0)] }
  expect Axis(:temperature, [wide]).ticks() == [-15, 0, 15, 30, 45, 60, 75]
}

test "an axis has its highest label at the top" {
  axis = Axis(:margin, [])
  expect axis.ticks().map(value => (value, axis.percent_down(value)))
    == [(0, 100.0), (5, 50.0), (10, 0.0)]
}
