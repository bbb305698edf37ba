test "the same air is flagged under a clear night sky, and only damp under the screen" {
  air = Reading { temperature: 16.0, humidity: 85.0 }
  open = watch(:dry, none, air, Outdoors {}, 0)
  expect open == Watch { leaf: 14.2, unrounded_leaf: 14.2, dew_point: 13.5, risk: :flagged }
  screened = watch(:dry, none, air, Outdoors {}, 100)
  expect screened == Watch { leaf: 15.3, unrounded_leaf: 15.3, dew_point: 13.5, risk: :damp }
}

test "the sun warms leaves out of danger" {
  air = Reading { temperature: 16.0, humidity: 85.0 }
  expect watch(:flagged, none, air, Outdoors { sun: 800 }, 0).risk == :dry
}

test "leaves warm by a fifteenth of the gap each minute, and are taken to cool at once" {
  expect next_leaf(10.0, 13.0) == 10.2 and next_leaf(10.0, 10.3) == 10.02
  expect next_leaf(10.0, 7.0) == 7.0 and next_leaf(none, 13.0) == 13.0
}

test "a risk ends at a wider margin than it began at" {
  expect next_risk(:dry, 2.1) == :dry and next_risk(:dry, 2.0) == :damp
  expect next_risk(:damp, 1.1) == :damp and next_risk(:damp, 1.0) == :flagged
  expect next_risk(:flagged, 1.9) == :flagged and next_risk(:flagged, 2.0) == :damp
  expect next_risk(:damp, 3.4) == :damp and next_risk(:damp, 3.5) == :dry
}
