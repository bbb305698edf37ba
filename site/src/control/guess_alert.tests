fn after_sure_minutes(minutes: Int) -> GuessAlert {
  var alert = GuessAlert.guessing
  for _ in 0..minutes { alert = alert.next(false) }
  alert
}

// If the guessing stops at 18:00, then 18:30 is the 31st minute without it.
test "the all clear comes 30 minutes after the guessing stops, unless it starts again just then" {
  expect after_sure_minutes(30) != :clear and after_sure_minutes(31) == :clear
  expect after_sure_minutes(30).next(true) == :guessing
}
