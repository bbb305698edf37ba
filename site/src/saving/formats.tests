import ../world/bay { Change }

test "actions come back in the order that they were made, whatever their keys and the clock" (
  made: List<(Event, u8, Moment)>,
) {
  var records = Map<Text, SavedAction>()
  for i, (action, key, now) in made {
    records["{key}-{i}"] = SavedAction { order: next_order(records, now), action }
  }

  expect in_order(records) == made.map(((action, _, _)) => action)
}

test "tabs agree on the order of two actions that were made in the same moment" {
  both = [("a", Change.jam), ("b", Change.unjam)].map(
    ((key, change)) => (
      Text(key),
      SavedAction { order: 1, action: Event { minute: 0, crop: :lettuce, change } },
    )
  )
  expect in_order(Map.of(both, pair => pair)) == in_order(Map.of(both.reversed(), pair => pair))
}

test "a clock that was far in the future doesn't upset the order" {
  far = Moment.checked_from_ms(576_000_000_000_000) else panic("that's a moment")
  var records = Map<Text, SavedAction>()
  for key in ["c", "b", "a"] {
    action = Event { minute: records.size, crop: :lettuce, change: :jam }
    records[key] = SavedAction {
      order: next_order(records, if key == "c" { far + 1000000h } else { Clock.now() }),
      action,
    }
  }

  expect in_order(records).map(action => Int(action.minute)) == [0, 1, 2]
}
