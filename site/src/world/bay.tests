const open_wide = Change.override(:vents, Override { level: 100, until: 50 })

fn mild(minute: Minute, wind: Int = 0) -> Truth {
  Truth { minute, crop: :tomatoes, outdoors: Outdoors { wind }, climate: Climate(20.0, 60.0) }
}

fn later(bay: Bay, truth: Truth, changes: [Change] = []) -> Bay {
  Bay(truth, bay.setup, bay.decision.memory(), changes)
}

test "a jammed vent stays where it was, until it's freed" {
  jammed = Bay(mild(0), Setup {}, Memory {}, [open_wide, :jam])
  ignoring = later(jammed, mild(50))
  expect ignoring.decision.orders.vents.level == 0 and ignoring.running.vents == 100
  expect later(ignoring, mild(51), changes: [:unjam]).running.vents == 0
}

test "nothing else that's done in a jam's own minute moves the vent" (changes: List<Change>) {
  afterward = changes.filter(change => change != :unjam)
  expect Bay(mild(0), Setup {}, Memory {}, [open_wide, :jam] + afterward).running.vents == 100
}

test "high wind drops a jammed vent shut, and it can't reopen" {
  jammed = Bay(mild(0), Setup {}, Memory {}, [open_wide, :jam])
  latched = later(jammed, mild(1, wind: 40))
  expect latched.running.vents == 0 and later(latched, mild(2)).running.vents == 0
}

test "an override resumes after high wind, and gets no extra time" {
  locked = Bay(mild(0, wind: 40), Setup {}, Memory {}, [open_wide])
  expect locked.running.vents == 0
  expect later(locked, mild(49)).running.vents == 100 and later(locked, mild(50)).running.vents == 0
}

test "a frozen sensor is voted out once the air has moved on" {
  frozen = Bay(mild(0), Setup {}, Memory {}, [:freeze(:c)])
  expect frozen.decision.vote.left_out is none
  warmer = later(frozen, Truth { ..mild(1), climate: Climate(23.0, 60.0) })
  expect warmer.reading(:c) == frozen.reading(:c) and warmer.decision.vote.left_out == Sensor.c
}

test "several changes in one minute don't hurry a sensor's probation" {
  var memory = Memory {}
  memory.vote.left_out = :a
  expect Bay(mild(0), Setup {}, memory, [:jam, :unjam, :jam]).decision.vote.minutes_agreeing == 1
}

test "a sensor's health follows its own last change, and no other part's" (changes: List<Change>) {
  bay = later(Bay(mild(7), Setup {}, Memory {}, changes), mild(8))
  for sensor in Sensor.all {
    own: List<Change> = [:freeze(sensor), :drift(sensor), :repair(sensor)]
    expected: Health = match changes.last_where(change => own.has(change)) {
      some(:freeze(_)) => :frozen(bay.reading(sensor))
      some(:drift(_)) => :drifting(7)
      else => :sound
    }

    expect bay.health(sensor) == expected
  }
}

test "a drifting sensor freezes at what it read, and not at the truth" {
  drifting = Bay(mild(0), Setup {}, Memory {}, [:drift(:a)])
  frozen = later(drifting, mild(180), changes: [:freeze(:a)])
  expect later(frozen, mild(400)).reading(:a) == later(drifting, mild(180)).reading(:a)
}
