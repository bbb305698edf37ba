import ./control/controller { Memory }
import ./control/outdoors { Outdoors }
import ./control/overrides { Override }
import ./control/voting { Reading }
import ./units { Tenths }
import ./world/bay { Change, Setup, Truth }
import ./world/climate { Climate }
import ./world/sensors { Health }

// Three frozen sensors give the controller an exact belief.
fn tomatoes(temperature: Tenths, humidity: Tenths, outdoors: Outdoors, changes: [Change]) -> Bay {
  stuck = Health.frozen(Reading { temperature, humidity })
  truth = Truth { minute: 0, crop: :tomatoes, outdoors, climate: Climate(0.0, 50.0) }
  Bay(truth, Setup { sensors: [stuck, stuck, stuck] }, Memory {}, changes)
}

fn choices(bay: Bay) -> List<Text> { Device.all.map(device => choice(bay, device)) }

test "a cold, dry night" {
  expect choices(tomatoes(15.0, 45.0, Outdoors {}, [])) == [
    "The air is 15.0 °C, so it's warming the bay toward 18.0 °C.",
    "The air is 15.0 °C. Vents open above 24.0 °C.",
    "The sun is 0 W/m². Shade needs 500 W/m², and air above 26.0 °C.",
    "Humidity is 45.0%, so it's misting toward 58.0%.",
  ]
}

test "a hot afternoon" {
  expect choices(tomatoes(28.0, 55.0, Outdoors { sun: 800 }, [])) == [
    "The air is 28.0 °C. Heat starts below 17.0 °C.",
    "The air is 28.0 °C, so it's venting toward 22.5 °C.",
    "The sun is 800 W/m² and has warmed the bay, so it's shaded until that falls below 500.",
    "The air is 28.0 °C, so mist is cooling it toward 25.0 °C.",
  ]
}

test "a saturated night, with the mist overridden" {
  bay = tomatoes(20.0, 100.0, Outdoors {}, [:override(:mist, Override { level: 50, until: 90 })])
  expect choices(bay) == [
    "Leaves are 1.8 °C below the dew point, so it's warming them.",
    "Leaves are 1.8 °C below the dew point, so it's letting damp air out.",
    "Dew came close tonight, so the screen keeps the cold sky off the leaves until sunrise.",
    "The bay is flagged for condensation, so mist is locked off. Your override gives way, and still ends at Mon 01:30.",
  ]
  expect dew_watch(bay.decision.situation.dew)
    == "The controller puts the leaves at 18.2 °C, which is 1.8 °C below the dew point. The flag clears at 2.0 °C above."
}

test "an override of a jammed vent" {
  bay = tomatoes(20.0, 60.0, Outdoors {}, [
    :jam,
    :override(:vents, Override { level: 50, until: 9 }),
  ])
  expect choice(bay, :vents)
    == "The motor is jammed, and the vent is stuck shut. It's ordered to 50% because of your override, which ends at Mon 00:09. The controller would choose shut."
}

test "a jammed vent in mild air, and in high wind" {
  open = Change.override(:vents, Override { level: 50, until: 9 })
  expect choice(tomatoes(20.0, 60.0, Outdoors {}, [open, :jam, :release(:vents)]), :vents)
    == "The motor is jammed, and the vent is stuck at 50%. It's ordered shut because the air, at 20.0 °C, needs neither cooling nor drying."
  expect choice(tomatoes(20.0, 60.0, Outdoors { wind: 45 }, [open, :jam]), :vents)
    == "The motor is jammed, and the vent is stuck shut. It's ordered shut because the wind is 45 km/h, and 40 or more latches even a jammed vent. Your override gives way, and still ends at Mon 00:09."
}

type Wind = Int where 0 <= it <= 60

test "a jammed vent gives its place, its order and the cause, and never a working vent's story" (
  air: Reading,
  wind: Wind,
  stuck: Percent,
  overridden: Percent?,
) {
  changes: List<Change> = match overridden {
    some(level) => [:override(:vents, Override { level, until: 9 })]
    none => []
  }

  working = tomatoes(air.temperature, air.humidity, Outdoors { wind }, changes)
  jammed = Bay(working.truth, Setup { ..working.setup, jammed_at: stuck }, Memory {}, [])
  (text, order) = (choice(jammed, :vents), jammed.decision.orders.vents)

  // A working vent's explanation opens with what it's doing.
  expect not text.contains(choice(working, :vents).cut_text(". ").0)
  expect not text.contains("venting") and not text.contains("letting")

  place: Text = if stuck == 0 or wind >= 40 { "shut" } else { "at {stuck}%" }
  goal: Text = if order.level == 0 { "shut" } else { "to {order.level}%" }
  expect text.contains("stuck {place}.")
  cause = text.cut_text("ordered {goal} because ").1 else panic("no order is given in: {text}")
  expect match order.reason {
    :wind_lock => cause.contains("wind is {wind} km/h")
    :overridden(_) => cause.contains("your override") and cause.contains("Mon 00:09")
    :hot => cause.contains("hot, at {air.temperature} °C")
    :drying => cause.contains("the dew point")
    else => cause.contains("neither cooling nor drying")
  }
}

// The bay once its sensors have been frozen at these temperatures for an hour.
fn an_hour_at(temperatures: [Tenths]) -> Bay {
  stuck = temperatures.map(temperature => Health.frozen(Reading { temperature, humidity: 45.0 }))
  truth = tomatoes(20.0, 45.0, Outdoors {}, []).truth
  var bay = Bay(truth, Setup { sensors: [stuck[0], stuck[1], stuck[2]] }, Memory {}, [])
  for minute in 1..=60 {
    bay = Bay(Truth { ..truth, minute }, bay.setup, bay.decision.memory(), [])
  }

  bay
}

test "the vote names each stuck sensor that counts, even when it's split too" {
  expect vote(an_hour_at([30.0, 20.0, 20.0]))
    == "B and C agree and A doesn't, so the controller averages those two. B and C haven't moved for 1 h or more and seem stuck, so it's only guessing."
  expect vote(an_hour_at([15.0, 20.0, 25.0]))
    == "No two sensors agree, so the controller guesses with the middle reading. A, B and C haven't moved for 1 h or more and seem stuck, so it's only guessing."
}

expect guess(an_hour_at([15.0, 20.0, 25.0]).decision)
  == "The controller is guessing, because the sensors' vote is split, and sensors A, B and C haven't moved for 1 h or more and seem stuck."
