// How the crops have really fared.
import fields
import ./clock
import ./control/crops { Crop }
import ./world/greenhouse { Greenhouse, mishaps }

pub data Score {
  bay: Text,
  comfort: F64,
  wet_minutes: Int,
  mold: F64,
  heat: F64,
  mist: F64,
  worst_error: F64,
}

pub Score is fields.Fields

pub fn by_bay(house: Greenhouse) -> List<Score> {
  Crop.all.map(crop => {
    tally = house.tally(crop)
    Score {
      bay: crop.label,
      comfort: tally.comfort_percent(),
      wet_minutes: tally.wet_minutes,
      mold: house.bay(crop).truth.climate.mold,
      heat: tally.heat_kwh(),
      mist: tally.mist_liters(),
      worst_error: tally.worst_error,
    }
  })
}

// The bays are all one size, so these are plain averages.
pub data Overall { comfort: F64, mold: F64, heat: F64 }

pub fn overall(scores: [Score]) -> Overall {
  bays = F64(scores.size)
  Overall {
    comfort: scores.sum(score => score.comfort) / bays,
    mold: scores.sum(score => score.mold) / bays,
    heat: scores.sum(score => score.heat) / bays,
  }
}

// How the week ends if the grower touches nothing.
pub fn hands_off() -> Overall {
  var house = Greenhouse(mishaps())
  while house.minute < clock.last_minute { house = house.next(mishaps()) }
  overall(by_bay(house))
}

test "the overall score is the bays' average" {
  first = Score {
    bay: "",
    comfort: 90.0,
    wet_minutes: 7,
    mold: 1.0,
    heat: 4.0,
    mist: 9.0,
    worst_error: 0.0,
  }

  second = Score { ..first, comfort: 95.0, mold: 2.0, heat: 6.0 }
  expect overall([first, second]) == Overall { comfort: 92.5, mold: 1.5, heat: 5.0 }
}
