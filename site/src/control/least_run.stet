// Short bursts wear out the pump, so mist that the controller starts is kept on for a while.
import ../units { Percent }
import ./guess_alert { GuessAlert }
import ./plan { Choice, Situation }

pub const least_minutes = 15
const gentle_level: Percent = 20

// `until` is the first minute in which the latest run may stop, and may be after the week's end.
pub data LeastRun { until: Int = 0 }

// Here and below, `usual` is what would otherwise be done with the mist in this minute, and
// `earlier` is what the controller chose a minute ago. Neither knows of overrides, which start no
// run.
pub fn LeastRun.next(self, minute: Int, usual: Choice, earlier: Choice) -> LeastRun {
  if earlier.level == 0 and usual.level > 0 {
    LeastRun { until: minute + least_minutes }
  } else {
    self
  }
}

pub fn LeastRun.mist(
  self,
  minute: Int,
  usual: Choice,
  earlier: Choice,
  situation: Situation,
  alert: GuessAlert,
) -> Choice {
  if usual.level > 0 or earlier.level == 0 or minute >= @until { return usual }

  // The crop matters more than the pump. The plan's reason can't tell of a guess, since it names
  // dew first.
  if alert != :clear or situation.dew.risk == :flagged { return usual }

  // The plan only carries on for reasons of its own, so it'll take this for mist that's off.
  Choice { level: min(gentle_level, earlier.level), reason: :finishing(@until) }
}
