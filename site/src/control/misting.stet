// The controller's choice of mist. It's what the usual rules in plan.stet say, with two exceptions,
// since short bursts wear out the pump: it waits after a guess, and it finishes a run that's short.
import ../units { Percent }
import ./dew
import ./guess_alert { GuessAlert, all_clear_minutes }
import ./plan { Choice }

pub const least_minutes = 15
const gentle_level: Percent = 20

// `until` is the first minute in which the latest run may stop, and may be after the week's end.
pub data LeastRun { until: Int = 0 }

// `earlier` is what this chose a minute ago. Neither choice knows of overrides, which start no run.
// The usual rules only carry on for reasons of their own, so they take either exception for mist
// that's off.
pub fn choose(
  minute: Int,
  usual: Choice,
  earlier: Choice,
  run: LeastRun,
  alert: GuessAlert,
  risk: dew.Risk,
) -> Choice {
  // The usual rules want no mist during the guess itself.
  if usual.level > 0 and alert is :clearing(minutes_gone) {
    return Choice { reason: :waiting(minute - minutes_gone + all_clear_minutes) }
  }

  // The crop matters more than the pump. The usual reason can't tell of a guess, since it names dew
  // first.
  is_safe = alert == :clear and risk != :flagged
  is_cut_short = usual.level == 0 and earlier.level > 0 and minute < run.until
  if is_cut_short and is_safe {
    return Choice { level: min(gentle_level, earlier.level), reason: :finishing(run.until) }
  }

  usual
}

// A run starts whenever the controller's choice goes from off to on.
pub fn LeastRun.next(self, minute: Int, earlier: Choice, chosen: Choice) -> LeastRun {
  if earlier.level == 0 and chosen.level > 0 {
    LeastRun { until: minute + least_minutes }
  } else {
    self
  }
}
