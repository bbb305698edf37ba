// The alert that a bay's controller is guessing. It outlasts the guess, so that a short break in
// the guessing doesn't bring a second one, or a burst of mist.
import ./plan { Choice }

pub const all_clear_minutes = 30

type Wait = Int where 0 <= it < all_clear_minutes

// The wait is 0 in the minute that the guessing stops.
pub type GuessAlert = clear | guessing | waiting(minutes: Wait)

// The alert one minute later.
pub fn GuessAlert.next(self, is_guessing: Bool) -> GuessAlert {
  if is_guessing { return :guessing }
  match self {
    :guessing => :waiting(0)
    :waiting(minutes) if minutes + 1 < all_clear_minutes => :waiting(minutes + 1)
    :waiting(_) | :clear => :clear
  }
}

// What the plan would do with the mist, unless that has to wait for the all clear. The plan takes
// mist that's waiting for mist that's off, and wants none during the guess itself.
pub fn GuessAlert.mist(self, minute: Int, planned: Choice) -> Choice {
  match self {
    :waiting(minutes) if planned.level > 0 => Choice {
      reason: :waiting(minute + all_clear_minutes - minutes),
    }
    else => planned
  }
}
