// The alert that a bay's controller is guessing. It outlasts the guess, so that a short break in
// the guessing doesn't bring a second one, or a burst of mist.

pub const all_clear_minutes = 30

// This is 0 in the minute that the guessing stops.
type MinutesGone = Int where 0 <= it < all_clear_minutes

pub type GuessAlert = clear | guessing | clearing(minutes_gone: MinutesGone)

// The alert one minute later.
pub fn GuessAlert.next(self, is_guessing: Bool) -> GuessAlert {
  if is_guessing { return :guessing }
  match self {
    :guessing => :clearing(0)
    :clearing(minutes_gone) if minutes_gone + 1 < all_clear_minutes => :clearing(minutes_gone + 1)
    :clearing(_) | :clear => :clear
  }
}
