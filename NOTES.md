# Notes

## Open questions

- **Does high wind close a vent that's jammed open?** The spec allows jams, and makes no exception for
  them. So here it does: the motor is what jams, and a storm latch drops the vent shut. It then stays
  shut until it's freed.
- **What if two bad sensors agree?** The spec's rule then leaves out the good one, and the crop suffers.
  The page keeps the rule, and shows this as "Fool the vote".
- **What if no two of the sensors that count agree?** The controller uses the middle reading, or the
  mean if one sensor is already out. It says that it's guessing, and runs no mist of its own.

## Rules that must always hold

- A sensor that disagrees with two agreeing neighbors is left out of control decisions.
- Mist never runs in a bay flagged for condensation.
- Every override ends at its stated minute.
- High wind closes the vents, even during an override or a jam.
- The controller is never told a bay's true climate, or which parts are faulty.
- The same actions always give the same week. Saving and going back depend on this.

## Other rules that a user would notice

- The week runs from Monday 00:00 to Sunday 23:59. A fresh one opens at Monday 11:00, paused. Nothing
  can be changed in its last minute.
- A sensor that was voted out counts again after all three have agreed for 60 minutes in a row, or at
  once if another is voted out. So a frozen one can come back while the air matches it.
- A drifting sensor reads 1 °C warmer and 3 points drier every 45 minutes, up to 8 °C.
- An override lasts from 1 to 1440 minutes, and its stated end is never after the week's. A new one
  replaces the device's old one. Time spent under the wind lock or the mist lock isn't given back.
- The clock waits while the override form is open.
- Going back keeps the grower's later changes, until a new change is made. That drops them, and says so.
- The week's own mishaps and repairs happen whatever the grower has done to the same part.
- Mold grows once leaves have been wet for an hour without a break, and never goes away.
- The journal notes when a device starts or stops, and not each change of level.
- The week is saved in the browser. Each tab plays its own, and the last to change is the one saved.
- Starting over or trying an experiment asks first, if the grower has made changes of their own.
