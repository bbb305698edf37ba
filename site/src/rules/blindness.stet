// The controller goes by its sensors alone.
import ../clock { Minute }
import ../control/crops { Crop }
import ../control/voting { Sensor }
import ../week { Week }
import ../world/bay { Bay }
import ./history { bay_at, memory_is_the_bays_own }

// Whether the two bays' sensors give the same figures, and the grower has given the same orders.
spec fn look_alike(one: Bay, other: Bay) -> Bool {
  one.setup.overrides == other.setup.overrides and every sensor: Sensor {
    one.reading(sensor).temperature == other.reading(sensor).temperature
      and one.reading(sensor).humidity == other.reading(sensor).humidity
  }
}

// The controller is never told the truth. For as long as a bay has looked alike in two weeks, it
// decides alike, whatever the true climate is and whichever sensors or vents are faulty.
pub proof fn controller_is_blind_to_the_truth(one: Week, other: Week, crop: Crop, minute: Minute) {
  require minute <= one.now and minute <= other.now
  require every earlier in 0..=minute {
    look_alike(bay_at(one, crop, earlier), bay_at(other, crop, earlier))
  }

  claim identical(bay_at(one, crop, minute).decision, bay_at(other, crop, minute).decision)

  memory_is_the_bays_own(one, crop, minute)
  memory_is_the_bays_own(other, crop, minute)
  prove look_alike(bay_at(one, crop, minute), bay_at(other, crop, minute))
  told_alike(bay_at(one, crop, minute), bay_at(other, crop, minute))
  if minute > 0 {
    controller_is_blind_to_the_truth(one, other, crop, minute - 1)
  }
}

proof fn told_alike(one: Bay, other: Bay) {
  require look_alike(one, other) and one.crop() == other.crop()
  require one.truth.minute == other.truth.minute and one.truth.outdoors == other.truth.outdoors
  claim identical(one.decision.inputs, other.decision.inputs)
}
