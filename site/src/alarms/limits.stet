// The temperatures beyond which a bay is too cold or too hot, in whole degrees.
import ../control/crops { Crop }

const lowest = 0
const highest = 45
const least_gap = 5

pub data Limits { low: Int, high: Int }
  where lowest <= low <= high <= highest and high - low >= least_gap

pub fn first_limits(crop: Crop) -> Limits {
  Limits { low: crop.coolest.units / 10 - 2, high: crop.warmest.units / 10 + 2 }
}

expect Crop.all.map(first_limits).map(first => (first.low, first.high))
  == [(16, 28), (14, 29), (16, 30), (8, 25)]
