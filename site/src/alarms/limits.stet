// The temperatures beyond which a bay is too cold or too hot, in whole degrees.
import ../control/crops { Crop }

pub const lowest = 0
pub const highest = 45
pub const least_gap = 5

pub data Limits { low: Int, high: Int }
  where lowest <= low <= high <= highest and high - low >= least_gap

pub fn first_limits(crop: Crop) -> Limits {
  Limits { low: crop.coolest.units / 10 - 2, high: crop.warmest.units / 10 + 2 }
}

pub type Refusal = not_whole | out_of_range | too_close

// Reads the two limits as the grower typed them.
pub fn read_limits(typed_low: Str, typed_high: Str) -> Limits {
  low = typed_low.trim().to_int() else fail Refusal.not_whole
  high = typed_high.trim().to_int() else fail Refusal.not_whole
  if not (lowest <= low <= highest and lowest <= high <= highest) { fail Refusal.out_of_range }
  if high - low < least_gap { fail Refusal.too_close }
  Limits { low, high }
}

expect Crop.all.map(first_limits).map(first => (first.low, first.high))
  == [(16, 28), (14, 29), (16, 30), (8, 25)]
