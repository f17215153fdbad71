// Fits weights to the attenuators' range, by switching weak ones off and turning strong ones down.
import math
import ./antenna { Range, ratio_at }
import ./scaling

// The largest weight over the weakest one that can be set.
type Ratio = F64 where 1.0 <= it <= 1.1e6

fn ratio_of(range_db: Range) -> Ratio { ratio_at(-range_db) }

// Each weight is exactly zero, or within the range of every other. The slack is under 1e-12 dB.
pub spec fn can_set(weights: [F64], range_db: Range?) -> Bool {
  opaque

  range = range_db else return true
  every weight in weights {
    weight == 0.0 or every other in weights { other <= weight * ratio_of(range) * (1.0 + 1e-13) }
  }
}

// The extra hair keeps rounding from counting a weight that's exactly at the end of the range.
fn is_too_weak(weight: F64, largest: F64, ratio: Ratio) -> Bool {
  weight * ratio * (1.0 + 1e-14) < largest
}

// The elements whose weights are more than the range under the largest, including those at zero.
pub fn weak_elements(weights: [F64], range_db: Range) -> Set<Int> {
  ratio = ratio_of(range_db)
  largest = weights.max() else panic("an array has elements")
  var weak = Set<Int>()
  for element, weight in weights {
    if is_too_weak(weight, largest, ratio) { weak.add(element) }
  }

  weak
}

// The largest weight that goes with a floor. It's a hair low, so that rounding leaves it in range.
fn ceiling_over(floor: F64, ratio: Ratio) -> F64 { max(floor * ratio * (1.0 - 1e-14), floor) }

// Switches off the weights under the floor, and turns down those that are too far over it.
fn on_floor(weights: [F64], floor: F64, ratio: Ratio) -> List<F64> {
  ceiling = ceiling_over(floor, ratio)
  weights.map(weight => if weight < floor { 0.0 } else { min(weight, ceiling) })
}

// Sums that are within this factor of each other differ only by rounding, so they're a tie.
const tie_factor = 1.0 + 1e-12

// The best floor leaves at least the largest weight's sum, so it's never this far down.
type Floor = F64 where 1e-15 <= it <= 1.001

// The weight that leaves the largest sum as a floor, or the highest of those that tie.
fn best_floor(weights: [F64], ratio: Ratio) -> Floor {
  var best = 0.0, best_sum = 0.0
  for floor in reverse weights.filter(weight => weight > 0.0).sorted() {
    sum = math.sum(on_floor(weights, floor, ratio))
    if sum > best_sum * tie_factor { (best, best_sum) = (floor, sum) }
  }

  best
}

// Takes weights whose squares add up to one. Returns none if they can all be set as they are.
pub fn fit(weights: [F64], range_db: Range) -> List<F64>? {
  require every weight in weights { 0.0 <= weight <= 1.001 }
  require weights.any(weight => weight >= 1e-3)

  claim can_set(result else weights, range_db)
  claim if result is some(fitted) {
    fitted.size == weights.size
      and (scaling.sum_of_squares(fitted) - 1.0).abs() <= 1e-9
      and every i in 0..weights.size {
        if weights[i] == 0.0 { fitted[i] == 0.0 }
      }
  }

  ratio = ratio_of(range_db)
  largest = weights.max() else panic("an array has elements")
  if weights.all(weight => weight == 0.0 or not is_too_weak(weight, largest, ratio)) {
    proof scaling_keeps_range(weights, weights, largest, 1.0, range_db)
    return none
  }

  floor = best_floor(weights, ratio)
  kept = on_floor(weights, floor, ratio)
  fitted = scaling.to_unit_power(kept)
  proof scaling_keeps_range(
    kept,
    fitted,
    ceiling_over(floor, ratio),
    scaling.sum_of_squares(kept).sqrt(),
    range_db,
  )
  fitted
}

proof fn pair_stays_in_range(weight: F64, other: F64, largest: F64, norm: F64, ratio: Ratio) {
  require 0.0 <= weight <= largest, 0.0 <= other <= largest, 1e-15 <= largest <= 2e6
  require 1e-11 <= norm <= 1e11, not is_too_weak(weight, largest, ratio)
  claim other / norm <= weight / norm * ratio * (1.0 + 1e-13)
}

// Dividing every weight by the same number rounds away less than the slack in `can_set`.
proof fn scaling_keeps_range(kept: [F64], scaled: [F64], largest: F64, norm: F64, range_db: Range) {
  require 1e-15 <= largest <= 2e6, 1e-11 <= norm <= 1e11, scaled.size == kept.size
  require every i in 0..kept.size {
    0.0 <= kept[i] <= largest
      and scaled[i] == kept[i] / norm
      and (kept[i] == 0.0 or not is_too_weak(kept[i], largest, ratio_of(range_db)))
  }

  claim can_set(scaled, range_db)

  prove every i in 0..kept.size {
    every j in 0..kept.size {
      if kept[i] != 0.0 { scaled[j] <= scaled[i] * ratio_of(range_db) * (1.0 + 1e-13) }
    }
  } by {
    if kept[i] != 0.0 {
      pair_stays_in_range(kept[i], kept[j], largest, norm, ratio_of(range_db))
    }
  }
}
