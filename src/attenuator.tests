import math

fn db_under(weight: F64, largest: F64) -> F64 { 20.0 * (largest / weight).log10() }

test "weak weights become zero, and the rest keep their proportions" {
  weights = scaling.to_unit_power([3.0, 0.0, 0.1, 4.0])
  expect trim(weights, 31.5) is some(trimmed)
    and trimmed[0].is_near(0.6, 1e-15)
    and trimmed[1..3] == [0.0, 0.0]
    and trimmed[3].is_near(0.8, 1e-15)
  expect trim(weights, each(1e-300, 2.0)) == [0.0, 0.0, 0.0, 1.0]
}

test "weights that can all be set are left alone, even beside a dead element" {
  expect trim(scaling.to_unit_power([3.0, 0.0, 0.1, 4.0]), each(33.0, 120.0)) is none
  expect trim([0.5, 0.5, 0.0, 0.5, 0.5], each(1e-300, 120.0)) is none
}

type Millionths = Int where 1 <= it < 1_000_000

test "a weight that's exactly at the end of the range stays, and one just past it goes" (
  weak: Millionths,
) {
  weights = scaling.to_unit_power([1e6, F64(weak), 0.5])
  level = min(db_under(weights[1], weights[0]), 120.0)
  expect trim(weights, level) is some([_, kept, faint]) and kept > 0.0 and faint == 0.0
  expect trim(weights, level - 1e-12) == [1.0, 0.0, 0.0]
}

type Tenths = Int where 1 <= it <= 1200

test "it agrees with the rule as it's worded in decibels" (levels: [u8; 6], tenths: Tenths) {
  // Weights are half a decibel apart, so many are exactly at the end of the range.
  weights = scaling.to_unit_power(levels.map(level => F64(10).pow(-F64(level) / 40.0)))
  strongest = levels.min() else panic("there are six")
  is_off = levels.map(level => 5 * Int(level - strongest) > tenths)
  trimmed = trim(weights, F64(tenths) / 10.0)
  expect (trimmed is none) == not is_off.has(true)

  served = trimmed else weights
  expect served.map(weight => weight.bits() == 0) == is_off
  expect math.exact_dot(served, served).is_near(1.0, 1e-14)
  largest = served.max() else panic("there are six")
  for i, weight in served {
    if not is_off[i] {
      expect db_under(weight, largest).is_near(F64(levels[i] - strongest) / 2.0, 1e-12)
    }
  }
}
