import math

fn db_under(weight: F64, largest: F64) -> F64 { 20.0 * (largest / weight).log10() }

test "weights under the floor become zero, and the rest keep their proportions" {
  weights = scaling.to_unit_power([3.0, 0.0, 0.1, 4.0])
  expect fit(weights, 25.0) is some(fitted)
    and fitted[0].is_near(0.6, 1e-15)
    and fitted[1..3] == [0.0, 0.0]
    and fitted[3].is_near(0.8, 1e-15)
}

test "strong weights are turned down, if that leaves a larger sum" {
  weights = scaling.to_unit_power([30.0, 1.0, 0.0, 1.0, 1.0, 30.0] + List.filled(40, 1.0))
  expect fit(weights, 20.0) is some(fitted)
    and fitted[2] == 0.0
    and (fitted[0] / fitted[1]).is_near(10.0, 1e-12)
    and fitted[5] == fitted[0]
    and fitted[6..].all(weight => weight == fitted[1])

  expect fit(scaling.to_unit_power([3.0, 4.0, 0.1, 5.0, 3.0]), 1e-300) == [0.5, 0.5, 0.0, 0.5, 0.5]
}

test "if floors tie, the highest wins, however their sums are rounded" {
  // As a floor, each weak weight keeps 1 of its own, and 10 of the strong one.
  count = each(1..=200)
  weak = List.filled(count, 1.0)
  tied = scaling.to_unit_power(weak + [F64(count + 10)])
  expect fit(tied, 20.0) == List.filled(count, 0.0) + [1.0]

  just_under = scaling.to_unit_power(weak + [F64(count + 10) - 1e-8])
  expect fit(just_under, 20.0) is some(fitted) and not fitted.has(0.0)
}

test "weights that can all be set are left alone, even beside a dead element" {
  expect fit(scaling.to_unit_power([3.0, 0.0, 0.1, 4.0]), each(33.0, 120.0)) is none
  expect fit([0.5, 0.5, 0.0, 0.5, 0.5], each(1e-300, 120.0)) is none
}

type Millionths = Int where 1 <= it < 1_000_000

test "a weight that's exactly at the end of the range is fine, and one just past it is too weak" (
  weak: Millionths,
) {
  weights = scaling.to_unit_power([1e6, F64(weak)])
  level = min(db_under(weights[1], weights[0]), 120.0)
  expect fit(weights, level) is none
  expect fit(weights, level - 1e-12) is some([strong, kept])
    and db_under(kept, strong) <= level - 1e-12

  with_faint = scaling.to_unit_power([1e6, F64(weak), 0.5])
  expect fit(with_faint, level) is some([_, stays, faint]) and stays > 0.0 and faint == 0.0
}

type Tenths = Int where 1 <= it <= 1200

// How many tenths of a decibel down each weight is on this floor, or none if it's off.
fn tenths_down(levels: [Int], floor: Int, range: Int) -> List<Int?> {
  levels.map(level => if level > floor { none } else { some(max(level, floor - range)) })
}

fn amplitude(level: Int?) -> F64 { F64(10).pow(-F64(level else return 0.0) / 200.0) }

test "it agrees with the rule as it's worded in decibels" (halves: [u8; 6], tenths: Tenths) {
  // Weights are half a decibel apart, so many are exactly at the end of the range.
  levels = halves.map(half => 5 * Int(half)).sorted()
  weights = scaling.to_unit_power(halves.map(half => amplitude(5 * Int(half))))
  fitted = fit(weights, F64(tenths) / 10.0)
  expect (fitted is none) == (levels[5] - levels[0] <= tenths)

  sums = levels.map(floor => math.sum(tenths_down(levels, floor, tenths).map(amplitude)))
  best = sums.find_where(sum => sums.all(other => other <= sum * (1.0 + 1e-12)))
    else panic("one is the largest")
  expected = tenths_down(halves.map(half => 5 * Int(half)), levels[best], tenths)
  strongest = max(levels[0], levels[best] - tenths)

  served = fitted else weights
  expect served.map(weight => weight.bits() == 0) == expected.map(level => level is none)
  expect math.exact_dot(served, served).is_near(1.0, 1e-14)
  largest = served.max() else panic("there are six")
  for i, weight in served {
    if expected[i] is some(level) {
      expect db_under(weight, largest).is_near(F64(level - strongest) / 10.0, 1e-12)
    }
  }
}
