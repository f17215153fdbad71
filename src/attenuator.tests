import math

fn db_under(weight: F64, largest: F64) -> F64 { 20.0 * (largest / weight).log10() }

test "weights under the floor become zero, and the rest keep their proportions" {
  weights = scaling.to_unit_power([3.0, 0.0, 0.1, 4.0])
  expect trim(weights, 25.0) is some(trimmed)
    and trimmed[0].is_near(0.6, 1e-15)
    and trimmed[1..3] == [0.0, 0.0]
    and trimmed[3].is_near(0.8, 1e-15)
}

test "strong weights are turned down, if that leaves a larger sum" {
  weights = scaling.to_unit_power([30.0, 1.0, 0.0, 1.0, 1.0, 30.0] + List.filled(40, 1.0))
  expect trim(weights, 20.0) is some(trimmed)
    and trimmed[2] == 0.0
    and (trimmed[0] / trimmed[1]).is_near(10.0, 1e-12)
    and trimmed[5] == trimmed[0]
    and trimmed[6..].all(weight => weight == trimmed[1])

  expect trim(scaling.to_unit_power([3.0, 4.0, 0.1, 5.0, 3.0]), 1e-300) == [0.5, 0.5, 0.0, 0.5, 0.5]
}

test "if floors tie, the highest wins, however their sums are rounded" {
  // As a floor, each weak weight keeps 1 of its own, and 10 of the strong one.
  count = each(1..=200)
  weak = List.filled(count, 1.0)
  tied = scaling.to_unit_power(weak + [F64(count + 10)])
  expect trim(tied, 20.0) == List.filled(count, 0.0) + [1.0]

  just_under = scaling.to_unit_power(weak + [F64(count + 10) - 1e-8])
  expect trim(just_under, 20.0) is some(trimmed) and not trimmed.has(0.0)
}

test "weights that can all be set are left alone, even beside a dead element" {
  expect trim(scaling.to_unit_power([3.0, 0.0, 0.1, 4.0]), each(33.0, 120.0)) is none
  expect trim([0.5, 0.5, 0.0, 0.5, 0.5], each(1e-300, 120.0)) is none
}

type Millionths = Int where 1 <= it < 1_000_000

test "a weight that's exactly at the end of the range is fine, and one just past it is too weak" (
  weak: Millionths,
) {
  weights = scaling.to_unit_power([1e6, F64(weak)])
  level = min(db_under(weights[1], weights[0]), 120.0)
  expect trim(weights, level) is none
  expect trim(weights, level - 1e-12) is some([strong, kept])
    and db_under(kept, strong) <= level - 1e-12

  with_faint = scaling.to_unit_power([1e6, F64(weak), 0.5])
  expect trim(with_faint, level) is some([_, stays, faint]) and stays > 0.0 and faint == 0.0
}

type Tenths = Int where 1 <= it <= 1200

// How many tenths of a decibel down each weight is on this floor, or none if it's off.
fn tenths_down(levels: [Int], floor: Int, range: Int) -> List<Int?> {
  levels.map(level => if level > floor { none } else { some(max(level, floor - range)) })
}

fn amplitude(level: Int?) -> F64 { F64(10).pow(-F64(level else return 0.0) / 200.0) }

test "it agrees with the rule as it's worded in decibels" (halves: [u8; 6], tenths: Tenths) {
  // Weights are half a decibel apart, so many are exactly at the end of the range.
  levels = halves.map(half => 5 * Int(half)).sorted()
  weights = scaling.to_unit_power(halves.map(half => amplitude(5 * Int(half))))
  trimmed = trim(weights, F64(tenths) / 10.0)
  expect (trimmed is none) == (levels[5] - levels[0] <= tenths)

  sums = levels.map(floor => math.sum(tenths_down(levels, floor, tenths).map(amplitude)))
  best = sums.find_where(sum => sums.all(other => other <= sum * (1.0 + 1e-12)))
    else panic("one is the largest")
  expected = tenths_down(halves.map(half => 5 * Int(half)), levels[best], tenths)
  strongest = max(levels[0], levels[best] - tenths)

  served = trimmed else weights
  expect served.map(weight => weight.bits() == 0) == expected.map(level => level is none)
  expect math.exact_dot(served, served).is_near(1.0, 1e-14)
  largest = served.max() else panic("there are six")
  for i, weight in served {
    if expected[i] is some(level) {
      expect db_under(weight, largest).is_near(F64(level - strongest) / 10.0, 1e-12)
    }
  }
}
