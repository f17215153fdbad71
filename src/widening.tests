import math
import ./antenna { Aim }
import ./beam
import ./helpers {
  Count, Decibels, Degrees, Hundredths, edge_and_horizon, half_wave, live_elements, plain_beam,
}
import ./pattern
import ./taper { expect_most_gain, expect_out_of_reach }

fn plain(array: Antenna, dead: [Int], direction: Direction) -> Frozen<Weighting> {
  weighting.solve_plain(array, array.view(direction), Set.of(dead), taper.max_steps).weighting
}

fn held(
  array: Antenna,
  dead: [Int],
  direction: Direction,
  level_db: SidelobeLevel,
  widest: Percent = 100,
) -> Held? {
  goal = Goal.new(array, direction, Limit { level_db, widest })
  solved = solve(plain(array, dead, direction), goal, taper.max_steps)
  expect not solved.has_stalled
  solved.held
}

test "a beam widens just enough to meet its limit, and keeps its gain" {
  for (elements, dead, direction, level_db, widest, percents, least_gain) in [
    (32, Set.of([3, 4]), 20.0, -30.0, 100, (14, 14), -1.13),
    (16, Set.of([1]), 50.0, -30.0, 100, (13, 14), -1.21),
    (16, Set.of([1]), 70.0, -6.0, 100, (0, 0), -2.07),
    (16, Set<Int>(), 0.0, -40.0, 100, (27, 28), -1.27),
    (16, Set.of([4]), 0.0, -60.0, 300, (136, 136), -3.39),
  ] {
    found = held(half_wave(elements), dead.keys(), direction, level_db, widest)
      else panic("it can be met")
    expect percents.0 <= found.percent <= percents.1
    expect found.fitted.peak_sidelobe_db is some(peak) and peak <= level_db
    expect weighting.gain_db(found.fitted.weights) >= least_gain
  }
}

test "the plain weights are served if they meet the limit" {
  expect held(half_wave(32), [3, 4], 20.0, each(-25.0, -27.2), each(0, 100)) is some(found)
    and found.percent == 0
    and found.fitted.weights == plain(half_wave(32), [3, 4], 20.0).weights
}

test "a beam widens by all that's allowed, and no more" {
  expect held(half_wave(32), [3, 4], 20.0, -30.0, 14)?.percent == 14
  expect held(half_wave(32), [3, 4], 20.0, -30.0, 13) is none
  expect held(half_wave(16), [4], 0.0, -60.0) is none
}

test "a grating lobe counts, whether its edge or its peak is in view" {
  expect held(half_wave(16), [1], 55.0, -30.0, 300) is none
  expect held(half_wave(16), [1], each(-90.0, 90.0), each(-3.0, -1e-300), 300) is none
}

test "widening stops short of the farther horizon, and of halfway to a grating lobe" {
  // A lone element is at 0 dB everywhere, so it could only pass with nothing left in view.
  array = Antenna { ..half_wave(4), spacing: each(0.36, 0.5) }
  expect held(array, [0, 1, 3], each(0.0, -10.0), -3.0, 300) is none

  goal = Goal.new(array, 0.0, Limit { level_db: -3.0, widest: 300 })
  edge = array.main_lobe_edge()
  expect widened(edge, goal.widest) < math.tau * array.spacing <= widened(edge, goal.widest + 1)
}

test "widening mustn't hide a sidelobe" {
  array = half_wave(16)
  expect held(array, [7], 0.0, -30.0) is none

  // A lobe that's 79% wider does reach the limit outside.
  view = Offsets { low: 1.79 * array.main_lobe_edge(), high: math.pi }
  choice = weighting.first_under_limit(array, [view], Set.of([7]), -30.0, taper.max_steps)
  expect choice.found is some((_, found))
    and is_under(pattern.peak_level_db(found.weights, view), -30.0)
}

test "a sidelobe inside the plain main lobe counts too, even if that fills the view" {
  // The end elements alone have a null at an offset of pi / 15, and are back to -3.01 dB at pi
  // / 10.
  array = Antenna { ..half_wave(16), spacing: 0.05 }
  dead = List.filled_by(14, i => i + 1)
  expect array.view(0.0).is_empty()
  expect plain(array, dead, 0.0).peak_sidelobe_db is some(level) and level.is_near(-3.0103, 1e-4)
  expect held(array, dead, 0.0, -3.1) is none
  expect held(array, dead, 0.0, -3.0)?.fitted.peak_sidelobe_db is some(peak)
    and peak.is_near(-3.0103, 1e-4)
}

test "a peak is over its limit if the real one may be, or if its rounding is" {
  expect is_under(-27.212, -27.21) and is_under(-27.216, -27.212) and is_under(none, -80.0)
  expect not is_under(-27.2105, -27.21) and not is_under(-27.214, -27.212)
}

test "weak elements are only left out if fitting the range takes a taper over its limit" {
  // With its middle elements turned down, the plain taper is at -25.96 dB.
  array = Antenna { ..half_wave(16), range_db: 10.0 }
  expect held(array, [], 0.0, -25.9) is some(first)
    and first.percent == 0
    and not first.fitted.weights.has(0.0)
  expect held(array, [], 0.0, -26.0) is some(second)
    and second.percent == 3
    and second.fitted.excluded.value == Set.of([0, 15])

  // A later try may widen no more than the first.
  expect held(array, [], 0.0, -26.0, 2) is none
}

test "there's no fourth try, even if it would meet the limit" {
  array = Antenna { ..half_wave(24), range_db: 10.0 }
  expect held(array, [3], 0.0, -28.0) is none

  // With the first try's weak elements already dead, the fourth is the third.
  first = held(half_wave(24), [3], 0.0, -28.0) else panic("it can be met")
  weak = attenuator.weak_elements(first.fitted.weights, 10.0)
  expect held(array, weak.keys(), 0.0, -28.0) is not none
}

test "a stall in a later try is passed on" {
  // The first try is the plain taper, which takes no more steps.
  array = Antenna { ..half_wave(16), range_db: 10.0 }
  (level_db, has_stalled) = each((-25.9, false), (-26.0, true))
  goal = Goal.new(array, 0.0, Limit { level_db, widest: 100 })
  expect solve(plain(array, [], 0.0), goal, 2).has_stalled == has_stalled
}

// What's in view outside the main lobe at each allowed widening, from the rule's words.
fn allowed_views(array: Antenna, direction: Direction, widest: Size) -> List<Offsets> {
  (edge, farthest) = edge_and_horizon(array, direction)
  List
    .filled_by(widest + 1, percent => edge * F64(100 + percent) / 100.0)
    .filter(low => low < farthest and low < math.pi)
    .map(low => Offsets {
      low: min(low, max(math.tau - farthest, 0.0)),
      high: min(farthest, math.pi),
    })
}

fn expect_best_under_limit(array: Antenna, direction: Direction, dead: [Int], limit: Limit) {
  (live, views) = (live_elements(array, dead), allowed_views(array, direction, limit.widest))
  solved = beam.solve(array, Aim { direction, limit }, Set.of(dead))
  expect not solved.has_stalled

  if solved.beam is some(served) {
    percent = served.widened_pct
    if percent == 0 and served.weights == plain_beam(array, direction, Set.of(dead)).weights {
      return
    }

    if percent > 0 {
      expect_out_of_reach(array.elements, views[percent - 1], live, limit.level_db)
    }

    expect_most_gain(views[percent], live, limit.level_db, served.weights)
    return
  }

  // With no view, the main lobe fills the sky. At an offset of zero, every taper is at 0 dB.
  widest = views.last() else return
  if widest.low == 0.0 { return }

  // It's refused because no width will do, or because the first that does hides a sidelobe.
  choice = weighting.first_under_limit(array, views, Set.of(dead), limit.level_db, taper.max_steps)
  (percent, found) = choice.found else {
    expect_out_of_reach(array.elements, widest, live, limit.level_db)
    return
  }

  expect pattern.first_rise(found.weights, views[percent].low) is some(low)
    and pattern.peak_level_db(found.weights, Offsets { ..widest, low }) > limit.level_db - 0.006
}

test "any small array's limited beam is widened the least, or refused for a reason" (
  elements: Count,
  spacing: Hundredths,
  degrees: Degrees,
  level: Decibels,
  widest: Percent,
  failures: List<u8>,
) {
  array = Antenna { elements, spacing: F64(spacing) / 100.0, sidelobe_db: -20.0 }
  dead = failures.first_items(elements / 4).map(failure => Int(failure) % elements)
  expect_best_under_limit(array, F64(degrees), dead, Limit { level_db: F64(level), widest })
}

test "a scan into a grating lobe gets the best beam under its limit all the way" {
  limit = Limit { level_db: each(-6.0, -30.0), widest: 100 }
  expect_best_under_limit(half_wave(16, -30.0), F64(2 * each(20..=45)), [1], limit)
}
