import ./antenna { Direction }
import ./helpers {
  Count, Decibels, Degrees, Hundredths, edge_and_horizon, gain, half_wave, plain_beam,
}
import ./taper { expect_best_for_sidelobes, lowest_with_floor, max_steps }

// All that's outside the main lobe, if that has part of a grating lobe but not its peak.
fn view_with_grating_edge(array: Antenna, direction: Direction) -> Offsets? {
  (edge, farthest) = edge_and_horizon(array, direction)
  to_peak = math.tau - farthest
  if 0.0 < to_peak < edge { Offsets { low: to_peak, high: math.pi } } else { none }
}

// The beam has to have the lowest peak, unless that costs over 1 dB of the `plain` taper's gain.
fn expect_best_for_edge(array: Antenna, view: Offsets, dead: [Int], plain: [F64], weights: [F64]) {
  (lowest, floor) = lowest_with_floor(array, view, dead)
  served = pattern.peak_level_db(weights, view)
  loss = gain(plain) - gain(lowest)
  if loss > 1.2 { expect weights == plain }
  if loss < 0.8 or weights != plain { expect served <= floor + 0.06 }

  // Whichever it is, giving way does no harm.
  expect served <= pattern.peak_level_db(plain, view) and gain(weights) >= gain(plain) - 1.2
}

fn expect_best_plain_beam(array: Antenna, direction: Direction, dead: [Int]) {
  solved = plain_beam(array, direction, Set.of(dead))
  expect not solved.has_stalled

  plain = solve(array, array.sidelobes_in(array.view(direction)), Set.of(dead), max_steps).weights
  expect_best_for_sidelobes(array, direction, dead, plain)
  match view_with_grating_edge(array, direction) {
    some(view) => expect_best_for_edge(array, view, dead, plain, solved.weights)
    none => expect solved.weights == plain.value
  }
}

test "any small array gets the best taper for its direction" (
  elements: Count,
  spacing: Hundredths,
  sidelobe: Decibels,
  degrees: Degrees,
  failures: List<u8>,
) {
  array = Antenna { elements, spacing: F64(spacing) / 100.0, sidelobe_db: F64(sidelobe) }
  dead = failures.first_items(elements - 1).map(failure => Int(failure) % elements)
  expect_best_plain_beam(array, F64(degrees), dead)
}

type Percent = Int where 1 <= it <= 99

test "any small array gets the best taper while a grating lobe's edge is in view" (
  elements: Count,
  sidelobe: Decibels,
  in_view: Percent,
  failures: List<u8>,
) {
  healthy = half_wave(elements, F64(sidelobe))
  spacing = 1.0 - healthy.main_lobe_edge() * F64(100 - in_view) / 100.0 / math.tau
  array = Antenna { ..healthy, spacing }
  expect view_with_grating_edge(array, 0.0) is not none

  dead = failures.first_items(elements - 1).map(failure => Int(failure) % elements)
  expect_best_plain_beam(array, 0.0, dead)
}

test "a scan into a grating lobe gets the best taper all the way" {
  expect_best_plain_beam(half_wave(16), F64(each(54..=90)), [1])
}

test "from half a wavelength up, the amplitudes are the same unless just a grating lobe's edge shows" {
  array = Antenna { elements: 12, spacing: each(0.5, 0.8, 3.0), sidelobe_db: -30.0 }
  failed = Set<Int>.of([4])
  expect plain_beam(array, each(-90.0, 25.0), failed).weights
    == plain_beam(array, 0.0, failed).weights
}

test "the taper gives way to a grating lobe's edge" {
  (elements, direction, peak, expected_gain) = each(
    (16, 60.0, -20.6, -0.4),
    (16, -60.0, -20.6, -0.4),
    (16, 65.0, -13.2, -0.85),
    (32, 70.0, -19.48, -0.5),
  )

  solved = plain_beam(half_wave(elements), direction, Set.of([1]))
  expect solved.peak_sidelobe_db is some(served) and served.is_near(peak, 0.06)
  expect gain(solved.weights).is_near(expected_gain, 0.05)
}

test "the taper stays before the edge is in view, and where giving way would cost too much gain" {
  array = half_wave(16)
  (direction, peak) = each((55.0, -26.7), (70.0, -2.1), (89.99, 0.0))
  solved = plain_beam(array, direction, Set.of([1]))
  expect solved.peak_sidelobe_db is some(served) and served.is_near(peak, 0.06)
  expect solved.weights == plain_beam(array, 0.0, Set.of([1])).weights

  // The edge comes into view at 55.7 degrees.
  expect array.view(55.6) == array.sidelobes_in(array.view(55.6))
  expect array.view(55.8) != array.sidelobes_in(array.view(55.8))
}

test "a stall in either search for a grating lobe's edge is passed on" {
  array = half_wave(16)
  (first_steps, second_steps) = each((2, max_steps), (max_steps, 2))
  plain = solve(array, array.sidelobes_in(array.view(60.0)), Set.of([1]), first_steps)
  view = array.view(each(60.0, 70.0))
  expect plain.with_grating_lobe(view, second_steps).has_stalled
}

test "a plain weighting is measured in its own view, even if it starts from another empty one" {
  array = Antenna { elements: 4, spacing: 0.2, sidelobe_db: -80.0 }
  ahead = solve_plain(array, array.view(0.0), Set(), max_steps).weighting
  expect ahead.view.is_empty() and ahead.peak_sidelobe_db is none

  steered = solve_plain(array, array.view(30.0), Set(), max_steps, ahead)
  expect steered.made.is_empty()
  expect steered.weighting.peak_sidelobe_db is some(peak) and peak.is_near(-14.82, 0.005)
}
