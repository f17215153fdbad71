import math
import ./helpers { Degrees, plain_beam }

// The level toward one angle, worked out from the elements' positions and the served phases alone.
fn level_toward(array: Antenna, beam: Beam, sine: F64) -> F64 {
  var real = 0.0, imaginary = 0.0
  for element, weight in beam.weights {
    phase = math.tau * array.spacing * F64(element) * sine + beam.phases[element].to_radians()
    real += weight * phase.cos()
    imaginary += weight * phase.sin()
  }

  20.0 * real.hypot(imaginary).log10()
}

// In sines.
fn half_width_of(array: Antenna, beam: Beam) -> F64 {
  array.main_lobe_edge() / (math.tau * array.spacing) * F64(100 + beam.widened_pct) / 100.0
}

// Sweeps the sky from each edge of the main lobe to the horizon.
fn swept_peak_outside(array: Antenna, beam: Beam) -> F64? {
  (center, half_width) = (beam.direction.to_radians().sin(), half_width_of(array, beam))
  var levels = List<F64>()
  for side in [-1.0, 1.0] {
    edge = center + side * half_width
    if edge.abs() >= 1.0 { continue }
    for step in 0..=1500 {
      levels.push(level_toward(array, beam, edge + (side - edge) * F64(step) / 1500.0))
    }
  }

  (try levels.max()) - level_toward(array, beam, center)
}

// The same, with all that's beyond a dip inside the main lobe's width.
fn swept_peak_with_hidden(array: Antenna, beam: Beam) -> F64? {
  (center, half_width) = (beam.direction.to_radians().sin(), half_width_of(array, beam))
  peak = level_toward(array, beam, center)
  var levels = List<F64>()
  if swept_peak_outside(array, beam) is some(outside) { levels.push(outside) }
  for end in [max(center - half_width, -1.0), min(center + half_width, 1.0)] {
    var last = 0.0, has_risen = false

    // The last step is tiny, to catch a dip that's only just in view.
    for share in List.filled_by(999, i => F64(i + 1) / 1000.0) + [1.0 - 1e-6, 1.0] {
      level = level_toward(array, beam, center + (end - center) * share) - peak
      if level > last + 1e-9 { has_risen = true }
      if has_risen { levels.push(level) }
      last = level
    }
  }

  levels.max()
}

fn expect_true_peak(array: Antenna, beam: Beam) {
  match swept_peak_with_hidden(array, beam) {
    some(swept) => expect beam.peak_sidelobe_db is some(predicted)
      and predicted.is_near(max(swept, -120.0), 0.005)
    none => expect beam.peak_sidelobe_db is none
  }
}

// Sweeps the sky from the beam toward one horizon, and returns the angle at which half is lost.
fn swept_half_power(array: Antenna, beam: Beam, horizon: F64) -> F64? {
  half = level_toward(array, beam, beam.direction.to_radians().sin()) - 10.0 * F64(2).log10()
  for step in 0..=3600 {
    angle = beam.direction + (horizon - beam.direction) * F64(step) / 3600.0
    if level_toward(array, beam, angle.to_radians().sin()) <= half + 1e-10 { return angle }
  }

  none
}

// Each sweep may overshoot by its step, and the two steps add up to 0.05 degrees.
fn expect_true_costs(array: Antenna, beam: Beam) {
  (center, half_width) = (beam.direction.to_radians().sin(), half_width_of(array, beam))
  expect beam.main_lobe_deg.0.to_radians().sin().is_near(max(center - half_width, -1.0), 1e-9)
  expect beam.main_lobe_deg.1.to_radians().sin().is_near(min(center + half_width, 1.0), 1e-9)

  peak = level_toward(array, beam, center)
  expect beam.gain_db.is_near(peak - 10.0 * F64(array.elements).log10(), 1e-9)
  match (swept_half_power(array, beam, -90.0), swept_half_power(array, beam, 90.0)) {
    (some(low), some(high)) =>
      expect beam.beamwidth_deg is some(width) and -1e-3 <= high - low - width <= 0.051
    else => expect beam.beamwidth_deg is none
  }
}

type Element = Int where 0 <= it < 10
type Tenths = Int where 1 <= it <= 12

test "a beam keeps its rules, and a sweep of the sky finds the predicted sidelobe" (
  dead: List<Element>,
  degrees: Degrees,
  spacing: Tenths,
) {
  array = Antenna { elements: 10, spacing: F64(spacing) / 10.0, sidelobe_db: -25.0 }
  failed = Set<Int>.of(dead)
  expect has_live_element(array, failed) == (failed.size < 10)
  if failed.size == 10 { return }

  beam = plain_beam(array, F64(degrees), failed)
  for element, weight in beam.weights {
    expect if dead.has(element) { weight.bits() == 0 } else { weight > 0.0 }
  }

  expect math.exact_dot(beam.weights, beam.weights).is_near(1.0, 1e-14)
  expect_true_peak(array, beam)
  expect_true_costs(array, beam)
}

type DesignLevel = Int where -80 <= it <= -30

// A low design level makes the main lobe wide enough to hide lobes, or to fill the view.
test "a sweep of the sky finds a wide plain beam's predicted sidelobe, wherever that is" (
  failures: List<Element>,
  degrees: Degrees,
  spacing: Tenths,
  level: DesignLevel,
  range: RangeTenths?,
) {
  range_db = range.map(tenths => F64(tenths) / 10.0)
  array = Antenna { elements: 10, spacing: F64(spacing) / 20.0, sidelobe_db: F64(level), range_db }
  expect_true_peak(array, plain_beam(array, F64(degrees), Set.of(failures.first_items(4))))
}

type Thousandths = Int where -50_000 <= it <= -1

test "a sweep of the sky finds a limited beam's predicted sidelobe, and nothing over its limit" (
  failures: List<Element>,
  degrees: Degrees,
  spacing: Tenths,
  thousandths: Thousandths,
  widest: Percent,
) {
  array = Antenna { elements: 10, spacing: F64(spacing) / 15.0, sidelobe_db: -25.0 }
  failed = Set<Int>.of(failures.first_items(3))
  limit = Limit { level_db: F64(thousandths) / 1000.0, widest }
  served = solve(array, Aim { direction: F64(degrees), limit }, failed).beam

  plain = plain_beam(array, F64(degrees), failed)
  if (swept_peak_with_hidden(array, plain) else -F64.infinity()) <= limit.level_db - 0.01 {
    expect served is some(same) and same.weights == plain.weights and same.widened_pct == 0
  }

  beam = served else return
  expect beam.widened_pct <= widest
  match swept_peak_with_hidden(array, beam) {
    some(swept) => expect swept <= limit.level_db
      and beam.peak_sidelobe_db is some(predicted)
      and predicted.is_near(swept, 0.005)
    none => expect beam.peak_sidelobe_db is none
  }

  expect_true_costs(array, beam)
}

type Depth = Int where 60 <= it <= 240
type PairWidening = Int where 1 <= it <= 100

test "a peak beside a null is true down to -120 dB, and reads that if it's lower" (
  depth: Depth,
  percent: PairWidening,
) {
  // A pair's field is cos(offset / 2), so its widened main lobe ends `depth` dB down.
  end = 2.0 * F64(10).pow(-F64(depth) / 20.0).acos()
  sidelobe_db = 20.0 * (end / (1.0 + F64(percent) / 100.0) / 2.0).cos().log10()
  pair = Antenna { elements: 2, spacing: 0.5, sidelobe_db }
  aim = Aim { direction: 0.0, limit: Limit { level_db: -50.0, widest: 100 } }
  expect solve(pair, aim, Set()).beam is some(beam)
    and beam.widened_pct == percent
    and beam.peak_sidelobe_db is some(peak)
    and peak.is_near(-F64(min(depth, 120)), 0.001)
}

type RangeTenths = Int where 1 <= it <= 400

fn db_over(weight: F64, other: F64) -> F64 { 20.0 * (weight / other).log10() }

// The live elements that are more than the range under the largest.
fn too_weak(weights: [F64], range_db: F64) -> List<Int> {
  largest = weights.max() else panic("an array has elements")
  List
    .filled_by(weights.size, element => Int(element))
    .filter(element => weights[element] > 0.0 and db_over(largest, weights[element]) > range_db)
}

// The rule in NOTES.md, in its own words.
fn fitted(weights: [F64], range_db: F64) -> List<F64> {
  choices = weights.filter(weight => weight > 0.0).map(floor => weights.map(weight => {
    if weight < floor { return 0.0 }
    if db_over(weight, floor) > range_db { floor * F64(10).pow(range_db / 20.0) } else { weight }
  }))

  kept = choices.max_by(choice => math.sum(choice)) else panic("an element is live")
  kept.map(weight => weight / math.exact_dot(kept, kept).sqrt())
}

fn has_weights(beam: Beam, weights: [F64]) -> Bool {
  for element, weight in beam.weights {
    if (weight.bits() == 0) != (weights[element] == 0.0) { return false }
    if not weight.is_near(weights[element], 1e-14) { return false }
  }

  true
}

// A beam has to come from the first of `tries` that's under its limit once it's fitted. Each is
// what an array with no range would serve, if the weak elements of the tries before it had failed.
fn expect_first_fit(
  array: Antenna,
  aim: Aim,
  failed: Set<Int>,
  served: Frozen<Beam>?,
  tries: Int = 3,
) {
  range_db = array.range_db else panic("there's a range")
  ideal = Antenna { ..array, range_db: none }
  start = solve(ideal, aim, failed).beam else {
    expect served is none
    return
  }

  weak = too_weak(start.weights, range_db)
  if weak.is_empty() {
    expect served is some(same) and Frozen.of(Beam { ..same, antenna: ideal, failed }) == start
    return
  }

  weights = fitted(start.weights, range_db)
  peak = swept_peak_with_hidden(array, Beam { ..start, weights })
    else panic("with no sidelobe in view the weights are equal, so none is weak")
  if served is some(beam) and has_weights(beam, weights) {
    expect beam.widened_pct == start.widened_pct
    expect beam.main_lobe_deg == start.main_lobe_deg and beam.phases == start.phases
    expect_true_costs(array, beam)
    expect_true_peak(array, beam)
    if aim.limit is some(asked) { expect peak <= asked.level_db }
    return
  }

  expect aim.limit is some(asked) and peak > asked.level_db - 0.01
  if tries == 1 {
    expect served is none
  } else {
    expect_first_fit(array, aim, failed.union(Set.of(weak)), served, tries - 1)
  }
}

fn expect_fitted(array: Antenna, aim: Aim, failed: Set<Int>) {
  served = solve(array, aim, failed).beam
  if served is some(beam) { expect beam.failed == failed }
  expect_first_fit(array, aim, failed, served)
}

test "a range only fits the weights, and refuses a limit only when its tries run out" (
  failures: List<Element>,
  degrees: Degrees,
  spacing: Tenths,
  thousandths: Thousandths?,
  range: RangeTenths,
) {
  range_db = F64(range) / 10.0
  array = Antenna { elements: 10, spacing: F64(spacing) / 15.0, sidelobe_db: -25.0, range_db }
  limit = thousandths.map(level => Limit { level_db: F64(level) / 1000.0, widest: 100 })
  expect_fitted(array, Aim { direction: F64(degrees), limit }, Set.of(failures.first_items(3)))
}

type SmallCount = Int where 12 <= it <= 24
type UsualLimit = Int where -35 <= it <= -20
type UsualRange = Int where 10 <= it <= 32

test "a usual range refuses a usual limit only when its tries run out" (
  elements: SmallCount,
  failures: [u8; 2],
  degrees: Degrees,
  level: UsualLimit,
  range: UsualRange,
) {
  array = Antenna { elements, spacing: 0.5, sidelobe_db: -30.0, range_db: F64(range) }
  aim = Aim { direction: F64(degrees) / 2.0, limit: Limit { level_db: F64(level), widest: 100 } }
  expect_fitted(array, aim, Set.of(failures.map(failure => Int(failure) % (elements / 2))))
}

test "a lightly damaged array gets the first try that a range leaves under its limit" {
  array = Antenna {
    elements: 16,
    spacing: 0.5,
    sidelobe_db: -30.0,
    range_db: each(8.0, 15.5, 31.5),
  }

  // At 60 degrees, each try has a grating lobe's edge to weigh.
  (direction, level_db) = each((20.0, -22.0), (20.0, -26.0), (20.0, -30.0), (60.0, -15.0))
  aim = Aim { direction, limit: Limit { level_db, widest: 100 } }
  expect_fitted(array, aim, Set.of([each(0..8)]))
}

test "a later try's taper gives way to a grating lobe's edge, just as the first's does" {
  array = Antenna { elements: 16, spacing: 0.5, sidelobe_db: -30.0, range_db: 10.0 }
  aim = Aim { direction: 58.0, limit: Limit { level_db: -20.0, widest: 100 } }
  expect_fitted(array, aim, Set.of([3]))

  beam = solve(array, aim, Set.of([3])).beam else panic("the second try meets the limit")
  for element, weight in beam.weights { expect (weight == 0.0) == (element is 0 | 3) }
  expect beam.failed == Set.of([3]) and beam.widened_pct == 0
  expect beam.peak_sidelobe_db is some(peak) and peak.round_to(2) == -20.95
  expect beam.gain_db.round_to(2) == -0.84
}

type EverydayCount = Int where 16 <= it <= 64

// From about -6 dB up, the two end elements are over half of the taper's sum.
type UsefulLevel = Int where -80 <= it <= -7

// A narrow range leaves a flat block of elements, which costs a bell-shaped taper 2.5 dB.
test "no range costs a healthy array 3 dB of its gain" (
  elements: EverydayCount,
  level: UsefulLevel,
  range: RangeTenths,
) {
  ideal = Antenna { elements, spacing: 0.5, sidelobe_db: F64(level) }
  fitted = plain_beam(Antenna { ..ideal, range_db: F64(range) / 10.0 }, 0.0, Set())
  expect fitted.gain_db > plain_beam(ideal, 0.0, Set()).gain_db - 3.0
}

test "the ends of every range give a beam under its limit, or none" {
  array = Antenna {
    elements: each(2, 9),
    spacing: each(1e-300, 0.3, 0.5, 1e6),
    sidelobe_db: each(-80.0, -1e-300),
  }

  limit = Limit { level_db: each(-80.0, -1e-300), widest: each(0, 300) }
  solved = solve(array, Aim { direction: each(-90.0, 0.0), limit }, each(Set<Int>(), Set.of([1])))
  expect not solved.has_stalled
  if solved.beam?.peak_sidelobe_db is some(level) {
    expect level.is_finite() and level < limit.level_db
  }
}

test "a half-power point that's exactly on the horizon is in view" {
  pair = Antenna { elements: 2, spacing: 0.25, sidelobe_db: -30.0 }
  expect plain_beam(pair, 0.0, Set()).beamwidth_deg is some(width) and width.is_near(180.0, 0.001)
  expect plain_beam(pair, 0.01, Set()).beamwidth_deg is none
}

test "a lone survivor gets all of the power, and has no directivity" {
  beam = plain_beam(Antenna { elements: 3, spacing: 0.5, sidelobe_db: -20.0 }, 10.0, Set.of([0, 2]))
  expect beam.weights == [0.0, 1.0, 0.0]
  expect beam.peak_sidelobe_db is some(level) and level.is_near(0.0, 1e-9)
}

test "a grating lobe shows in the prediction, and doesn't spoil the taper" {
  array = Antenna { elements: 12, spacing: 0.7, sidelobe_db: -30.0 }
  steered = plain_beam(array, 60.0, Set())
  expect steered.peak_sidelobe_db is some(level) and level.is_near(0.0, 1e-9)
  expect steered.weights == plain_beam(array, 0.0, Set()).weights
}

test "the ends of every range give a beam" {
  array = Antenna {
    elements: each(2, 9),
    spacing: each(1e-300, 1e-3, 0.5, 1e6),
    sidelobe_db: each(-80.0, -1e-3, -1e-300),
  }

  beam = plain_beam(array, each(-90.0, 0.0), each(Set<Int>(), Set.of([1])))
  expect beam.weights.all(weight => 0.0 <= weight <= 1.0)
  expect beam.phases.all(phase => phase.abs() <= 180.0)
  if beam.peak_sidelobe_db is some(level) { expect level.is_finite() and level < 1e-9 }
  if beam.beamwidth_deg is some(width) { expect 0.0 <= width <= 180.0 }
  expect -90.0 <= beam.main_lobe_deg.0 <= beam.main_lobe_deg.1 <= 90.0
}

test "a sliver of sidelobe at the horizon gives a beam" {
  healthy = Antenna { elements: each(2, 3, 16), spacing: 0.5, sidelobe_db: each(-13.0, -80.0) }
  edge = healthy.main_lobe_edge()
  spacing = (edge + (math.pi - edge) * each(1e-11, 1e-9, 1e-3)) / math.tau
  array = Antenna { ..healthy, spacing }
  beam = plain_beam(array, 0.0, Set())
  expect beam.peak_sidelobe_db is some(level) and level.is_finite()
  sliver = array.view(0.0)
  expect not sliver.is_empty()
  expect pattern.peak_level_db(beam.weights, sliver) <= healthy.sidelobe_db + 0.01
  expect_true_peak(array, beam)
}
