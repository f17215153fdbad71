import ./antenna { Direction }
import ./helpers {
  Count, Decibels, Hundredths, edge_and_horizon, gain, half_wave, live_elements, plain_beam,
}

fn broadside_sidelobes(array: Antenna) -> Offsets {
  sidelobes = array.sidelobes_in(array.view(0.0))
  expect not sidelobes.is_empty()
  sidelobes
}

fn level(array: Antenna, weights: [F64]) -> F64 {
  pattern.peak_level_db(weights, broadside_sidelobes(array))
}

// Gives each live element its amplitude, and the rest zero.
fn spread(array: Antenna, live: [Size], amplitudes: [F64]) -> List<F64> {
  var weights = List.filled(array.elements, 0.0)
  for i, element in live { weights[element] = amplitudes[i] }
  weights
}

fn solved_weights(array: Antenna, dead: [Int]) -> List<F64> {
  live = live_elements(array, dead)
  spread(array, live, solve(array, broadside_sidelobes(array), live).amplitudes)
}

fn solved_level(array: Antenna, dead: [Int]) -> F64 { level(array, solved_weights(array, dead)) }

test "a healthy array gets the published Dolph-Chebyshev taper" {
  // Ten elements with sidelobes at a twentieth of the beam, from the edge to the center.
  weights = solved_weights(half_wave(10, -26.0206), [])
  for i, published in [0.360, 0.489, 0.710, 0.895, 1.0] {
    expect (weights[i] / weights[4]).is_near(published, 0.002)
    expect weights[9 - i].is_near(weights[i], 1e-6)
  }
}

test "a healthy array reaches its design level" {
  array = half_wave(each(2, 3, 8, 33), each(-1.0, -13.0, -30.0, -60.0, -80.0))
  expect solved_level(array, []).is_near(array.sidelobe_db, 0.01)
}

test "solving again beats switching the dead elements off" {
  array = half_wave(32)
  var switched_off = solved_weights(array, [])
  switched_off[3] = 0.0
  switched_off[4] = 0.0
  expect solved_level(array, [3, 4]) < level(array, switched_off) - 2.0
}

test "no taper that a search by brute force finds is better" {
  array = half_wave(5, -20.0)
  dead = each(0..5)
  var best = 0.0
  for choice in 1..10_000 {
    var weights = [1, 10, 100, 1000].map(place => F64(choice / place % 10))
    weights.insert(dead, 0.0)
    best = min(best, level(array, weights))
  }

  expect solved_level(array, [dead]) <= best + 0.06
}

type Element = Int where 0 <= it < 15

test "one more failure never lowers the sidelobes" (dead: List<Element>, another: Element) {
  array = half_wave(16)
  expect solved_level(array, dead) <= solved_level(array, dead + [another]) + 0.06
}

test "equal weights are served where they're under the design level" {
  for (elements, sidelobe_db, dead) in [
    (4, -15.0, List<Int>()),
    (6, -32.0, [0, 5]),
    (4, -21.55, []),
  ] {
    array = Antenna { elements, spacing: 0.25, sidelobe_db }
    weights = plain_beam(array, 0.0, Set.of(dead)).weights
    expect live_elements(array, dead).all(element => weights[element] == 0.5)
  }
}

test "sidelobes that needn't be so low are traded for gain" {
  (array, dead, least_gain) = each(
    (Antenna { elements: 32, spacing: 0.25, sidelobe_db: -20.0 }, Set.of([5]), -0.65),
    (Antenna { elements: 48, spacing: 0.4, sidelobe_db: -30.0 }, Set.of([9]), -0.95),
    (Antenna { elements: 32, spacing: 0.45, sidelobe_db: -25.0 }, Set<Int>(), -0.5),
  )

  solved = plain_beam(array, 0.0, dead)
  expect solved.peak_sidelobe_db is some(served) and served <= array.sidelobe_db + 0.06
  expect gain(solved.weights) >= least_gain
}

test "with every sidelobe in view, a healthy array has the gain of Dolph-Chebyshev's taper" {
  array = half_wave(each(3, 8, 33, 100), each(-1.0, -13.0, -30.0, -80.0))
  order = F64(array.elements - 1)
  stretch = (F64(10).pow(-array.sidelobe_db / 20.0).acosh() / order).cosh()

  // By Parseval's theorem, the squares of the weights add up to the mean of these powers.
  powers = List.filled_by(array.elements, k => {
    x = (stretch * (math.pi * F64(k) / F64(array.elements)).cos()).abs()
    (if x > 1.0 { (order * x.acosh()).cosh() } else { (order * x.acos()).cos() }).powi(2)
  })

  expect gain(solved_weights(array, [])) >= 10.0 * (powers[0] / math.sum(powers)).log10() - 0.1
}

// The ordinary sidelobes in view.
fn sidelobes_in_view(array: Antenna, direction: Direction) -> Offsets? {
  (edge, farthest) = edge_and_horizon(array, direction)
  if farthest > edge { Offsets { low: edge, high: min(farthest, math.pi) } } else { none }
}

// Returns the pull of a search's forces on each live element, and the forces' total size.
//
// Take any forces at offsets that are in view, and add up the dot product of each with a taper's
// field there. That's at most the peak sidelobe times the forces' total size. It's also the sum of
// each amplitude times the forces' pull on its element. The next two bounds follow from that. The
// solver's forces are only a hint: wrong ones give a bound that's too loose to pass.
fn pulls_and_size(view: Offsets, live: [Size], hint: Search) -> (List<F64>, F64) {
  turns = hint.grid.field([0.0, 1.0])
  var pulls = List.filled(live.size, 0.0), total_size = 0.0
  for point in 0..turns.size() {
    offset = turns.imaginary[point].atan2(turns.real[point]).clamp(view.low, view.high)
    (u, v) = hint.at.forces.parts(point)
    total_size += u.hypot(v)
    for i, element in live {
      angle = F64(element) * offset
      pulls[i] += u * angle.cos() + v * angle.sin()
    }
  }

  (pulls, total_size)
}

// A level in dB that no taper of the live elements can get under, unless an amplitude is negative.
// The sum of each amplitude times its pull is at least the beam's peak times the weakest pull.
fn level_floor(view: Offsets, live: [Size], hint: Search) -> F64 {
  (pulls, total_size) = pulls_and_size(view, live, hint)
  weakest = pulls.min() else panic("an element is live")
  if weakest > 0.0 { 20.0 * (weakest / total_size).log10() } else { -F64.infinity() }
}

// A gain in dB that no taper at or under this level can pass, unless an amplitude is negative.
//
// Scale such a taper so that its sum is the level's ratio, and its sidelobes are at most 1. For any
// reward r, each amplitude w has w^2 >= 2 w (r - pull) - max(r - pull, 0)^2, and those add up.
fn gain_ceiling(level_db: F64, view: Offsets, live: [Size], hint: Search) -> F64 {
  (pulls, total_size) = pulls_and_size(view, live, hint)
  ratio = F64(10).pow(-level_db / 20.0)
  reward = (ratio + math.sum(pulls) - math.sum(hint.at.element_prices)) / F64(live.size)
  least_power = 2.0 * (reward * ratio - total_size)
    - math.sum_of(pulls, pull => max(reward - pull, 0.0).powi(2))
  expect least_power > 0.0
  10.0 * (ratio * ratio / least_power / F64(hint.elements)).log10()
}

// Ignoring grating lobes, the taper has to be at the design level with nearly the most gain, or
// within 0.06 dB of the lowest level. That's what the grid and the tolerance may cost together.
pub fn expect_best_for_sidelobes(
  array: Antenna,
  direction: Direction,
  dead: [Int],
  weights: [F64],
) {
  live = live_elements(array, dead)
  is_equal = live.all(element => weights[element].is_near(1.0 / F64(live.size).sqrt(), 1e-12))
  view = sidelobes_in_view(array, direction) else {
    expect is_equal
    return
  }

  equal = List.filled_by(array.elements, element => if dead.has(element) { 0.0 } else { 1.0 })
  if pattern.peak_level_db(equal, view) < array.sidelobe_db - 0.001 { expect is_equal }

  // No taper has more gain than equal weights.
  served = pattern.peak_level_db(weights, view)
  if is_equal and served <= array.sidelobe_db + 0.06 { return }

  hint = finished_search(array, view, live, max_steps)
  if hint.objective is :most_gain {
    expect served <= array.sidelobe_db + 0.06
    expect gain(weights) >= gain_ceiling(array.sidelobe_db, view, live, hint) - 0.1
    return
  }

  floor = level_floor(view, live, hint)
  expect floor - 0.001 <= served <= floor + 0.06

  // No taper reaches the design level, apart from Dolph-Chebyshev's, which has its own test.
  expect floor > array.sidelobe_db or view.high == math.pi
}

// The taper with the lowest peak in this view, and a floor that it's within 0.06 dB of.
pub fn lowest_with_floor(array: Antenna, view: Offsets, dead: [Int]) -> (List<F64>, F64) {
  live = live_elements(array, dead)
  hint = finished_search(array, view, live, max_steps)
  lowest = spread(array, live, hint.at.amplitudes)
  floor = level_floor(view, live, hint)
  expect floor - 0.001 <= pattern.peak_level_db(lowest, view) <= floor + 0.06
  (lowest, floor)
}

// For a direction with no grating lobe in view.
fn expect_best_taper(array: Antenna, direction: Direction, dead: [Int]) {
  solved = plain_beam(array, direction, Set.of(dead))
  expect not solved.has_stalled
  expect_best_for_sidelobes(array, direction, dead, solved.weights)
}

test "under half a wavelength, each direction gets its own best taper" {
  array = Antenna { elements: 16, spacing: each(0.05, 0.2, 0.3, 0.45), sidelobe_db: -30.0 }
  expect_best_taper(array, each(-90.0, -35.0, 0.0, 10.0, 60.0), [2, 9])
}

test "a damaged array of an everyday size gets the best taper" {
  array = Antenna { elements: each(32, 64, 128), spacing: 0.35, sidelobe_db: each(-30.0, -80.0) }
  size = array.elements
  one_amplifier: List<Int> = [size / 3]
  one_module = List.filled_by(8, i => size / 2 + i)
  scattered = List.filled_by(size / 6, i => (i * i * 7 + 3) % size)
  expect_best_taper(array, 20.0, each(one_amplifier, one_module, scattered))
}

type EverydayCount = Int where 64 <= it <= 96
type EverydayDecibels = Int where -55 <= it <= -30

// A search that creeps still ends on an array of this size, but would stall on a larger one.
test "a lightly damaged array's search ends within 60 steps" (
  elements: EverydayCount,
  sidelobe: EverydayDecibels,
  failures: [u8; 2],
) {
  array = half_wave(elements, F64(sidelobe))

  // Drawn numbers are often small, and a dead element at the array's edge is the easy case.
  dead = failures.map(failure => (elements / 4 + Int(failure)) % elements)
  for count in 1..=2 {
    expect not solve(
      array,
      broadside_sidelobes(array),
      live_elements(array, dead[..count]),
      steps: 60,
    ).has_stalled
  }
}

test "a search for gain is steady at the deepest level, where its numbers are largest" {
  (elements, spacing, dead) = each(
    (28, 0.11422341018385185, List<Int>.filled(1, 0)),
    (56, 0.36980856994335076, [3, 9, 15, 25, 42, 53, 55]),
  )
  expect_best_taper(Antenna { elements, spacing, sidelobe_db: -80.0 }, 0.0, dead)
}

test "a search for gain that runs out of steps says so, and stays at the design level" {
  array = Antenna { elements: 32, spacing: 0.25, sidelobe_db: -20.0 }
  cut_short = plain_beam(array, 0.0, Set.of([5]), steps: 9)
  expect cut_short.has_stalled
  expect cut_short.peak_sidelobe_db is some(served) and served <= -19.94
}

test "a search that runs out of steps says so, and leaves a usable taper" {
  array = half_wave(16)
  cut_short = solve(array, broadside_sidelobes(array), live_elements(array, [4]), steps: each(0, 3))
  expect cut_short.has_stalled and cut_short.amplitudes.all(amplitude => amplitude > 0.0)
}

test "an array on which a search can easily creep gets the best taper" {
  expect_best_taper(half_wave(128, -40.0), 0.0, [32])
}

// This is README.md's example of where the taper isn't the best.
test "negative amplitudes can do better" {
  array = Antenna { elements: 8, spacing: 0.25, sidelobe_db: -30.0 }
  expect solved_level(array, [3, 4]).is_near(-10.2, 0.005)
  expect level(array, [0.5, -0.47, 1.0, 0.0, 0.0, 1.0, -0.47, 0.5]) < -30.0
}

// No taper may be more than 0.1 dB under the limit in this view.
pub fn expect_out_of_reach(elements: Size, view: Offsets, live: [Size], limit_db: F64) {
  hint = probe(elements, view, live, ratio_at(limit_db - limit_margin_db), max_steps)
  expect level_floor(view, live, hint) >= limit_db - 0.1
}

// The weights have to be under the limit, and no taper that's 0.1 dB under may have 0.1 dB more
// gain.
pub fn expect_most_gain(view: Offsets, live: [Size], limit_db: F64, weights: [F64]) {
  expect pattern.peak_level_db(weights, view) <= limit_db - 0.006

  // No taper has more gain than equal weights.
  if gain(weights) >= 10.0 * (F64(live.size) / F64(weights.size)).log10() - 0.1 { return }

  ratio = ratio_at(limit_db - limit_margin_db)
  hint = probe(weights.size, view, live, ratio, max_steps).with_most_gain(ratio, max_steps)
  expect gain(weights) >= gain_ceiling(limit_db - 0.1, view, live, hint) - 0.1
}

fn expect_best_choice(array: Antenna, views: [Offsets], dead: [Int], limit_db: F64) {
  live = live_elements(array, dead)
  choice = first_under_limit(array.elements, views, live, limit_db, max_steps)
  expect not choice.has_stalled

  passed_over = choice.found?.0 else views.size
  if passed_over > 0 {
    expect_out_of_reach(array.elements, views[passed_over - 1], live, limit_db)
  }

  (position, amplitudes) = choice.found else return
  expect_most_gain(views[position], live, limit_db, spread(array, live, amplitudes))
}

// Up to `count` views that end at `high`, each with a main lobe that's 1% wider than the last.
fn narrowing_views(array: Antenna, high: F64, count: Size) -> List<Offsets> {
  List
    .filled_by(count, i => Offsets { low: array.main_lobe_edge() * F64(100 + i) / 100.0, high })
    .filter(view => view.low < high)
}

test "any small array gets the first view that can meet a limit, and the most gain there" (
  elements: Count,
  sidelobe: Decibels,
  limit: Decibels,
  horizon: Hundredths,
  failures: List<u8>,
) {
  array = half_wave(elements, F64(sidelobe))
  views = narrowing_views(array, min(math.tau * F64(horizon) / 100.0, math.pi), 301)
  dead = failures.first_items(elements / 4).map(failure => Int(failure) % elements)
  expect_best_choice(array, views, dead, F64(limit))
}

test "an array of an everyday size gets the first view that can meet a limit" {
  array = half_wave(64)
  views = narrowing_views(array, each(2.0, math.pi), 301)
  dead: List<Int> = each(List.filled(1, 9), [3, 4, 50, 58])
  expect_best_choice(array, views, dead, each(-12.0, -33.0, -80.0))
}

test "a search under a limit says if it ran out of steps, whether or not it found a taper" {
  array = half_wave(16)
  (steps, is_found) = each((0, false), (12, true))
  views = narrowing_views(array, math.pi, 101)
  choice = first_under_limit(16, views, live_elements(array, [1]), -30.0, steps)
  expect choice.has_stalled and (choice.found is not none) == is_found
}
