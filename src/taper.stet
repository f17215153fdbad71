// Finds the amplitude taper with the lowest peak sidelobe, using only the live elements. If that
// reaches the design level, it finds the one with the most gain at that level instead.
//
// A taper's scale is free, so this is the problem of maximizing the sum of the amplitudes, which is
// the beam's peak, while they stay positive and the field at each sampled sidelobe stays inside the
// unit circle. That's a second-order cone program, which a primal-dual interior-point method solves
// with the HKM search direction. (A plain barrier method is shorter, but stalls on large arrays.)
// Every step leaves a usable taper, and dead elements aren't variables at all.
//
// The search for gain has the same constraints. It holds the sum at the design level's ratio, and
// minimizes half the sum of the squares. Under a limit, the same two searches run at that level.
import math
import ./antenna { Antenna, Offsets, ratio_at }
import ./cholesky
import ./pattern { Grid, Phasors }

// At this density, a sidelobe between two points is at most 0.042 dB above them.
const design_density = 8

// Sidelobes that are this factor under the design level leave the search for gain room to start.
const design_margin = 1.01

// A search ends within this share of the best peak or gain, which is under 0.005 dB. With a
// hundredth of it, rounding stalls the search when a grating lobe's peak is almost in view.
const tolerance = 5e-4

// A step aims for this share of the present gap, or for more if the last step was cut short.
const gap_reduction = 0.3

// A step goes at most this share of the way to the nearest constraint.
const step_caution = 0.8

// Added to the Newton system's diagonal, relative to its size, so that rounding leaves it definite.
const diagonal_load = 1e-13

// A search that needs more steps than this has stalled. In trials of up to 1,024 elements, none
// needed 100.
pub const max_steps = 1000

// The variables of the problem and of its dual, or a change to them. Each element has an amplitude,
// and a price for keeping that positive. Each grid point has a field, and a price that bounds the
// magnitude of the force with which it pushes that field back.
type Variables {
  amplitudes: List<F64>,
  field: Phasors,
  element_prices: List<F64>,
  point_prices: List<F64>,
  forces: Phasors,
}

type Objective = lowest_sidelobes | most_gain

// `ratio` is the beam's peak over the highest sidelobe that's good enough. `imbalance` is the
// share of the dual equations' first residual that's left. `last_share` is how much of its last
// step both the problem and its dual could take.
type Search {
  objective: Objective,
  elements: Size,
  live: [Size],
  grid: Grid,
  ratio: F64,
  at: Variables,
  imbalance: F64 = 1.0,
  last_share: F64 = 1.0,
}

// There's a positive amplitude for each of the live elements, at no particular scale. If the search
// has stalled, they're usable but may not be the best.
pub data Taper { amplitudes: List<F64>, has_stalled: Bool }

fn field_of(grid: Grid, elements: Size, live: [Size], amplitudes: [F64]) -> Phasors {
  var weights = List.filled(elements, 0.0)
  for i, element in live { weights[element] = amplitudes[i] }
  grid.field(weights)
}

// Starts from a uniform taper. Its sum is a half, so its field is inside the circle everywhere.
fn Search.new(elements: Size, live: [Size], take grid: Grid, ratio: F64) -> Search {
  amplitudes = List.filled(live.size, 0.5 / F64(live.size))
  price = ratio / F64(grid.size())
  at = Variables {
    field: field_of(grid, elements, live, amplitudes),
    element_prices: amplitudes.map(amplitude => price / amplitude),
    amplitudes,
    point_prices: List.filled(grid.size(), price),
    forces: Phasors.zeros(grid.size()),
  }

  Search { objective: :lowest_sidelobes, elements, live, grid, ratio, at }
}

// Starts from this search's taper, whose sidelobes have to be lower than `ratio` asks. With no
// forces, and each element's price a fixed amount over its amplitude, the dual equations hold.
fn Search.for_gain(take self, ratio: F64) -> Search {
  scale = ratio / @beam_peak()
  amplitudes = @at.amplitudes.map(amplitude => scale * amplitude)
  mean = ratio / F64(@live.size)
  at = Variables {
    field: field_of(@grid, @elements, @live, amplitudes),
    element_prices: amplitudes.map(amplitude => amplitude + mean),
    amplitudes,
    point_prices: List.filled(@grid.size(), 2.0 * mean * mean),
    forces: Phasors.zeros(@grid.size()),
  }

  Search { ..self, objective: :most_gain, ratio, at, imbalance: 0.0, last_share: 1.0 }
}

fn Search.beam_peak(self) -> F64 { math.sum(@at.amplitudes) }

fn Search.reaches(self, ratio: F64) -> Bool {
  @beam_peak() >= ratio * @at.field.peak_power().sqrt()
}

// Once the dual equations hold, no taper beats the present one by more than this.
fn Search.duality_gap(self) -> F64 {
  math.dot(@at.amplitudes, @at.element_prices)
    + math.sum(@at.point_prices)
    - math.dot(@at.field.real, @at.forces.real)
    - math.dot(@at.field.imaginary, @at.forces.imaginary)
}

// How much the dual equations' residual may add to the duality gap. At the start, it's one more
// than an element's price for each unit of amplitude.
fn Search.hidden_gap(self) -> F64 {
  first_residual = 1.0 + 2.0 * F64(@live.size) * @ratio / F64(@grid.size())
  @imbalance * first_residual * @beam_peak()
}

// The gap that the next step aims for at each constraint. A search that closes the gap faster than
// the residual is pinned against its constraints far from the best taper, and can only creep. So
// the residual counts too, with room for the peak to double.
fn Search.target(self) -> F64 {
  share = max(gap_reduction, 1.0 - @last_share)
  share * (@duality_gap() + 2.0 * @hidden_gap()) / F64(@grid.size() + @live.size)
}

fn Search.has_converged(self) -> Bool {
  match @objective {
    :lowest_sidelobes =>
      @reaches(@ratio) or (@imbalance <= 1e-8 and @duality_gap() <= tolerance * @beam_peak())
    :most_gain => @duality_gap() <= tolerance * math.dot(@at.amplitudes, @at.amplitudes)
  }
}

// The amplitudes' Newton step toward a gap of `target` for each constraint. Returns none if
// rounding has made the system singular.
fn Search.amplitude_step(self, target: F64) -> List<F64>? {
  // The sidelobes' share of the system at elements (m, n) is one term that depends on m - n and
  // another that depends on m + n, so three sets of moments give it and its right side.
  var for_right_side = Phasors.zeros(0)
  var for_difference = Phasors.zeros(0)
  var for_sum = Phasors.zeros(0)
  for point, price in @at.point_prices {
    (x, y) = @at.field.parts(point)
    (u, v) = @at.forces.parts(point)
    slack = 1.0 - @at.field.power(point)
    for_right_side.push(target * x / slack, -target * y / slack)
    for_difference.push(price / slack, 0.0)
    for_sum.push((x * u - y * v) / slack, -(x * v + y * u) / slack)
  }

  resistance = @grid.moments(for_right_side, @elements)
  by_difference = @grid.moments(for_difference, @elements)
  by_sum = @grid.moments(for_sum, 2 * @elements - 1)

  curvature = if @objective is :most_gain { 1.0 } else { 0.0 }
  system = try cholesky.factor(@live.size, (i, j) => {
    coupling = by_difference[@live[i] - @live[j]] + by_sum[@live[i] + @live[j]]
    if i != j { return coupling }
    coupling
      + @at.element_prices[i] / @at.amplitudes[i]
      + diagonal_load * by_difference[0]
      + curvature
  })

  var step = system.solve(List.filled_by(@live.size, i => {
    slope = if @objective is :most_gain { -@at.amplitudes[i] } else { 1.0 }
    slope + target / @at.amplitudes[i] - resistance[@live[i]]
  }))

  if @objective is :most_gain {
    // An equal push on every element holds the sum.
    pushed = system.solve(List.filled(@live.size, 1.0))
    add_share(edit step, pushed, -math.sum(step) / math.sum(pushed))
  }

  step
}

// The whole Newton step, since the other variables' changes follow from the amplitudes'.
fn Search.newton_step(self) -> Variables? {
  target = @target()
  amplitudes = try @amplitude_step(target)
  field = field_of(@grid, @elements, @live, amplitudes)
  element_prices = List.filled_by(@live.size, i => {
    (target - @at.element_prices[i] * amplitudes[i]) / @at.amplitudes[i] - @at.element_prices[i]
  })

  var point_prices = List<F64>(), forces = Phasors.zeros(0)
  for point, price in @at.point_prices {
    (x, y) = @at.field.parts(point)
    (u, v) = @at.forces.parts(point)
    (dx, dy) = field.parts(point)
    slack = 1.0 - @at.field.power(point)
    gap = price - x * u - y * v
    along_field = x * dx + y * dy
    push = target + u * dx + v * dy
    point_prices.push((push + price * along_field) / slack - price)
    forces.push(
      (push * x + gap * dx + along_field * u) / slack - u,
      (push * y + gap * dy + along_field * v) / slack - v,
    )
  }

  Variables { amplitudes, field, element_prices, point_prices, forces }
}

// The largest multiple of `changes` that leaves none of `values` negative.
fn room_above_zero(values: [F64], changes: [F64]) -> F64 {
  var room = F64.infinity()
  for i, change in changes {
    if change < 0.0 { room = min(room, -values[i] / change) }
  }

  room
}

// The largest multiple of `changes` that leaves each of `values` inside its circle. `circle` gives
// a point's radius and the change to it.
fn room_in_circles(values: Phasors, changes: Phasors, circle: fn(Size) -> (F64, F64)) -> F64 {
  var room = F64.infinity()
  for point in 0..values.size() {
    (x, y) = values.parts(point)
    (dx, dy) = changes.parts(point)
    (radius, growth) = circle(point)

    // This finds the first positive root of a t^2 + 2 b t + c, where c is positive.
    a = growth * growth - changes.power(point)
    b = radius * growth - x * dx - y * dy
    c = radius * radius - values.power(point)
    divisor = max(b * b - a * c, 0.0).sqrt() - b
    if divisor > 0.0 { room = min(room, c / divisor) }
  }

  room
}

fn add_share(edit values: [F64], changes: [F64], share: F64) {
  for i, change in changes { values[i] += share * change }
}

// Takes as much of the step as the constraints allow, separately for the problem and its dual. In a
// search for gain they move together, since its dual equations have the amplitudes in them.
fn Search.advance(edit self, step: Variables) {
  primal_room = min(
    room_above_zero(@at.amplitudes, step.amplitudes),
    room_in_circles(@at.field, step.field, _ => (1.0, 0.0)),
  )
  dual_room = min(
    room_above_zero(@at.element_prices, step.element_prices),
    room_in_circles(@at.forces, step.forces, i => (@at.point_prices[i], step.point_prices[i])),
  )
  @last_share = min(step_caution * min(primal_room, dual_room), 1.0)
  (primal_share, dual_share) = match @objective {
    :lowest_sidelobes => (min(step_caution * primal_room, 1.0), min(step_caution * dual_room, 1.0))
    :most_gain => (@last_share, @last_share)
  }

  add_share(edit @at.amplitudes, step.amplitudes, primal_share)
  add_share(edit @at.field.real, step.field.real, primal_share)
  add_share(edit @at.field.imaginary, step.field.imaginary, primal_share)
  add_share(edit @at.element_prices, step.element_prices, dual_share)
  add_share(edit @at.point_prices, step.point_prices, dual_share)
  add_share(edit @at.forces.real, step.forces.real, dual_share)
  add_share(edit @at.forces.imaginary, step.forces.imaginary, dual_share)
  @imbalance *= 1.0 - dual_share
}

fn Search.finish(take self, steps: Size) -> Search {
  var search = self
  for _ in 0..steps {
    if search.has_converged() { break }
    step = search.newton_step() else break
    search.advance(step)
  }

  search
}

fn Search.nearly_reaches(self, ratio: F64) -> Bool { @reaches(ratio / (1.0 + tolerance)) }

// Goes on from a search that nearly reaches `ratio`. Giving up a little more of the level leaves
// room inside the constraints.
fn Search.with_most_gain(take self, ratio: F64, steps: Size) -> Search {
  @for_gain(ratio / (1.0 + 2.0 * tolerance)).finish(steps)
}

// Returns the last search that's needed, once it has ended.
fn finished_search(antenna: Antenna, offsets: Offsets, live: [Size], steps: Size) -> Search {
  ratio = antenna.design_ratio()
  grid = Grid.new(offsets, antenna.elements, design_density)
  search = Search.new(antenna.elements, live, grid, design_margin * ratio)

  // With every sidelobe in view, only Dolph-Chebyshev's taper reaches the design level.
  if offsets.high == math.pi { return search.finish(steps) }

  // The search starts from equal weights, and no taper has more gain than those.
  if search.reaches(ratio) { return Search { ..search, ratio } }

  lowest = search.finish(steps)
  if lowest.nearly_reaches(ratio) { lowest.with_most_gain(ratio, steps) } else { lowest }
}

// `view` is the offsets to suppress. If there aren't any, the amplitudes are equal.
pub fn solve(antenna: Antenna, view: Offsets, live: [Size], steps: Size = max_steps) -> Taper {
  require live.size > 0, live.is_sorted()

  if view.is_empty() {
    return Taper { amplitudes: List.filled(live.size, 1.0), has_stalled: false }
  }

  search = finished_search(antenna, view, live, steps)
  Taper { amplitudes: search.at.amplitudes, has_stalled: not search.has_converged() }
}

// A search aims this many dB under a limit. That covers what the grid and the tolerance may add,
// which is 0.051 dB, and then measuring the peak and rounding it.
const limit_margin_db = 0.06

// Ends with a taper that nearly reaches `ratio`, if there is one.
fn probe(elements: Size, view: Offsets, live: [Size], ratio: F64, steps: Size) -> Search {
  grid = Grid.new(view, elements, design_density)
  Search.new(elements, live, grid, design_margin * ratio).finish(steps)
}

// `found` is the position of a view, and the amplitudes for it. If a search has stalled, a better
// taper may have been missed.
pub data Choice { found: (Size, List<F64>)?, has_stalled: Bool }

// Finds the first view that a taper can hold under the limit, and the one with the most gain there.
// Each view has to be inside the one before it, so that they can be searched by halves.
pub fn first_under_limit(
  elements: Size,
  views: [Offsets],
  live: [Size],
  limit_db: F64,
  steps: Size,
) -> Choice {
  require live.size > 0, live.is_sorted()

  ratio = ratio_at(limit_db - limit_margin_db)
  var low = 0, high = views.size, reached: Search? = none, has_stalled = false
  while low < high {
    middle = (low + high) / 2
    search = probe(elements, views[middle], live, ratio, steps)
    if not search.has_converged() { has_stalled = true }
    if search.nearly_reaches(ratio) {
      high = middle
      reached = search
    } else {
      low = middle + 1
    }
  }

  start = reached else return Choice { found: none, has_stalled }

  // No taper has more gain than equal weights, which are where a new search starts.
  equal = Search.new(elements, live, start.grid, ratio)
  best = if equal.reaches(ratio) { equal } else { start.with_most_gain(ratio, steps) }
  Choice { found: (high, best.at.amplitudes), has_stalled: has_stalled or not best.has_converged() }
}
