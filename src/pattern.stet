// Evaluates the far-field pattern of a taper at many offsets at once.
import math
import ./antenna { Offsets }

// A complex number for each point of a grid. The parts are kept apart so that loops vectorize.
pub data Phasors { real: List<F64>, imaginary: List<F64> }

pub fn Phasors.zeros(size: Size) -> Phasors {
  Phasors { real: List.filled(size, 0.0), imaginary: List.filled(size, 0.0) }
}

pub fn Phasors.push(edit self, real: F64, imaginary: F64) {
  @real.push(real)
  @imaginary.push(imaginary)
}

pub fn Phasors.size(self) -> Size { @real.size }

pub fn Phasors.parts(self, point: Size) -> (F64, F64) { (@real[point], @imaginary[point]) }

// The squared magnitude at one point.
pub fn Phasors.power(self, point: Size) -> F64 {
  @real[point] * @real[point] + @imaginary[point] * @imaginary[point]
}

pub fn Phasors.peak_power(self) -> F64 {
  var peak = 0.0
  for point in 0..@size() { peak = max(peak, @power(point)) }
  peak
}

// A set of offsets, each held as the unit phasor at that angle.
pub type Grid { turns: Phasors }

fn chebyshev_nodes(first: F64, last: F64, intervals: Int) -> List<F64> {
  List.filled_by(intervals + 1, point => {
    share = (1.0 - (math.pi * F64(point) / F64(intervals)).cos()) / 2.0
    first + share * (last - first)
  })
}

// An array's power is a polynomial of degree `elements - 1` in the offset's cosine, so the points
// are that interval's Chebyshev nodes. Between them, the power can then exceed its highest sample
// by only a factor of (1 + 1 / cos(pi / (2 * density))) / 2 (Ehlich and Zeller, 1964).
pub fn Grid.new(offsets: Offsets, elements: Size, density: Size) -> Grid {
  require elements >= 2, density >= 2

  real = chebyshev_nodes(offsets.low.cos(), offsets.high.cos(), density * (elements - 1))

  // Rounding can take a cosine just past 1 or -1.
  imaginary = real.map(cosine => max((1.0 - cosine) * (1.0 + cosine), 0.0).sqrt())
  Grid { turns: Phasors { real, imaginary } }
}

pub fn Grid.size(self) -> Size { @turns.size() }

// Turns each value by its point's offset, and then adds a real number to it.
fn Grid.turn_and_add(self, edit values: Phasors, addend: F64) {
  size = @size()
  (cosines, sines) = (@turns.real[..size], @turns.imaginary[..size])
  edit real = values.real[..size]
  edit imaginary = values.imaginary[..size]
  for point in 0..size {
    (x, y) = (real[point], imaginary[point])
    real[point] = x * cosines[point] - y * sines[point] + addend
    imaginary[point] = x * sines[point] + y * cosines[point]
  }
}

// At each point, the sum over the elements n of weights[n] * exp(i * n * offset).
pub fn Grid.field(self, weights: [F64]) -> Phasors {
  var field = Phasors.zeros(@size())
  for weight in reverse weights { @turn_and_add(edit field, weight) }
  field
}

// For each n below `count`, sums the real part of value * exp(i * n * offset) over the points.
pub fn Grid.moments(self, take values: Phasors, count: Size) -> List<F64> {
  var turned = values, moments = List<F64>()
  for _ in 0..count {
    moments.push(math.sum(turned.real))
    @turn_and_add(edit turned, 0.0)
  }

  moments
}

// At this density, a peak between two points is under 0.001 dB above them.
const measuring_density = 64

// Over a span of offsets up to `short_span / elements`, the power is a polynomial of this degree in
// the offset, to within rounding. So it takes no more points to measure on a larger array.
const short_span = 32.0
const short_span_degree = 64

fn Grid.to_measure(offsets: Offsets, elements: Size) -> Grid {
  if elements - 1 <= short_span_degree
      or (offsets.high - offsets.low) * F64(elements) > short_span {
    return Grid.new(offsets, elements, measuring_density)
  }

  nodes = chebyshev_nodes(offsets.low, offsets.high, measuring_density * short_span_degree)
  Grid { turns: Phasors { real: nodes.map(at => at.cos()), imaginary: nodes.map(at => at.sin()) } }
}

// The highest level within the offsets, in dB relative to the beam's peak. No weight is negative,
// so that peak is their sum.
pub fn peak_level_db(weights: [F64], offsets: Offsets) -> F64 {
  peak_power = Grid.to_measure(offsets, weights.size).field(weights).peak_power()
  20.0 * (peak_power.sqrt() / math.sum(weights)).log10()
}

// The variance of the elements' positions, each counted by its weight. As a share of the beam's
// peak, the power bends no faster than twice this.
fn position_variance(weights: [F64]) -> F64 {
  total = math.sum(weights)
  var center = 0.0, variance = 0.0
  for element, weight in weights { center += weight / total * F64(element) }
  for element, weight in weights { variance += weight / total * (F64(element) - center).powi(2) }
  variance
}

// Half of the power's slope at one offset.
fn half_slope(weights: [F64], offset: F64) -> F64 {
  (cosine, sine) = (offset.cos(), offset.sin())
  var x = 0.0, y = 0.0, u = 0.0, v = 0.0
  for element, weight in reverse weights {
    (x, y) = (x * cosine - y * sine + weight, x * sine + y * cosine)
    (u, v) = (u * cosine - v * sine + F64(element) * weight, u * sine + v * cosine)
  }

  y * u - x * v
}

// The widest main lobe spans about 13 of the pattern's lobes, however many elements there are.
const main_lobe_intervals = 4096

// The first offset up to `end` at which the pattern is rising, which is just past its first dip.
pub fn first_rise(weights: [F64], end: F64) -> F64? {
  // Each pair of elements adds a cosine to the power, and none of those has turned up yet.
  if end * F64(weights.size - 1) <= math.pi { return none }

  // A flat pattern or an exact null has a slope of rounding errors, which are smaller than this.
  peak_power = math.sum(weights).powi(2)
  least_slope = 1e-12 * F64(weights.size) * peak_power
  most_change = position_variance(weights) * peak_power * end / F64(main_lobe_intervals)
  var point = 0
  while point <= main_lobe_intervals {
    offset = end * (F64(point) / F64(main_lobe_intervals))
    slope = half_slope(weights, offset)
    if slope > least_slope { return offset }

    // This skips the points that a falling pattern can't have leveled off by.
    point += (-slope / most_change).to_int_clamped(1, main_lobe_intervals)
  }

  none
}

// The power at one offset, and its slope there. Each source is a position and a weight.
fn power_and_slope(sources: [(F64, F64)], offset: F64) -> (F64, F64) {
  var x = 0.0, y = 0.0, dx = 0.0, dy = 0.0
  for (position, weight) in sources {
    (real, imaginary) = (weight * (position * offset).cos(), weight * (position * offset).sin())
    x += real
    y += imaginary
    dx -= position * imaginary
    dy += position * real
  }

  (x * x + y * y, 2.0 * (x * dx + y * dy))
}

// This is a hair over a half, so that rounding can't hide a point that's exactly on the horizon.
const half_power = 0.5 + 1e-12

// The first offset at which the power falls to half of the beam's peak, or none if it never does.
//
// The power can only bend so fast. So it stays above a parabola, and a step to where that reaches a
// half can't pass the first point.
pub fn half_power_offset(weights: [F64]) -> F64? {
  total = math.sum(weights)
  var sources = List<(F64, F64)>()
  for element, weight in weights {
    if weight > 0.0 { sources.push((F64(element), weight / total)) }
  }

  variance = position_variance(weights)
  var offset = 0.0
  while offset <= math.pi {
    (power, slope) = power_and_slope(sources, offset)
    excess = power - half_power
    if excess <= 1e-13 { return offset }

    // A lone element's pattern is flat, which makes this step infinite.
    step = 2.0 * excess / ((slope * slope + 4.0 * variance * excess).sqrt() - slope)
    if offset + step == offset { return offset }
    offset += step
  }

  none
}
