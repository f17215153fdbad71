// Evaluates the far-field pattern of a taper at many offsets at once.
import math
import ./antenna { Offsets }

// A complex number for each point of a grid. The parts are kept apart so that loops vectorize.
pub data Phasors { real: List<F64>, imaginary: List<F64> }

pub fn Phasors.zeros(size: Size) -> Phasors {
  Phasors { real: List.filled(size, 0.0), imaginary: List.filled(size, 0.0) }
}

pub fn Phasors.push(edit self, real: F64, imaginary: F64) {
  @real.push(real)
  @imaginary.push(imaginary)
}

pub fn Phasors.size(self) -> Size { @real.size }

pub fn Phasors.parts(self, point: Size) -> (F64, F64) { (@real[point], @imaginary[point]) }

// The squared magnitude at one point.
pub fn Phasors.power(self, point: Size) -> F64 {
  @real[point] * @real[point] + @imaginary[point] * @imaginary[point]
}

pub fn Phasors.peak_power(self) -> F64 {
  var peak = 0.0
  for point in 0..@size() { peak = max(peak, @power(point)) }
  peak
}

// A set of offsets, each held as the unit phasor at that angle.
pub type Grid { turns: Phasors }

// An array's power is a polynomial of degree `elements - 1` in the offset's cosine, so the points
// are that interval's Chebyshev nodes. Between them, the power can then exceed its highest sample
// by only a factor of (1 + 1 / cos(pi / (2 * density))) / 2 (Ehlich and Zeller, 1964).
pub fn Grid.new(offsets: Offsets, elements: Size, density: Size) -> Grid {
  require elements >= 2, density >= 2

  intervals = density * (elements - 1)
  (first, last) = (offsets.low.cos(), offsets.high.cos())
  real = List.filled_by(intervals + 1, point => {
    share = (1.0 - (math.pi * F64(point) / F64(intervals)).cos()) / 2.0
    first + share * (last - first)
  })

  // Rounding can take a cosine just past 1 or -1.
  imaginary = real.map(cosine => max((1.0 - cosine) * (1.0 + cosine), 0.0).sqrt())
  Grid { turns: Phasors { real, imaginary } }
}

pub fn Grid.size(self) -> Size { @turns.size() }

// Turns each value by its point's offset, and then adds a real number to it.
fn Grid.turn_and_add(self, edit values: Phasors, addend: F64) {
  size = @size()
  (cosines, sines) = (@turns.real[..size], @turns.imaginary[..size])
  edit real = values.real[..size]
  edit imaginary = values.imaginary[..size]
  for point in 0..size {
    (x, y) = (real[point], imaginary[point])
    real[point] = x * cosines[point] - y * sines[point] + addend
    imaginary[point] = x * sines[point] + y * cosines[point]
  }
}

// At each point, the sum over the elements n of weights[n] * exp(i * n * offset).
pub fn Grid.field(self, weights: [F64]) -> Phasors {
  var field = Phasors.zeros(@size())
  for weight in reverse weights { @turn_and_add(edit field, weight) }
  field
}

// For each n below `count`, sums the real part of value * exp(i * n * offset) over the points.
pub fn Grid.moments(self, take values: Phasors, count: Size) -> List<F64> {
  var turned = values, moments = List<F64>()
  for _ in 0..count {
    moments.push(math.sum(turned.real))
    @turn_and_add(edit turned, 0.0)
  }

  moments
}

// At this density, a peak between two points is under 0.001 dB above them.
const measuring_density = 64

// The highest level within the offsets, in dB relative to the beam's peak. No weight is negative,
// so that peak is their sum.
pub fn peak_level_db(weights: [F64], offsets: Offsets) -> F64 {
  peak_power = Grid.new(offsets, weights.size, measuring_density).field(weights).peak_power()
  20.0 * (peak_power.sqrt() / math.sum(weights)).log10()
}
