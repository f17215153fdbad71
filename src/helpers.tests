import math
import ./antenna { Aim, Antenna, Direction, ElementCount, SidelobeLevel }
import ./beam { Beam }
import ./taper

// What the tests of small arrays draw.
pub type Count = Int where 2 <= it <= 24
pub type Hundredths = Int where 1 <= it <= 70
pub type Decibels = Int where -80 <= it <= -1
pub type Degrees = Int where -90 <= it <= 90

pub fn half_wave(elements: ElementCount, sidelobe_db: SidelobeLevel = -30.0) -> Antenna {
  Antenna { elements, spacing: 0.5, sidelobe_db }
}

// A beam with no limit, solved as if nothing had been asked before it.
pub fn plain_beam(
  array: Antenna,
  direction: Direction,
  failed: Set<Int>,
  steps: Size = taper.max_steps,
) -> Frozen<Beam> {
  beam.solve(array, Aim { direction }, failed, steps: steps).beam
    else panic("only a limit can be unmet")
}

pub fn live_elements(array: Antenna, dead: [Int]) -> List<Size> {
  var live = List<Size>()
  for element in 0..array.elements {
    if not dead.has(element) { live.push(element) }
  }

  live
}

// In dB, for weights at any scale.
pub fn gain(weights: [F64]) -> F64 {
  10.0 * (math.sum(weights).powi(2) / math.dot(weights, weights) / F64(weights.size)).log10()
}

// The offsets of the main lobe's edge and the farther horizon, worked out without the code that
// they check. The main lobe ends where the Chebyshev polynomial's argument has fallen to 1.
pub fn edge_and_horizon(array: Antenna, direction: Direction) -> (F64, F64) {
  ratio = F64(10).pow(-array.sidelobe_db / 20.0)
  root = (ratio + (ratio * ratio - 1.0).sqrt()).pow(1.0 / F64(array.elements - 1))
  edge = 2.0 * (2.0 / (root + 1.0 / root)).acos()
  sine = (direction * math.pi / 180.0).sin()
  (edge, math.tau * array.spacing * max(1.0 - sine, 1.0 + sine))
}
