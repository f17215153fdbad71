// The geometry of a line of evenly spaced, isotropic elements.
//
// An *offset* is how far a direction is from the beam's, given as the phase difference in radians
// that it causes between neighboring elements. With real weights, the pattern's magnitude is even
// in the offset and repeats every full turn, so the offsets from 0 to pi describe all of it.
import math { pi, tau }

// One solve of the largest array would need over 16 GB, so this limit excludes nothing usable.
pub type ElementCount = Int where 2 <= it <= 65_535

// In wavelengths. The phases of a wider array than this would lose their precision.
pub type Spacing = F64 where 0.0 < it <= 1e6, "must be above 0 and at most 1000000"

// In dB relative to the beam's peak. Below this range, the solver runs out of precision.
pub type SidelobeLevel = F64 where -80.0 <= it < 0.0, "must be at least -80 and below 0"

// How far an attenuator reaches, in dB under the largest weight.
pub type Range = F64 where 0.0 < it <= 120.0, "must be above 0 and at most 120"

// In degrees from broadside, and positive toward the last element.
pub type Direction = F64 where -90.0 <= it <= 90.0

// `sidelobe_db` is the level that the healthy array is designed for. `range_db` is none if its
// attenuators can set any weight.
pub data Antenna {
  elements: ElementCount,
  spacing: Spacing,
  sidelobe_db: SidelobeLevel,
  range_db: Range? = none,
}

// How much a main lobe is widened, in sines.
pub type Percent = Int where 0 <= it <= 300

// A level that a beam's sidelobes mustn't pass, and the most that it may be widened for that.
pub data Limit { level_db: SidelobeLevel, widest: Percent }

// What a beam request asks for. A plain beam has no limit.
pub data Aim { direction: Direction, limit: Limit? = none }

pub data Offsets { low: F64, high: F64 }

pub fn Offsets.is_empty(self) -> Bool { not (@low < @high) }

pub fn Offsets.bits(self) -> (u64, u64) { (@low.bits(), @high.bits()) }

// The ratio of the beam's peak field to that of a sidelobe at this level.
pub fn ratio_at(level_db: F64) -> F64 { F64(10).pow(-level_db / 20.0) }

pub fn Antenna.design_ratio(self) -> F64 { ratio_at(@sidelobe_db) }

// The offset at which the healthy array's Dolph-Chebyshev main lobe falls to the design level. No
// taper reaches that level with a narrower one.
pub fn Antenna.main_lobe_edge(self) -> F64 {
  2.0 * (1.0 / (@design_ratio().acosh() / F64(@elements - 1)).cosh()).acos()
}

pub fn widened(edge: F64, percent: Int) -> F64 { edge * (1.0 + F64(percent) / 100.0) }

// The offset of the horizon that's farther from the beam.
fn Antenna.horizon(self, direction: Direction) -> F64 {
  tau * @spacing * (1.0 + direction.to_radians().sin().abs())
}

// The offset of the farther horizon, or of halfway to a grating lobe if that's nearer.
pub fn Antenna.last_offset(self, direction: Direction) -> F64 { min(@horizon(direction), pi) }

// How far the view ends from a grating lobe's peak, or zero if that's in view.
pub fn Antenna.gap_to_grating_lobe(self, direction: Direction) -> F64 {
  max(tau - @horizon(direction), 0.0)
}

// All that's visible outside a main lobe that's widened by this much, including any part of a
// grating lobe. If the main lobe fills the view, it's empty and at the farther horizon.
pub fn Antenna.view(self, direction: Direction, percent: Percent = 0) -> Offsets {
  (edge, high) = (widened(@main_lobe_edge(), percent), @last_offset(direction))
  Offsets { low: min(edge, min(@gap_to_grating_lobe(direction), high)), high }
}

// The ordinary sidelobes in a plain beam's view. They leave out grating lobes, which are copies of
// the main lobe that no taper can remove.
pub fn Antenna.sidelobes_in(self, view: Offsets) -> Offsets {
  Offsets { ..view, low: min(@main_lobe_edge(), view.high) }
}

// The sines of the two directions that are this offset from the beam's, lowest first. One that's
// past 1 or -1 is out of view.
fn Antenna.sines_at(self, offset: F64, direction: Direction) -> (F64, F64) {
  (center, half_width) = (direction.to_radians().sin(), offset / (tau * @spacing))
  (center - half_width, center + half_width)
}

// The directions in degrees at which a main lobe with this edge ends, cut off at the horizons.
pub fn Antenna.main_lobe_ends(self, edge: F64, direction: Direction) -> (F64, F64) {
  (low, high) = @sines_at(edge, direction)
  (max(low, -1.0).asin().to_degrees(), min(high, 1.0).asin().to_degrees())
}

// The angle in degrees between the two directions at this offset, if both are in view.
pub fn Antenna.angle_across(self, offset: F64, direction: Direction) -> F64? {
  (low, high) = @sines_at(offset, direction)
  if low < -1.0 or high > 1.0 { return none }
  (high.asin() - low.asin()).to_degrees()
}

// The phase of each element that steers the beam, in degrees from -180 to 180.
pub fn Antenna.steering_phases(self, direction: Direction) -> List<F64> {
  turns_per_element = @spacing * direction.to_radians().sin()
  List.filled_by(@elements, element => {
    turns = F64(element) * turns_per_element
    360.0 * (turns.round() - turns)
  })
}
