// The part of a beam that depends only on what's in view, and not on which way the beam points.
// Its weights are the solver's, before they're fitted to any range.
import math
import ./antenna { Antenna, Offsets }
import ./pattern
import ./scaling
import ./taper { Taper }

// The most gain that a taper gives up to lower the edge of a grating lobe, in dB.
const max_gain_loss = 1.0

// Peaks that are within this many dB of each other are a tie, which leaves the taper as it is.
const min_improvement = 0.01

// A lower peak reads as this many dB. Near a null, rounding swamps the field, or leaves none at
// all.
const lowest_peak_db = -120.0

// `excluded` is the elements that it was solved without: the failed ones, and any that a later try
// left out as too weak. `view` is the offsets outside the main lobe. The peak is none just if
// that's empty and the pattern has no dip before it. `has_stalled` means that its taper may not be
// the best.
pub type Weighting {
  pub readonly antenna: Antenna,
  pub readonly view: Offsets,
  pub readonly excluded: Frozen<Set<Int>>,
  pub readonly weights: Frozen<List<F64>>,
  pub readonly peak_sidelobe_db: F64?,
  pub readonly half_power_offset: F64?,
  pub readonly has_stalled: Bool,
}
  claim @weights.size == @antenna.elements

  // Every excluded element has a weight of exactly zero.
  claim every element in 0..@weights.size {
    if @excluded.has(element) { @weights[element] == 0.0 }
  }

  // The squares of the weights add up to one.
  claim (scaling.sum_of_squares(@weights) - 1.0).abs() <= 1e-9

  // The prediction is for these weights and this view.
  claim identical(@peak_sidelobe_db, peak_sidelobe_db(@weights, @view))
  claim identical(@half_power_offset, pattern.half_power_offset(@weights))

// What counts toward a peak: all that's in view outside the main lobe, or beyond a dip inside it.
fn counted_offsets(weights: [F64], view: Offsets) -> Offsets? {
  if pattern.first_rise(weights, view.low) is some(low) { return Offsets { ..view, low } }
  if view.is_empty() { none } else { view }
}

pub fn peak_sidelobe_db(weights: [F64], view: Offsets) -> F64? {
  claim if result is some(peak) { not (peak < -120.0) }

  max(pattern.peak_level_db(weights, try counted_offsets(weights, view)), lowest_peak_db)
}

// Views with the same key get the same taper. All of the empty ones get equal weights.
pub fn problem_key(view: Offsets) -> (u64, u64)? {
  if view.is_empty() { none } else { view.bits() }
}

pub fn Weighting.is_solved_for(self, view: Offsets) -> Bool {
  claim result == (identical(@view, view) or (@view.is_empty() and view.is_empty()))

  problem_key(@view) == problem_key(view)
}

fn live_elements(antenna: Antenna, excluded: Set<Int>) -> List<Size> {
  var live = List<Size>()
  for element in 0..antenna.elements {
    invariant every index in live { not excluded.has(index) }

    if not excluded.has(element) { live.push(element) }
  }

  live
}

fn from_taper(
  antenna: Antenna,
  view: Offsets,
  excluded: Set<Int>,
  live: [Size],
  solved: Taper,
) -> Weighting {
  proved require every element in live { not excluded.has(element) }

  var amplitudes = List.filled(antenna.elements, 0.0)
  for i, element in live { amplitudes[element] = solved.amplitudes[i] }

  weights = Frozen.of(scaling.to_unit_power(amplitudes))
  Weighting {
    antenna,
    view,
    excluded: Frozen.of(excluded),
    peak_sidelobe_db: peak_sidelobe_db(weights, view),
    half_power_offset: pattern.half_power_offset(weights),
    has_stalled: solved.has_stalled,
    weights,
  }
}

// Solves the taper that's best for all of these offsets.
pub fn solve(antenna: Antenna, view: Offsets, excluded: Set<Int>, steps: Size) -> Weighting {
  claim identical(result.antenna, antenna) and identical(result.view, view)
  claim identical(result.excluded, excluded)

  // The taper is solved once, for this array and view, and with just the live elements.
  claim if succeeds { taper.solve.calls.size == 1 }
  claim before taper.solve(solved_antenna, solved_view, elements) {
    identical(solved_antenna, antenna)
      and identical(solved_view, view)
      and every element in 0..antenna.elements {
        elements.has(element) == not excluded.has(element)
      }
  }

  claim if succeeds {
    last taper.solve returned found and result.has_stalled == found.has_stalled
  }

  live = live_elements(antenna, excluded)
  from_taper(antenna, view, excluded, live, taper.solve(antenna, view, live, steps))
}

// `found` is the position of a view, and the weighting for it.
pub data Choice { found: (Size, Weighting)?, has_stalled: Bool }

// Finds the first of these views, each inside the last, that can be held under the limit.
pub fn first_under_limit(
  antenna: Antenna,
  views: [Offsets],
  excluded: Set<Int>,
  limit_db: F64,
  steps: Size,
) -> Choice {
  claim if result.found is some((position, found)) {
    position < views.size
      and identical(found.antenna, antenna)
      and identical(found.excluded, excluded)
  }

  // The search is for these views and this limit, and with just the live elements.
  claim before taper.first_under_limit(count, searched, used, level, _) {
    count == antenna.elements
      and identical(searched, views)
      and identical(level, limit_db)
      and every element in 0..antenna.elements { used.has(element) == not excluded.has(element) }
  }

  claim if succeeds {
    last taper.first_under_limit returned choice and result.has_stalled == choice.has_stalled
  }

  live = live_elements(antenna, excluded)
  taper.Choice { found, has_stalled } =
    taper.first_under_limit(antenna.elements, views, live, limit_db, steps)
  (position, amplitudes) = found else return Choice { found: none, has_stalled }
  made = from_taper(antenna, views[position], excluded, live, Taper { amplitudes, has_stalled })
  Choice { found: (position, made), has_stalled }
}

// The same weights, with the prediction for another view.
pub fn Weighting.seen_in(self, view: Offsets) -> Weighting {
  claim identical(result.antenna, @antenna) and identical(result.excluded, @excluded)
  claim identical(result.view, view) and identical(result.weights, @weights)
  claim result.has_stalled == @has_stalled

  if @view.bits() == view.bits() { return self }
  Weighting { ..self, view, peak_sidelobe_db: peak_sidelobe_db(@weights, view) }
}

// For weights whose squares add up to one.
pub fn gain_db(weights: [F64]) -> F64 {
  10.0 * (math.sum(weights).powi(2) / F64(weights.size)).log10()
}

// Only what's outside the main lobe is compared, and not what's beyond a dip inside it.
fn Weighting.gives_way_to(self, other: Weighting, view: Offsets) -> Bool {
  claim if result {
    pattern.peak_level_db(other.weights, view) < pattern.peak_level_db(@weights, view)
  }

  gain_db(@weights) - gain_db(other.weights) <= max_gain_loss
    and pattern.peak_level_db(other.weights, view)
      < pattern.peak_level_db(@weights, view) - min_improvement
}

// Takes a weighting for the ordinary sidelobes to a view that has some of a grating lobe too.
pub fn Weighting.with_grating_lobe(self, view: Offsets, steps: Size) -> Weighting {
  claim identical(result.antenna, @antenna) and identical(result.view, view)
  claim identical(result.excluded, @excluded)

  // The choice rests on both searches, so a stall in either is passed on.
  claim if succeeds {
    result.has_stalled == (@has_stalled or any solve returned found { found.has_stalled })
  }

  // Giving way never raises the level outside the main lobe, and never costs over 1 dB of gain.
  claim identical(result.weights, @weights)
    or pattern.peak_level_db(result.weights, view) < pattern.peak_level_db(@weights, view)
  claim identical(result.weights, @weights) or gain_db(@weights) - gain_db(result.weights) <= 1.0

  // No taper can lower the grating lobe's peak.
  if view.low == 0.0 { return @seen_in(view) }

  lowered = solve(@antenna, view, @excluded, steps)
  has_stalled = @has_stalled or lowered.has_stalled
  Weighting { ..if @gives_way_to(lowered, view) { lowered } else { @seen_in(view) }, has_stalled }
}

// A plain beam can start from a weighting for its whole view, or for its ordinary sidelobes.
pub fn Weighting.leads_to(self, view: Offsets) -> Bool {
  @is_solved_for(view) or @is_solved_for(@antenna.sidelobes_in(view))
}

// A plain beam's weighting. `made` is those that were worked out for it, which others can share.
pub data Plain { weighting: Frozen<Weighting>, made: List<Frozen<Weighting>> }

// Solves for the ordinary sidelobes, and then weighs any grating lobe that's in view. `shared`
// saves the work that it took, and doesn't change the weights.
pub fn solve_plain(
  antenna: Antenna,
  view: Offsets,
  excluded: Set<Int>,
  steps: Size,
  shared: Frozen<Weighting>? = none,
) -> Plain {
  proved require if shared is some(given) {
    given.antenna == antenna and given.excluded == excluded and given.leads_to(view)
  }

  claim result.weighting.antenna == antenna and result.weighting.excluded == excluded
  claim identical(result.weighting.view, view)
  claim every one in result.made { one.antenna == antenna and one.excluded == excluded }

  spec sidelobes = antenna.sidelobes_in(view)

  // A plain taper is only solved for this array, these elements, and the view or its sidelobes.
  claim before solve(solved_antenna, solved_view, solved_excluded, _) {
    solved_antenna == antenna
      and solved_excluded == excluded
      and (identical(solved_view, sidelobes) or identical(solved_view, view))
  }

  // A grating lobe's edge is weighed against the taper that ignores it, and against no other.
  claim before Weighting.with_grating_lobe(plain, _, _) { plain.is_solved_for(sidelobes) }

  // It takes at most one solve for the ordinary sidelobes and one for a grating lobe's edge, and
  // repeats none that's shared.
  claim taper.solve.calls.size <= match shared {
    some(given) => if given.is_solved_for(view) { 0 } else { 1 }
    none => if problem_key(sidelobes) == problem_key(view) { 1 } else { 2 }
  }

  // A stall in either is passed on.
  claim if succeeds {
    result.weighting.has_stalled
      == ((shared is some(given) and given.has_stalled)
        or any solve returned found { found.has_stalled })
  }

  start = shared else Frozen.of(solve(antenna, antenna.sidelobes_in(view), excluded, steps))
  made: List<Frozen<Weighting>> = if shared is none { [start] } else { [] }

  // Empty views share their weights, but each ends at its own horizon and may have its own dip.
  if start.is_solved_for(view) {
    return Plain { weighting: Frozen.of(start.seen_in(view)), made }
  }

  weighting = Frozen.of(start.with_grating_lobe(view, steps))
  Plain { weighting, made: made + [weighting] }
}
