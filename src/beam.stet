// A solved beam. Only `solve` can make one, and nothing can change it afterward.
import ./antenna { Aim, Antenna, Direction, Limit, Percent, widened }
import ./attenuator
import ./fitting { Fitted }
import ./pattern
import ./scaling
import ./taper
import ./weighting { Weighting }
import ./widening { Goal, Widening }

// `failed` is the set of failures that it was solved against. `peak_sidelobe_db` is none if the
// main lobe fills the view with no dip, and `beamwidth_deg` unless both half-power points are in
// it. `has_stalled` means that its taper may not be the best.
pub type Beam {
  pub readonly antenna: Antenna,
  pub readonly direction: Direction,
  pub readonly limit: Limit?,
  pub readonly widened_pct: Percent,
  pub readonly failed: Set<Int>,
  pub readonly weights: List<F64>,
  pub readonly phases: List<F64>,
  pub readonly peak_sidelobe_db: F64?,
  pub readonly gain_db: F64,
  pub readonly beamwidth_deg: F64?,
  pub readonly main_lobe_deg: (F64, F64),
  pub readonly has_stalled: Bool,
}
  // Every element has a weight and a phase.
  claim @weights.size == @antenna.elements and @phases.size == @antenna.elements

  // There's no beam without a live element.
  claim has_live_element(@antenna, @failed)

  // Every failed element has a weight of exactly zero.
  claim every element in 0..@weights.size {
    if @failed.has(element) { @weights[element] == 0.0 }
  }

  // The squares of the weights add up to one.
  claim (scaling.sum_of_squares(@weights) - 1.0).abs() <= 1e-9

  // Each weight is exactly zero, or within the attenuators' range of the largest.
  claim attenuator.can_set(@weights, @antenna.range_db)

  // Its gain and its beamwidth are those of its own weights.
  claim identical(@gain_db, weighting.gain_db(@weights))
  claim identical(
    @beamwidth_deg,
    beamwidth_deg(@antenna, @direction, pattern.half_power_offset(@weights)),
  )

  // No peak is lower than can be measured.
  claim if @peak_sidelobe_db is some(peak) { not (peak < -120.0) }

  claim keeps_to(@limit, @widened_pct, @peak_sidelobe_db)

// A beam is never over its limit, even once its peak is rounded, or wider than was allowed. A plain
// beam never widens.
spec fn keeps_to(limit: Limit?, widened_pct: Int, peak_sidelobe_db: F64?) -> Bool {
  asked = limit else return widened_pct == 0
  widened_pct <= asked.widest
    and if peak_sidelobe_db is some(peak) {
      peak + 0.001 <= asked.level_db and peak.round_to(2) <= asked.level_db
    }
}

fn beamwidth_deg(antenna: Antenna, direction: Direction, half_power_offset: F64?) -> F64? {
  antenna.angle_across(try half_power_offset, direction)
}

pub fn has_live_element(antenna: Antenna, failed: Set<Int>) -> Bool {
  claim result == any element in 0..antenna.elements { not failed.has(element) }

  for element in 0..antenna.elements {
    if not failed.has(element) { return true }
  }

  false
}

pub fn Beam.aim(self) -> Aim { Aim { direction: @direction, limit: @limit } }

fn Beam.new(
  antenna: Antenna,
  aim: Aim,
  failed: Set<Int>,
  widened_pct: Percent,
  own: Fitted,
  has_stalled: Bool,
) -> Beam {
  proved require has_live_element(antenna, failed),
    own.antenna == antenna,
    own.failed.has_all(failed)
  proved require keeps_to(aim.limit, widened_pct, own.peak_sidelobe_db)
  proved require attenuator.can_set(own.weights, antenna.range_db)

  claim identical(result.antenna, antenna) and identical(result.aim(), aim)
  claim identical(result.failed, failed) and result.widened_pct == widened_pct
  claim identical(result.weights, own.weights)
  claim identical(result.peak_sidelobe_db, own.peak_sidelobe_db)
  claim identical(result.phases, antenna.steering_phases(aim.direction))
  claim result.has_stalled == has_stalled

  direction = aim.direction
  Beam {
    antenna,
    direction,
    limit: aim.limit,
    widened_pct,
    failed,
    weights: own.weights,
    phases: antenna.steering_phases(direction),
    peak_sidelobe_db: own.peak_sidelobe_db,
    gain_db: weighting.gain_db(own.weights),
    beamwidth_deg: beamwidth_deg(antenna, direction, own.half_power_offset),
    main_lobe_deg: antenna.main_lobe_ends(
      widened(antenna.main_lobe_edge(), widened_pct),
      direction,
    ),
    has_stalled,
  }
}

// `beam` is none if the limit can't be met. `weightings`, `fitted` and `widening` are what had to
// be worked out, which other requests can share.
pub type Solution {
  pub readonly antenna: Antenna,
  pub readonly aim: Aim,
  pub readonly failed: Set<Int>,
  pub readonly beam: Frozen<Beam>?,
  pub readonly has_stalled: Bool,
  pub readonly weightings: List<Frozen<Weighting>>,
  pub readonly fitted: Frozen<Fitted>? = none,
  pub readonly widening: Frozen<Widening>? = none,
}
  claim has_live_element(@antenna, @failed)
  claim match @beam {
    some(beam) => beam.antenna == @antenna
      and identical(beam.aim(), @aim)
      and beam.failed == @failed
      and beam.has_stalled == @has_stalled
    none => @aim.limit is not none
  }

  claim every made in @weightings { made.antenna == @antenna and made.failed == @failed }
  claim if @fitted is some(made) { made.antenna == @antenna and made.failed == @failed }
  claim if @widening is some(made) { made.antenna == @antenna and made.failed == @failed }

// Work that was done for another request.
pub type Known =
  | nothing
  | weighting(Frozen<Weighting>)
  | fitted(Frozen<Fitted>)
  | widening(Frozen<Widening>)

// A beam can start from a weighting for its whole view, or from one for its ordinary sidelobes. A
// plain one can also take the fitted weights for its whole view, and a limited one the end of a
// search for the same goal.
pub fn can_start_from(known: Known, antenna: Antenna, aim: Aim, failed: Set<Int>) -> Bool {
  match known {
    :nothing => true
    :weighting(start) => start.can_start(antenna, antenna.view(aim.direction), failed)
    :fitted(found) => found.antenna == antenna
      and found.failed == failed
      and aim.limit is none
      and found.view.bits() == antenna.view(aim.direction).bits()
    :widening(found) => found.antenna == antenna
      and found.failed == failed
      and aim.limit is some(limit)
      and found.goal.bits() == Goal.new(antenna, aim.direction, limit).bits()
  }
}

// Returns the weighting of a beam with no limit, and adds those that it works out to `made`.
fn plain_weighting(
  antenna: Antenna,
  direction: Direction,
  failed: Set<Int>,
  known: Known,
  steps: Size,
  edit made: List<Frozen<Weighting>>,
) -> Frozen<Weighting> {
  proved require made.is_empty()
  proved require if known is :weighting(start) {
    start.can_start(antenna, antenna.view(direction), failed)
  }

  claim result.antenna == antenna and result.failed == failed
  claim every one in made { one.antenna == antenna and one.failed == failed }

  claim identical(result.view, antenna.view(direction))

  shared = if known is :weighting(found) { some(found) } else { none }
  plain = weighting.solve_plain(antenna, antenna.view(direction), failed, steps, shared)
  made.extend(plain.made)
  plain.weighting
}

// `known` saves the work that it took, and doesn't change the beam. `steps` is how long a search
// may go on before it counts as stalled.
pub fn solve(
  antenna: Antenna,
  aim: Aim,
  failed: Set<Int>,
  known: Known = :nothing,
  steps: Size = taper.max_steps,
) -> Solution {
  require has_live_element(antenna, failed)
  require can_start_from(known, antenna, aim, failed)

  claim identical(result.antenna, antenna) and identical(result.aim, aim)
  claim result.failed == failed

  // A plain beam is worked out at most once for this request, and not if its search is known. Only
  // a search's later tries solve any other.
  claim never uses taper.solve except [plain_weighting, widening.solve]
  claim plain_weighting.calls.size <= if known is :widening(_) { 0 } else { 1 }
  claim before plain_weighting(array, direction, dead, given, _, _) {
    identical(array, antenna)
      and identical(direction, aim.direction)
      and identical(dead, failed)
      and identical(given, known)
  }

  // Only a limit takes a search for a width, and only if its end isn't known. The search is for
  // this request, and starts from its plain beam.
  claim widening.solve.calls.size <= if aim.limit is none or known is :widening(_) { 0 } else { 1 }
  claim before widening.solve(plain, goal, _) {
    plain.antenna == antenna
      and plain.failed == failed
      and identical(plain.view, antenna.view(aim.direction))
      and aim.limit is some(limit)
      and identical(goal, Goal.new(antenna, aim.direction, limit))
  }

  // A beam has stalled just if one of its searches has, even one that was for another direction.
  claim if succeeds {
    result.has_stalled
      == ((known is :weighting(start) and start.has_stalled)
        or (known is :fitted(ready) and ready.has_stalled)
        or (known is :widening(shared_end) and shared_end.has_stalled)
        or any weighting.solve returned found { found.has_stalled }
        or any widening.solve returned found { found.has_stalled })
  }

  // The prediction and the phases are those of the beam that's returned.
  claim if result.beam is some(beam) {
    identical(beam.phases, antenna.steering_phases(aim.direction))
  }

  claim if result.beam is some(beam) {
    identical(beam.peak_sidelobe_db, weighting.peak_sidelobe_db(beam.weights, match aim.limit {
      some(limit) => Goal.new(antenna, aim.direction, limit).view(antenna, beam.widened_pct)
      none => antenna.view(aim.direction)
    }))
  }

  var weightings = List<Frozen<Weighting>>()
  limit = aim.limit else {
    if known is :fitted(ready) {
      beam = Frozen.of(Beam.new(antenna, aim, failed, 0, ready, ready.has_stalled))
      return Solution { antenna, aim, failed, beam, has_stalled: ready.has_stalled, weightings }
    }

    plain = plain_weighting(antenna, aim.direction, failed, known, steps, edit weightings)
    own = Frozen.of(Fitted.new(plain))
    fitted = if own.weights == plain.weights { none } else { some(own) }
    beam = Frozen.of(Beam.new(antenna, aim, failed, 0, own, own.has_stalled))
    return Solution { antenna, aim, failed, beam, has_stalled: own.has_stalled, weightings, fitted }
  }

  searched = if known is :widening(found) {
    found
  } else {
    plain = plain_weighting(antenna, aim.direction, failed, known, steps, edit weightings)
    Frozen.of(widening.solve(plain, Goal.new(antenna, aim.direction, limit), steps))
  }

  has_stalled = searched.has_stalled
  made = if known is :widening(_) { none } else { some(searched) }
  unmet = Solution { antenna, aim, failed, beam: none, has_stalled, weightings, widening: made }
  held = searched.held else return unmet
  prove searched.failed == failed and held.fitted.failed.has_all(searched.failed)
  beam = Frozen.of(Beam.new(antenna, aim, failed, held.percent, held.fitted, has_stalled))
  Solution { ..unmet, beam }
}
