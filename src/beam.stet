// A solved beam. Only `solve` can make one, and nothing can change it afterward.
import ./antenna { Aim, Antenna, Direction, Limit, Percent, widened }
import ./attenuator
import ./fitting { Fitted }
import ./pattern
import ./scaling
import ./taper
import ./weighting { Weighting }
import ./widening { Goal, Widening }

// `failed` is the set of failures that it was solved against. `peak_sidelobe_db` is none if the
// main lobe fills the view with no dip, and `beamwidth_deg` unless both half-power points are in
// it. `has_stalled` means that its taper may not be the best.
pub type Beam {
  pub readonly antenna: Antenna,
  pub readonly direction: Direction,
  pub readonly limit: Limit?,
  pub readonly widened_pct: Percent,
  pub readonly failed: Set<Int>,
  pub readonly weights: List<F64>,
  pub readonly phases: List<F64>,
  pub readonly peak_sidelobe_db: F64?,
  pub readonly gain_db: F64,
  pub readonly beamwidth_deg: F64?,
  pub readonly main_lobe_deg: (F64, F64),
  pub readonly has_stalled: Bool,
}
  // Every element has a weight and a phase.
  claim @weights.size == @antenna.elements and @phases.size == @antenna.elements

  // There's no beam without a live element.
  claim has_live_element(@antenna, @failed)

  // Every failed element has a weight of exactly zero.
  claim every element in 0..@weights.size {
    if @failed.has(element) { @weights[element] == 0.0 }
  }

  // The squares of the weights add up to one.
  claim (scaling.sum_of_squares(@weights) - 1.0).abs() <= 1e-9

  // Each weight is exactly zero, or within the attenuators' range of the largest.
  claim attenuator.can_set(@weights, @antenna.range_db)

  // Its gain and its beamwidth are those of its own weights.
  claim identical(@gain_db, weighting.gain_db(@weights))
  claim identical(
    @beamwidth_deg,
    beamwidth_deg(@antenna, @direction, pattern.half_power_offset(@weights)),
  )

  // No peak is lower than can be measured.
  claim if @peak_sidelobe_db is some(peak) { not (peak < -120.0) }

  claim keeps_to(@limit, @widened_pct, @peak_sidelobe_db)

// A beam is never over its limit, even once its peak is rounded, or wider than was allowed. A plain
// beam never widens.
spec fn keeps_to(limit: Limit?, widened_pct: Int, peak_sidelobe_db: F64?) -> Bool {
  asked = limit else return widened_pct == 0
  widened_pct <= asked.widest
    and if peak_sidelobe_db is some(peak) {
      peak + 0.001 <= asked.level_db and peak.round_to(2) <= asked.level_db
    }
}

fn beamwidth_deg(antenna: Antenna, direction: Direction, half_power_offset: F64?) -> F64? {
  antenna.angle_across(try half_power_offset, direction)
}

pub fn has_live_element(antenna: Antenna, failed: Set<Int>) -> Bool {
  claim result == any element in 0..antenna.elements { not failed.has(element) }

  for element in 0..antenna.elements {
    if not failed.has(element) { return true }
  }

  false
}

pub fn Beam.aim(self) -> Aim { Aim { direction: @direction, limit: @limit } }

fn Beam.new(
  antenna: Antenna,
  aim: Aim,
  failed: Set<Int>,
  widened_pct: Percent,
  own: Fitted,
  has_stalled: Bool,
) -> Beam {
  proved require has_live_element(antenna, failed),
    own.antenna == antenna,
    own.excluded.has_all(failed)
  proved require keeps_to(aim.limit, widened_pct, own.peak_sidelobe_db)
  proved require attenuator.can_set(own.weights, antenna.range_db)

  claim identical(result.antenna, antenna) and identical(result.aim(), aim)
  claim identical(result.failed, failed) and result.widened_pct == widened_pct
  claim identical(result.weights, own.weights)
  claim identical(result.peak_sidelobe_db, own.peak_sidelobe_db)
  claim identical(result.phases, antenna.steering_phases(aim.direction))
  claim result.has_stalled == has_stalled

  direction = aim.direction
  Beam {
    antenna,
    direction,
    limit: aim.limit,
    widened_pct,
    failed,
    weights: own.weights,
    phases: antenna.steering_phases(direction),
    peak_sidelobe_db: own.peak_sidelobe_db,
    gain_db: weighting.gain_db(own.weights),
    beamwidth_deg: beamwidth_deg(antenna, direction, own.half_power_offset),
    main_lobe_deg: antenna.main_lobe_ends(
      widened(antenna.main_lobe_edge(), widened_pct),
      direction,
    ),
    has_stalled,
  }
}

// Work that was done for one request, and that others can share.
pub type Work = weighting(Frozen<Weighting>) | fitted(Frozen<Fitted>) | widening(Frozen<Widening>)

pub fn Work.is_for(self, antenna: Antenna, failed: Set<Int>) -> Bool {
  match self {
    :weighting(done) => done.antenna == antenna and done.excluded.value == failed
    :fitted(done) => done.antenna == antenna and done.excluded.value == failed
    :widening(done) => done.antenna == antenna and done.failed == failed
  }
}

spec fn has_shared_stall(shared: Work?) -> Bool {
  match shared {
    some(:weighting(done)) => done.has_stalled
    some(:fitted(done)) => done.has_stalled
    some(:widening(done)) => done.has_stalled
    none => false
  }
}

// Any beam can start from a weighting. A plain one can also take the fitted weights for its view,
// and a limited one the end of a search for the same goal.
pub fn can_start_from(shared: Work?, antenna: Antenna, aim: Aim, failed: Set<Int>) -> Bool {
  work = shared else return true
  work.is_for(antenna, failed) and match work {
    :weighting(start) => start.leads_to(antenna.view(aim.direction))
    :fitted(ready) => aim.limit is none and ready.view.bits() == antenna.view(aim.direction).bits()
    :widening(ended) => aim.limit is some(limit)
      and ended.goal.bits() == Goal.new(antenna, aim.direction, limit).bits()
  }
}

// `beam` is none if the limit can't be met. `made` is the new work that it took.
pub type Solution {
  pub readonly antenna: Antenna,
  pub readonly aim: Aim,
  pub readonly failed: Set<Int>,
  pub readonly beam: Frozen<Beam>?,
  pub readonly has_stalled: Bool,
  pub readonly made: List<Work>,
}
  claim has_live_element(@antenna, @failed)
  claim match @beam {
    some(beam) => beam.antenna == @antenna
      and identical(beam.aim(), @aim)
      and beam.failed == @failed
      and beam.has_stalled == @has_stalled
    none => @aim.limit is not none
  }

  claim every work in @made { work.is_for(@antenna, @failed) }

// The weighting that this direction has with no limit and no range, which both kinds of beam start
// from.
fn first_weighting(
  antenna: Antenna,
  aim: Aim,
  failed: Set<Int>,
  shared: Work?,
  steps: Size,
) -> (Frozen<Weighting>, List<Work>) {
  proved require can_start_from(shared, antenna, aim, failed)

  claim result.0.antenna == antenna and result.0.excluded == failed
  claim identical(result.0.view, antenna.view(aim.direction))
  claim every work in result.1 { work.is_for(antenna, failed) }

  // It's solved once, for this request, and from any weighting that's shared.
  claim never uses taper.solve except [weighting.solve_plain]
  claim weighting.solve_plain.calls.size <= 1
  claim before weighting.solve_plain(array, view, dead, _, given) {
    identical(array, antenna)
      and identical(view, antenna.view(aim.direction))
      and identical(dead, failed)
      and if shared is some(:weighting(found)) { identical(given, some(found)) }
  }

  claim if succeeds {
    result.0.has_stalled
      == ((shared is some(:weighting(given)) and given.has_stalled)
        or any weighting.solve returned found { found.has_stalled })
  }

  start = if shared is some(:weighting(found)) { some(found) } else { none }
  plain = weighting.solve_plain(antenna, antenna.view(aim.direction), failed, steps, start)
  (plain.weighting, plain.made.map(one => Work.weighting(one)))
}

fn plain_solution(
  antenna: Antenna,
  aim: Aim,
  failed: Set<Int>,
  shared: Work?,
  steps: Size,
) -> Solution {
  proved require has_live_element(antenna, failed), can_start_from(shared, antenna, aim, failed)
  proved require aim.limit is none

  claim identical(result.antenna, antenna) and identical(result.aim, aim)
  claim identical(result.failed, failed)

  // The prediction and the phases are those of the beam that's returned.
  claim if result.beam is some(beam) {
    identical(beam.phases, antenna.steering_phases(aim.direction))
      and identical(
        beam.peak_sidelobe_db,
        weighting.peak_sidelobe_db(beam.weights, antenna.view(aim.direction)),
      )
  }

  // It only solves a first weighting, for this request, and not if the fitted weights are shared.
  claim never uses taper.solve except [first_weighting]
  claim never uses widening.solve
  claim first_weighting.calls.size <= if shared is some(:fitted(_)) { 0 } else { 1 }
  claim before first_weighting(array, asked, dead, given, _) {
    identical((array, asked, dead, given), (antenna, aim, failed, shared))
  }

  // It has stalled just if one of its searches has, even one that was for another direction.
  claim if succeeds {
    result.has_stalled
      == (has_shared_stall(shared) or any weighting.solve returned found { found.has_stalled })
  }

  (fitted, made) = if shared is some(:fitted(ready)) {
    (ready, List<Work>())
  } else {
    (plain, weightings) = first_weighting(antenna, aim, failed, shared, steps)
    own = Frozen.of(Fitted.new(plain))

    // Weights that the range left alone would take room in the cache, and save no work.
    (own, if own.weights == plain.weights { weightings } else { weightings + [Work.fitted(own)] })
  }

  has_stalled = fitted.has_stalled
  beam = Frozen.of(Beam.new(antenna, aim, failed, 0, fitted, has_stalled))
  Solution { antenna, aim, failed, beam, has_stalled, made }
}

fn limited_solution(
  antenna: Antenna,
  aim: Aim,
  failed: Set<Int>,
  shared: Work?,
  steps: Size,
) -> Solution {
  proved require has_live_element(antenna, failed), can_start_from(shared, antenna, aim, failed)
  proved require aim.limit is not none

  claim identical(result.antenna, antenna) and identical(result.aim, aim)
  claim identical(result.failed, failed)

  // The prediction and the phases are those of the beam that's returned.
  claim if result.beam is some(beam) and aim.limit is some(limit) {
    identical(beam.phases, antenna.steering_phases(aim.direction))
      and identical(
        beam.peak_sidelobe_db,
        weighting.peak_sidelobe_db(
          beam.weights,
          Goal.new(antenna, aim.direction, limit).view(antenna, beam.widened_pct),
        ),
      )
  }

  // It takes at most one first weighting and one search, and neither if the search's end is shared.
  // Only a search's later tries solve any other weighting.
  spec most_calls = if shared is some(:widening(_)) { 0 } else { 1 }
  claim never uses taper.solve except [first_weighting, widening.solve]
  claim first_weighting.calls.size <= most_calls and widening.solve.calls.size <= most_calls
  claim before first_weighting(array, asked, dead, given, _) {
    identical((array, asked, dead, given), (antenna, aim, failed, shared))
  }

  // The search is for this request, and starts from its plain beam.
  claim before widening.solve(plain, goal, _) {
    plain.antenna == antenna
      and plain.excluded == failed
      and identical(plain.view, antenna.view(aim.direction))
      and aim.limit is some(limit)
      and identical(goal, Goal.new(antenna, aim.direction, limit))
  }

  // It has stalled just if one of its searches has, even one that was for another direction.
  claim if succeeds {
    result.has_stalled
      == (has_shared_stall(shared)
        or any weighting.solve returned found { found.has_stalled }
        or any widening.solve returned found { found.has_stalled })
  }

  limit = aim.limit else panic("it has a limit")
  (searched, made) = if shared is some(:widening(ended)) {
    (ended, List<Work>())
  } else {
    (plain, weightings) = first_weighting(antenna, aim, failed, shared, steps)
    own = Frozen.of(widening.solve(plain, Goal.new(antenna, aim.direction, limit), steps))
    (own, weightings + [Work.widening(own)])
  }

  has_stalled = searched.has_stalled
  beam = match searched.held {
    some(held) =>
      some(Frozen.of(Beam.new(antenna, aim, failed, held.percent, held.fitted, has_stalled)))
    none => none
  }

  Solution { antenna, aim, failed, beam, has_stalled, made }
}

// `shared` saves the work that it took, and doesn't change the beam. `steps` is how long a search
// may go on before it counts as stalled.
pub fn solve(
  antenna: Antenna,
  aim: Aim,
  failed: Set<Int>,
  shared: Work? = none,
  steps: Size = taper.max_steps,
) -> Solution {
  require has_live_element(antenna, failed)
  require can_start_from(shared, antenna, aim, failed)

  claim identical(result.antenna, antenna) and identical(result.aim, aim)
  claim result.failed == failed

  // All of the work is in one call for this kind of beam, which is given what's shared.
  claim never uses taper.solve except [plain_solution, limited_solution]
  claim never uses widening.solve except [limited_solution]
  claim plain_solution.calls.size + limited_solution.calls.size <= 1
  claim if succeeds {
    (last plain_solution(antenna, aim, failed, shared, steps) returned plain
        and identical(result, plain))
      or (last limited_solution(antenna, aim, failed, shared, steps) returned limited
        and identical(result, limited))
  }

  if aim.limit is none {
    plain_solution(antenna, aim, failed, shared, steps)
  } else {
    limited_solution(antenna, aim, failed, shared, steps)
  }
}
