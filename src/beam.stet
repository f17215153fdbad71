// A solved beam. Only `solve` can make one, and nothing can change it afterward.
import ./antenna { Antenna, Direction }
import ./pattern
import ./scaling
import ./taper
import ./weighting { Weighting }

// `failed` is the set of failures that it was solved against. `peak_sidelobe_db` is none if the
// main lobe fills the view, and `beamwidth_deg` unless both half-power points are in it.
// `has_stalled` means that its taper may not be the best.
pub type Beam {
  pub readonly antenna: Antenna,
  pub readonly direction: Direction,
  pub readonly failed: Set<Int>,
  pub readonly weights: List<F64>,
  pub readonly phases: List<F64>,
  pub readonly peak_sidelobe_db: F64?,
  pub readonly gain_db: F64,
  pub readonly beamwidth_deg: F64?,
  pub readonly main_lobe_deg: (F64, F64),
  pub readonly has_stalled: Bool,
}
  // Every element has a weight and a phase.
  claim @weights.size == @antenna.elements and @phases.size == @antenna.elements

  // There's no beam without a live element.
  claim has_live_element(@antenna, @failed)

  // Every failed element has a weight of exactly zero.
  claim every element in 0..@weights.size {
    if @failed.has(element) { @weights[element] == 0.0 }
  }

  // The squares of the weights add up to one.
  claim (scaling.sum_of_squares(@weights) - 1.0).abs() <= 1e-9

  // Its gain and its beamwidth are those of its own weights.
  claim identical(@gain_db, weighting.gain_db(@weights))
  claim identical(
    @beamwidth_deg,
    beamwidth_deg(@antenna, @direction, pattern.half_power_offset(@weights)),
  )

fn beamwidth_deg(antenna: Antenna, direction: Direction, half_power_offset: F64?) -> F64? {
  antenna.angle_across(try half_power_offset, direction)
}

pub fn has_live_element(antenna: Antenna, failed: Set<Int>) -> Bool {
  claim result == any element in 0..antenna.elements { not failed.has(element) }

  for element in 0..antenna.elements {
    if not failed.has(element) { return true }
  }

  false
}

// A beam, and the weightings that had to be worked out for it, which other directions can share.
pub type Solution {
  pub readonly beam: Frozen<Beam>,
  pub readonly weightings: List<Frozen<Weighting>>,
}
  claim every made in @weightings {
    made.antenna == @beam.antenna and made.failed == @beam.failed
  }

// A beam can start from a weighting for its whole view, or from one for its ordinary sidelobes.
pub fn can_start_from(
  known: Weighting,
  antenna: Antenna,
  direction: Direction,
  failed: Set<Int>,
) -> Bool {
  known.antenna == antenna
    and known.failed == failed
    and (known.is_for(antenna.offsets_outside_main_lobe(direction))
      or known.is_for(antenna.sidelobe_offsets(direction)))
}

// `known` saves the work that it took, and doesn't change the beam. `steps` is how long a search
// may go on before it counts as stalled.
pub fn solve(
  antenna: Antenna,
  direction: Direction,
  failed: Set<Int>,
  known: Frozen<Weighting>? = none,
  steps: Size = taper.max_steps,
) -> Solution {
  require has_live_element(antenna, failed)
  require if known is some(start) { can_start_from(start, antenna, direction, failed) }

  claim identical(result.beam.antenna, antenna) and identical(result.beam.direction, direction)
  claim result.beam.failed == failed

  spec sidelobes = antenna.sidelobe_offsets(direction)
  spec whole_view = antenna.offsets_outside_main_lobe(direction)

  // A taper is only solved for this array, these failures and one of this direction's two views.
  claim before weighting.solve(solved_antenna, view, solved_failed, _) {
    solved_antenna == antenna
      and solved_failed == failed
      and (identical(view, sidelobes) or identical(view, whole_view))
  }

  // A grating lobe's edge is weighed against the taper that ignores it, and against no other.
  claim before Weighting.with_grating_lobe(plain, _, _) { identical(plain.view, sidelobes) }

  // It takes at most one solve for the ordinary sidelobes and one for a grating lobe's edge, and
  // repeats none that's known.
  claim taper.solve.calls.size <= match known {
    some(start) => if start.is_for(whole_view) { 0 } else { 1 }
    none => if identical(sidelobes, whole_view) { 1 } else { 2 }
  }

  // A beam has stalled just if one of its searches has, even one that was for another direction.
  claim if succeeds {
    result.beam.has_stalled
      == ((known is some(start) and start.has_stalled)
        or any weighting.solve returned found { found.has_stalled })
  }

  // The prediction and the phases are those of the beam that's returned.
  claim identical(result.beam.phases, antenna.steering_phases(direction))
  claim identical(
    result.beam.peak_sidelobe_db,
    weighting.peak_sidelobe_db(result.beam.weights, antenna.offsets_outside_main_lobe(direction)),
  )

  var weightings = List<Frozen<Weighting>>()
  start = known
    else Frozen.of(weighting.solve(antenna, antenna.sidelobe_offsets(direction), failed, steps))
  if known is none { weightings.push(start) }

  own = match antenna.offsets_outside_main_lobe(direction) {
    some(view) if not start.is_for(view) => {
      made = Frozen.of(start.with_grating_lobe(view, steps))
      weightings.push(made)
      made
    }
    else => start
  }

  beam = Beam {
    antenna,
    direction,
    failed,
    weights: own.weights,
    phases: antenna.steering_phases(direction),
    peak_sidelobe_db: own.peak_sidelobe_db,
    gain_db: weighting.gain_db(own.weights),
    beamwidth_deg: beamwidth_deg(antenna, direction, own.half_power_offset),
    main_lobe_deg: antenna.main_lobe_ends(antenna.main_lobe_edge(), direction),
    has_stalled: own.has_stalled,
  }

  Solution { beam: Frozen.of(beam), weightings }
}
