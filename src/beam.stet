// A solved beam. Only `solve` can make one, and nothing can change it afterward.
import ./antenna { Antenna, Direction }
import ./scaling
import ./taper
import ./weighting

// `failed` is the set of failures that it was solved against. `peak_sidelobe_db` is none if the
// main lobe fills the view. `has_stalled` means that its taper may not be the best.
pub type Beam {
  pub readonly antenna: Antenna,
  pub readonly direction: Direction,
  pub readonly failed: Set<Int>,
  pub readonly weights: List<F64>,
  pub readonly phases: List<F64>,
  pub readonly peak_sidelobe_db: F64?,
  pub readonly has_stalled: Bool,
}
  // Every element has a weight and a phase.
  claim @weights.size == @antenna.elements and @phases.size == @antenna.elements

  // There's no beam without a live element.
  claim has_live_element(@antenna, @failed)

  // Every failed element has a weight of exactly zero.
  claim every element in 0..@weights.size {
    if @failed.has(element) { @weights[element] == 0.0 }
  }

  // The squares of the weights add up to one.
  claim (scaling.sum_of_squares(@weights) - 1.0).abs() <= 1e-9

pub fn has_live_element(antenna: Antenna, failed: Set<Int>) -> Bool {
  claim result == any element in 0..antenna.elements { not failed.has(element) }

  for element in 0..antenna.elements {
    if not failed.has(element) { return true }
  }

  false
}

// `steps` is how long a search may go on before it counts as stalled.
pub fn solve(
  antenna: Antenna,
  direction: Direction,
  failed: Set<Int>,
  steps: Size = taper.max_steps,
) -> Beam {
  require has_live_element(antenna, failed)

  claim identical(result.antenna, antenna) and identical(result.direction, direction)
  claim result.failed == failed

  // The taper is solved for this direction's ordinary sidelobes, and a stall is passed on.
  claim before weighting.solve(_, view, _, _) {
    identical(view, antenna.sidelobe_offsets(direction))
  }

  claim if succeeds {
    last weighting.solve returned found and result.has_stalled == found.has_stalled
  }

  // The prediction and the phases are those of the beam that's returned.
  claim identical(result.phases, antenna.steering_phases(direction))
  claim identical(
    result.peak_sidelobe_db,
    weighting.peak_sidelobe_db(result.weights, antenna.offsets_outside_main_lobe(direction)),
  )

  plain = weighting.solve(antenna, antenna.sidelobe_offsets(direction), failed, steps)
  solved = match antenna.offsets_outside_main_lobe(direction) {
    some(view) if view != plain.view => plain.with_grating_lobe(view, steps)
    else => plain
  }

  Beam {
    antenna,
    direction,
    failed,
    weights: solved.weights,
    phases: antenna.steering_phases(direction),
    peak_sidelobe_db: solved.peak_sidelobe_db,
    has_stalled: solved.has_stalled,
  }
}
