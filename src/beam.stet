// A solved beam. Only `solve` can make one, and nothing can change it afterward.
import ./antenna { Antenna, Direction }
import ./pattern
import ./scaling
import ./taper

// `failed` is the set of failures that it was solved against. `peak_sidelobe_db` is none if the
// main lobe fills the view. `has_stalled` means that its taper may not be the best.
pub type Beam {
  pub readonly antenna: Antenna,
  pub readonly direction: Direction,
  pub readonly failed: Set<Int>,
  pub readonly weights: List<F64>,
  pub readonly phases: List<F64>,
  pub readonly peak_sidelobe_db: F64?,
  pub readonly has_stalled: Bool,
}
  // Every element has a weight and a phase.
  claim @weights.size == @antenna.elements and @phases.size == @antenna.elements

  // There's no beam without a live element.
  claim has_live_element(@antenna, @failed)

  // Every failed element has a weight of exactly zero.
  claim every element in 0..@weights.size {
    if @failed.has(element) { @weights[element] == 0.0 }
  }

  // The squares of the weights add up to one.
  claim (scaling.sum_of_squares(@weights) - 1.0).abs() <= 1e-9

pub fn has_live_element(antenna: Antenna, failed: Set<Int>) -> Bool {
  claim result == any element in 0..antenna.elements { not failed.has(element) }

  for element in 0..antenna.elements {
    if not failed.has(element) { return true }
  }

  false
}

fn peak_sidelobe_db(antenna: Antenna, direction: Direction, weights: [F64]) -> F64? {
  pattern.peak_level_db(weights, try antenna.offsets_outside_main_lobe(direction))
}

// `steps` is how long a search may go on before it counts as stalled.
pub fn solve(
  antenna: Antenna,
  direction: Direction,
  failed: Set<Int>,
  steps: Size = taper.max_steps,
) -> Beam {
  require has_live_element(antenna, failed)

  claim identical(result.antenna, antenna) and identical(result.direction, direction)
  claim result.failed == failed

  // The taper is solved once, for this array and direction, and with just the live elements.
  claim if succeeds { taper.solve.calls.size == 1 }
  claim before taper.solve(solved_antenna, solved_direction, elements) {
    identical(solved_antenna, antenna)
      and identical(solved_direction, direction)
      and every element in 0..antenna.elements { elements.has(element) == not failed.has(element) }
  }

  claim if succeeds {
    last taper.solve returned found and result.has_stalled == found.has_stalled
  }

  // The prediction and the phases are those of the beam that's returned.
  claim identical(result.phases, antenna.steering_phases(direction))
  claim identical(result.peak_sidelobe_db, peak_sidelobe_db(antenna, direction, result.weights))

  var live = List<Size>()
  for element in 0..antenna.elements {
    invariant every index in live { not failed.has(index) }

    if not failed.has(element) { live.push(element) }
  }

  solved = taper.solve(antenna, direction, live, steps)
  var amplitudes = List.filled(antenna.elements, 0.0)
  for i, element in live { amplitudes[element] = solved.amplitudes[i] }

  weights = scaling.to_unit_power(amplitudes)
  Beam {
    antenna,
    direction,
    failed,
    phases: antenna.steering_phases(direction),
    peak_sidelobe_db: peak_sidelobe_db(antenna, direction, weights),
    has_stalled: solved.has_stalled,
    weights,
  }
}
