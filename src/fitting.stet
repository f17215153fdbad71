// Weights that are ready to serve. They have a type of their own so that no search can start from
// them, and so that no beam can be made from weights that haven't been fitted to the range.
import ./antenna { Antenna, Offsets }
import ./attenuator
import ./pattern
import ./scaling
import ./weighting { Weighting }

// The fields mean what a `Weighting`'s do. The large ones are frozen, so that it can share them.
pub type Fitted {
  pub readonly antenna: Antenna,
  pub readonly view: Offsets,
  pub readonly excluded: Frozen<Set<Int>>,
  pub readonly weights: Frozen<List<F64>>,
  pub readonly peak_sidelobe_db: F64?,
  pub readonly half_power_offset: F64?,
  pub readonly has_stalled: Bool,
}
  claim @weights.size == @antenna.elements

  // Every excluded element has a weight of exactly zero.
  claim every element in 0..@weights.size {
    if @excluded.has(element) { @weights[element] == 0.0 }
  }

  // The squares of the weights add up to one.
  claim (scaling.sum_of_squares(@weights) - 1.0).abs() <= 1e-9

  // Each weight is exactly zero, or within the attenuators' range of the largest.
  claim attenuator.can_set(@weights, @antenna.range_db)

  // The prediction is for these weights and this view.
  claim identical(@peak_sidelobe_db, weighting.peak_sidelobe_db(@weights, @view))
  claim identical(@half_power_offset, pattern.half_power_offset(@weights))

// Returns none if there's no range, or no weight is too weak for it.
pub fn changed_weights(solved: Weighting) -> List<F64>? {
  attenuator.fit(solved.weights, try solved.antenna.range_db)
}

pub fn Fitted.new(solved: Weighting) -> Fitted {
  claim identical(result.antenna, solved.antenna) and identical(result.view, solved.view)
  claim identical(result.excluded, solved.excluded) and result.has_stalled == solved.has_stalled

  // The weights only change if there's a range, and one of them is too weak for it.
  claim if solved.antenna.range_db is none { identical(result.weights, solved.weights) }
  claim if changed_weights(solved) returns changed {
    identical(result.weights, changed else solved.weights)
  }

  (weights, peak_sidelobe_db, half_power_offset) = match changed_weights(solved) {
    some(changed) => (
      Frozen.of(changed),
      weighting.peak_sidelobe_db(changed, solved.view),
      pattern.half_power_offset(changed),
    )
    none => (solved.weights, solved.peak_sidelobe_db, solved.half_power_offset)
  }

  Fitted {
    antenna: solved.antenna,
    view: solved.view,
    excluded: solved.excluded,
    weights,
    peak_sidelobe_db,
    half_power_offset,
    has_stalled: solved.has_stalled,
  }
}
