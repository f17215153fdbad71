// Scales a taper so that the squares of its weights add up to one.

// The sum in floating point, with its rounding, from the first value to the last.
pub spec fn sum_of_squares(values: [F64]) -> F64 {
  last = values.last() else return 0.0
  sum_of_squares(values[..values.size - 1]) + last * last
}

fn power(values: [F64]) -> F64 {
  claim identical(result, sum_of_squares(values))

  var total = 0.0
  for value in values { total += value * value }

  total
}

// The solver's amplitudes are far inside these ranges, which rule out overflow and underflow.
pub fn to_unit_power(amplitudes: [F64]) -> List<F64> {
  require amplitudes.size <= 65_535, every amplitude in amplitudes { 0.0 <= amplitude <= 1e10 }
  require 1e-20 <= power(amplitudes) <= 1e20

  claim result.size == amplitudes.size
  claim every i in 0..result.size {
    if amplitudes[i] == 0.0 { result[i] == 0.0 }
  }

  claim (sum_of_squares(result) - 1.0).abs() <= 1e-9

  // The weights keep their proportions.
  claim every i in 0..result.size {
    result[i] == amplitudes[i] / sum_of_squares(amplitudes).sqrt()
  }

  total = power(amplitudes)
  norm = total.sqrt()
  var weights = List<F64>()
  for at, amplitude in amplitudes {
    invariant weights.size == at
    invariant every i in 0..at {
      if amplitudes[i] == 0.0 { weights[i] == 0.0 }
    }

    invariant every i in 0..at { weights[i] == amplitudes[i] / norm }
    invariant (sum_of_squares(weights) - sum_of_squares(amplitudes[..at]) / total).abs()
      <= F64(at) * 1e-14

    spec done = sum_of_squares(amplitudes[..at])
    proof partial_sum_is_bounded(amplitudes, at)
    proof partial_sum_is_bounded(amplitudes, at + 1)
    prove identical(sum_of_squares(amplitudes[..at + 1]), done + amplitude * amplitude)
    proof error_grows_slowly(sum_of_squares(weights), done, amplitude, total, at)
    weights.push(amplitude / norm)
  }

  weights
}

proof fn sum_is_not_negative(values: [F64]) {
  require every value in values { 0.0 <= value <= 1e10 }
  claim sum_of_squares(values) >= 0.0

  if values.size > 0 { sum_is_not_negative(values[..values.size - 1]) }
}

proof fn partial_sum_is_bounded(values: [F64], count: Int) {
  require 0 <= count <= values.size, every value in values { 0.0 <= value <= 1e10 }
  claim 0.0 <= sum_of_squares(values[..count]) <= sum_of_squares(values)
  decreases values.size - count

  sum_is_not_negative(values[..count])
  if count < values.size { partial_sum_is_bounded(values, count + 1) }
}

proof fn square_is_close(value: F64, total: F64) {
  require 0.0 <= value <= 1e10, 1e-20 <= total <= 1e20, value * value <= total
  claim ((value / total.sqrt()) * (value / total.sqrt()) - value * value / total).abs() <= 2e-15
}

proof fn share_is_close(done: F64, square: F64, total: F64) {
  require 1e-20 <= total <= 1e20,
    0.0 <= done <= total,
    0.0 <= square <= total,
    done + square <= total
  claim ((done + square) / total - (done / total + square / total)).abs() <= 2e-15
  claim 0.0 <= done / total <= 1.001 and 0.0 <= square / total <= 1.001
}

// One more weight adds only a little rounding to the difference between the two running sums.
proof fn error_grows_slowly(scaled: F64, done: F64, value: F64, total: F64, count: Int) {
  require 0 <= count < 65_535, 0.0 <= value <= 1e10, 1e-20 <= total <= 1e20
  require 0.0 <= done <= total, done + value * value <= total
  require (scaled - done / total).abs() <= F64(count) * 1e-14
  claim (
    (scaled + (value / total.sqrt()) * (value / total.sqrt())) - (done + value * value) / total
  ).abs() <= F64(count + 1) * 1e-14

  square_is_close(value, total)
  share_is_close(done, value * value, total)
}

expect to_unit_power([3.0, 0.0, 4.0]) == [0.6, 0.0, 0.8]
