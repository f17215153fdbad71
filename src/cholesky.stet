// Solves symmetric, positive definite systems of linear equations.
import math

// A matrix A, held as its lower triangular factor. Row i has i + 1 entries.
pub type Factor { rows: List<List<F64>> }

// `entry(i, j)` gives A's entries for j <= i. Returns none if A isn't positive definite, or is so
// nearly singular that rounding hides it.
pub fn factor(size: Size, entry: fn(Size, Size) -> F64) -> Factor? {
  var rows = List<List<F64>>()
  for i in 0..size {
    var row = List.filled(i + 1, 0.0)
    for j, above in rows {
      row[j] = (entry(i, j) - math.dot(row[..j], above[..j])) / above[j]
    }

    pivot = entry(i, i) - math.dot(row[..i], row[..i])
    if not (pivot > 0.0) { return none }
    row[i] = pivot.sqrt()
    rows.push(row)
  }

  Factor { rows }
}

// Returns the x for which A x = `right_side`.
pub fn Factor.solve(self, right_side: [F64]) -> List<F64> {
  require right_side.size == @rows.size

  var x = copy right_side
  for i, row in @rows { x[i] = (x[i] - math.dot(row[..i], x[..i])) / row[i] }

  for i, row in reverse @rows {
    x[i] /= row[i]
    solved = x[i]
    for j in 0..i { x[j] -= row[j] * solved }
  }

  x
}

test "it recovers x from A x" (entries: [[i8; 4]; 4], wanted: [i8; 4]) {
  // B times its transpose, plus the identity, is positive definite.
  b = entries.map(row => row.map(value => F64(value)))
  a = List.filled_by(4, i => List.filled_by(4, j => {
    math.dot(b[i], b[j]) + if i == j { 1.0 } else { 0.0 }
  }))

  x = wanted.map(value => F64(value))
  factored = factor(4, (i, j) => a[i][j]) else panic("A is definite")
  found = factored.solve(a.map(row => math.dot(row, x)))
  for i in 0..4 { expect found[i].is_near(x[i], 1e-6) }
}

expect factor(2, (_, _) => 1.0) is none
