// Finds the numbers that make a sum of squares smallest. Each square may only involve unknowns that
// are near each other in the numbering, so the equations form a narrow band and are quick to solve.

// `coefficient` times the unknown with this number.
pub data Term { unknown: Int, coefficient: F64 }

// The sum is x·matrix·x - 2 pull·x + constant. The matrix is symmetric, so only the `band` entries
// to the left of its diagonal are kept, along with the diagonal itself.
pub type Problem { band: Size, matrix: List<F64>, pull: List<F64>, constant: F64 = 0.0 }

pub data Solution { unknowns: List<F64>, least_sum: F64 }

pub fn Problem.new(unknown_count: Size, band: Size) -> Problem {
  Problem {
    band,
    matrix: List.filled(unknown_count * (band + 1), 0.0),
    pull: List.filled(unknown_count, 0.0),
  }
}

// The entry in a row and a column is at the row's start plus the column.
fn Problem.start_of(self, row: Int) -> Int { (row + 1) * @band }

// Adds weight * (offset + the terms)² to the sum.
pub fn Problem.add_square(edit self, weight: F64, offset: F64, terms: [Term]) {
  @constant += weight * offset * offset
  for a in terms {
    @pull[a.unknown] -= weight * offset * a.coefficient
    for b in terms {
      if b.unknown > a.unknown { continue }
      if a.unknown - b.unknown > @band { panic("the terms are too far apart for the band") }
      @matrix[@start_of(a.unknown) + b.unknown] += weight * a.coefficient * b.coefficient
    }
  }
}

// The squares have to pin down every unknown. This overwrites the matrix, so call it only once.
pub fn Problem.solve(edit self) -> Solution {
  @factor()
  var unknowns = copy @pull, least_sum = @constant
  for row in 0..unknowns.size {
    start = @start_of(row)
    for k in max(row - @band, 0)..row { unknowns[row] -= @matrix[start + k] * unknowns[k] }
    unknowns[row] /= @matrix[start + row]
    least_sum -= unknowns[row] * unknowns[row]
  }

  for row in reverse 0..unknowns.size {
    start = @start_of(row)
    unknowns[row] /= @matrix[start + row]
    for k in max(row - @band, 0)..row { unknowns[k] -= @matrix[start + k] * unknowns[row] }
  }

  Solution { unknowns, least_sum }
}

// Cholesky's method replaces the matrix with a triangular one that, times its transpose, equals it.
fn Problem.factor(edit self) {
  for row in 0..@pull.size {
    (first, start) = (max(row - @band, 0), @start_of(row))
    for column in first..=row {
      other = @start_of(column)
      var rest = @matrix[start + column]
      for k in first..column { rest -= @matrix[start + k] * @matrix[other + k] }
      @matrix[start + column] = if column == row {
        rest.sqrt()
      } else {
        rest / @matrix[other + column]
      }
    }
  }
}

test "a chain of equal springs between 0 and 8 spreads out evenly" {
  var problem = Problem.new(3, 1)
  problem.add_square(1.0, 0.0, [Term { unknown: 0, coefficient: 1.0 }])
  for k in 0..2 {
    problem.add_square(1.0, 0.0, [
      Term { unknown: k, coefficient: 1.0 },
      Term { unknown: k + 1, coefficient: -1.0 },
    ])
  }

  problem.add_square(1.0, -8.0, [Term { unknown: 2, coefficient: 1.0 }])

  solution = problem.solve()
  for k in 0..3 { expect solution.unknowns[k].is_near(2.0 * F64(k + 1), 1e-9) }
  expect solution.least_sum.is_near(16.0, 1e-9)
}
