// Decides which reflections are within a resolution, and gives equivalents the same answer.

import ./absence { Reflection }
import ./cell { Metric }
import ./matrix { Triple }
import ./operation { Operation }

pub type Resolution {
  reciprocal: Metric,
  // The largest 1/d² that can be within it, and the largest that surely is.
  max_square: F64,
  sure_square: F64,
  // The most planes that a, b and c can cross, and so the largest sizes of h, k and l.
  pub readonly bounds: Triple,
}

pub fn Resolution.new(min_spacing: F64, metric: Metric) -> Resolution {
  // Rounding mustn't decide whether a reflection that's exactly at the limit is listed.
  (reach, sure_reach) = ((1.0 + 1e-9) / min_spacing, (1.0 + 5e-10) / min_spacing)
  Resolution {
    reciprocal: metric.reciprocal(),
    max_square: reach * reach,
    sure_square: sure_reach * sure_reach,
    bounds: matrix.map(matrix.identity, edge => metric.length(edge) * reach),
  }
}

// Equivalents have one spacing, but each is rounded in its own way. So in the last sliver before
// the limit, a reflection counts only if they all do.
pub fn Resolution.includes(self, hkl: Reflection, operations: [Operation]) -> Bool {
  square = @reciprocal.square(matrix.floats(hkl))
  square <= @max_square and (square <= @sure_square or @reaches_all(hkl, operations))
}

// This is seldom called, and would slow the search's inner loop if it were part of it. A `simd fn`
// isn't inlined.
pub simd fn Resolution.reaches_all(self, hkl: Reflection, operations: [Operation]) -> Bool {
  claim never panics
  claim terminates

  operations.all(op => {
    other = matrix.floats(matrix.row_times(hkl, op.rotation))
    @reciprocal.square(other) <= @max_square and [0, 1, 2].all(i => other[i].abs() <= @bounds[i])
  })
}
