// Decides which reflections are within a resolution, and gives equivalents the same answer.

import ./cell { Metric }
import ./matrix { Triple, Vector }
import ./operation { Operation }

pub type Resolution {
  reciprocal: Metric,
  // The longest reciprocal vector that can be within it, and the longest that surely is.
  reach: F64,
  sure_reach: F64,
  // The most planes that a, b and c can cross, and so the largest sizes of h, k and l.
  pub readonly bounds: Triple,
}

pub fn Resolution.new(min_spacing: F64, metric: Metric) -> Resolution {
  // Rounding mustn't decide whether a reflection that's exactly at the limit is listed.
  reach = (1.0 + 1e-9) / min_spacing
  Resolution {
    reciprocal: metric.reciprocal(),
    reach,
    sure_reach: (1.0 + 5e-10) / min_spacing,
    bounds: matrix.map(matrix.identity, edge => metric.length(edge) * reach),
  }
}

// Equivalents have one spacing, but each is rounded in its own way. So in the last sliver before
// the limit, a reflection counts only if they all do.
pub fn Resolution.includes(self, hkl: Vector, operations: [Operation]) -> Bool {
  length = @reciprocal.length(hkl)
  length <= @reach and (length <= @sure_reach or @reaches_all(hkl, operations))
}

pub fn Resolution.reaches_all(self, hkl: Vector, operations: [Operation]) -> Bool {
  operations.all(op => {
    other = matrix.row_times(hkl, op.rotation)
    @reciprocal.length(other) <= @reach and [0, 1, 2].all(i => F64(other[i].abs()) <= @bounds[i])
  })
}
