// Decides which reflections are within a resolution, and how far a search for them has to go.
//
// Rounding mustn't decide whether a reflection that's exactly at the resolution is listed, so the
// limit is eased by a margin. Nor may it split a set of equivalents, which have one spacing but are
// each rounded in their own way. So in the outer half of the margin, a reflection counts only if
// all its equivalents are within the margin too.

import ./absence { IndexLimit, IndexLimits, Reflection }
import ./cell { Metric }
import ./matrix { Triple }
import ./operation { Operation }
import ./refusal { Refusal }

// The share by which a resolution is eased.
const margin = 1e-9

// Half leaves rounding as much room on each side. A reflection that's exactly at the resolution is
// still measured within this, and one that's within this has its equivalents within `margin`.
const sure_margin = margin / 2.0

pub type Resolution {
  min_spacing: F64,
  reciprocal: Metric,
  // The largest 1/d² that can be within it, and the largest that surely is.
  max_square: F64,
  sure_square: F64,
  // The most planes that a, b and c can cross, and so the largest sizes of h, k and l.
  bounds: Triple,
}

pub fn Resolution.new(min_spacing: F64, metric: Metric) -> Resolution {
  (reach, sure_reach) = ((1.0 + margin) / min_spacing, (1.0 + sure_margin) / min_spacing)
  Resolution {
    min_spacing,
    reciprocal: metric.reciprocal(),
    max_square: reach * reach,
    sure_square: sure_reach * sure_reach,
    bounds: matrix.map(matrix.identity, edge => metric.length(edge) * reach),
  }
}

// Returns how far to search in h, k and l, or refuses a resolution that can't be searched.
pub fn Resolution.index_limits(self) -> IndexLimits fails Refusal {
  if not @min_spacing > 0.0 { fail Refusal.bad_resolution(@min_spacing) }

  var limits: IndexLimits = [0, 0, 0]
  for axis, bound in @bounds {
    invariant every i in 0..axis { is_limit_for(limits[i], @bounds[i]) }

    limits[axis] = limit_for(bound) else fail Refusal.bad_resolution(@min_spacing)
  }

  limits
}

// Returns the largest index that's within the bound, or none if that's out of range.
fn limit_for(bound: F64) -> IndexLimit? {
  claim if result is some(limit) { is_limit_for(limit, bound) }
  claim if 0.0 <= bound <= F64(matrix.max_entry) { result is not none }

  IndexLimit.of(try bound.floor().to_int())
}

pub fn Resolution.includes(self, hkl: Reflection, operations: [Operation]) -> Bool {
  square = @reciprocal.square(matrix.floats(hkl))
  square <= @max_square and (square <= @sure_square or @reaches_equivalents(hkl, operations))
}

// Whether each of the reflection's equivalents is within the eased resolution, and within the
// search.
//
// This is seldom called, and would slow the search's inner loop if it were part of it. A `simd fn`
// isn't inlined.
simd fn Resolution.reaches_equivalents(self, hkl: Reflection, operations: [Operation]) -> Bool {
  claim never panics
  claim terminates

  operations.all(op => {
    other = matrix.floats(matrix.row_times(hkl, op.rotation))
    @reciprocal.square(other) <= @max_square and [0, 1, 2].all(i => other[i].abs() <= @bounds[i])
  })
}

// The rest is what the claims about a resolution say. They have their own margin, which is the one
// part in a billion that callers are promised, so that a slip in `margin` fails the proofs.
const promised_margin = 1e-9

// The largest 1/d for a spacing that's eased by this share.
spec fn eased_reach(spacing: F64, share: F64) -> F64 { (1.0 + share) / spacing }

// Whether the reflection's planes are at least this far apart, to the promised margin. In the outer
// half of that, its equivalents' have to be too.
pub spec fn is_resolved(
  hkl: Reflection,
  spacing: F64,
  metric: Metric,
  operations: [Operation],
) -> Bool {
  opaque

  square = metric.reciprocal().square(matrix.floats(hkl))
  outer = eased_reach(spacing, promised_margin)
  inner = eased_reach(spacing, promised_margin / 2.0)
  square <= outer * outer
    and (square <= inner * inner
      or Resolution(spacing, metric).reaches_equivalents(hkl, operations))
}

// How many planes that are this far apart an edge can cross: a, b or c over the eased spacing.
spec fn planes_crossed(axis: matrix.Axis, spacing: F64, metric: Metric) -> F64 {
  metric.length(matrix.identity[axis]) * eased_reach(spacing, promised_margin)
}

// Whether no index is over the number of planes that its edge can cross. In exact geometry this
// follows from `is_resolved`, but that step is only tested.
pub spec fn is_in_bounds(hkl: Reflection, spacing: F64, metric: Metric) -> Bool {
  every axis in 0..3 {
    F64(hkl[axis].abs()) <= planes_crossed(axis, spacing, metric)
  }
}

// Whether these are the numbers of planes that the edges can cross, rounded down.
pub spec fn are_limits_for(limits: IndexLimits, spacing: F64, metric: Metric) -> Bool {
  every axis in 0..3 {
    is_limit_for(limits[axis], planes_crossed(axis, spacing, metric))
  }
}

spec fn is_limit_for(limit: IndexLimit, bound: F64) -> Bool {
  F64(limit) <= bound and every index: IndexLimit { index <= limit or not F64(index) <= bound }
}
