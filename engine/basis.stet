// Other choices of edges for a cell's lattice, and the search for the shortest.

import ./cell { Metric }
import ./matrix { Matrix, Vector }
import ./operation { Operation, Point }
import ./refusal { Refusal }

// New edges, whose lattice contains the old ones.
pub type Basis {
  // Each row is a new edge in terms of the old ones, times `denominator`.
  pub readonly edges: Matrix,
  pub readonly denominator: Int,
  // Each row is an old edge in terms of the new ones.
  pub readonly inverse: Matrix,
} where matrix.is_small(edges) and matrix.is_small(inverse) and denominator > 0

pub const unchanged = Basis { edges: matrix.identity, denominator: 1, inverse: matrix.identity }

pub fn Basis.new(edges: Matrix, denominator: Int) -> Basis fails Refusal {
  if not matrix.is_small(edges) { fail Refusal.too_skewed }

  adjugate = matrix.product(matrix.diagonal(denominator), matrix.adjugate(edges))
  inverse = matrix.divided(adjugate, matrix.determinant(edges))
  if not matrix.is_small(inverse) { fail Refusal.too_skewed }
  Basis { edges, denominator, inverse }
}

// Returns the same place in terms of the new edges. The origin stays where it is.
pub fn Basis.carry_point(self, point: Point) -> Point {
  operation.wrapped(matrix.row_times(point, @inverse))
}

// Returns the same operation in terms of the new edges. It has to map their lattice onto itself.
pub fn Basis.carry_operation(self, op: Operation) -> Operation {
  images_in_old = matrix.product(@edges, matrix.transposed(op.rotation))
  images = matrix.divided(matrix.product(images_in_old, @inverse), @denominator)
  Operation { rotation: matrix.transposed(images), shift: @carry_point(op.shift) }
}

// Returns the three shortest vectors that span the same lattice as the rows of `start`, shortest
// first. This is Minkowski's reduction.
pub fn shortened(start: Matrix, metric: Metric) -> Matrix fails Refusal {
  claim if fails refusal { refusal is :too_skewed }

  var edges = start
  loop {
    edges.sort_by(edge => metric.dot(edge, edge))
    [a, b, c] = edges
    if shorter(b, a, metric) is some(edge) {
      edges[1] = edge
      continue
    }

    steps = [a, b, matrix.add(b, a), matrix.add(b, matrix.scaled(a, -1))]
    edges[2] = steps.filter_map(step => shorter(c, step, metric)).first() else return edges
  }
}

// Subtracts the multiple of `step` that leaves the least of `edge`. Returns none if that gains no
// more than rounding noise, so that edges of equal length are left as they were given.
fn shorter(edge: Vector, step: Vector, metric: Metric) -> Vector? fails Refusal {
  projection = metric.dot(edge, step) / metric.dot(step, step)
  times =
    projection.round().to_int(-matrix.max_entry, matrix.max_entry) else fail Refusal.too_skewed
  rest = matrix.add(edge, matrix.scaled(step, -times))
  if not metric.dot(rest, rest) < metric.dot(edge, edge) * (1.0 - 1e-14) { return none }
  if not matrix.is_small_vector(rest) { fail Refusal.too_skewed }
  rest
}
