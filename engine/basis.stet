// Other choices of edges for a cell's lattice, and the search for the shortest.

part proofs/basis

import ./cell { Metric }
import ./group { Group }
import ./matrix { Axis, Matrix, Vector }
import ./operation { Operation, Point, steps_per_edge }
import ./refusal { Refusal }

// New edges, whose lattice contains the old ones.
pub type Basis {
  // Each row is a new edge in terms of the old ones, times `denominator`.
  pub readonly edges: Matrix,
  pub readonly denominator: Int,
  // Each row is an old edge in terms of the new ones.
  pub readonly inverse: Matrix,
} where matrix.is_small(edges) and matrix.is_small(inverse) and denominator > 0
  claim matrix.multiply_to(@inverse, @edges, @denominator)

pub const unchanged = Basis { edges: matrix.identity, denominator: 1, inverse: matrix.identity }

pub fn Basis.new(edges: Matrix, denominator: Int) -> Basis fails Refusal {
  claim if succeeds {
    result.edges == edges and result.denominator == denominator and matrix.volume_of(edges) != 0
  }

  claim if fails refusal { refusal is :too_skewed }

  if not matrix.is_small(edges) { fail Refusal.too_skewed }

  adjugate = matrix.product(matrix.diagonal(denominator), matrix.adjugate(edges))
  inverse = matrix.divided(adjugate, matrix.determinant(edges))
  if not matrix.is_small(inverse) { fail Refusal.too_skewed }
  proof adjugate_inverts(edges, denominator, inverse)
  Basis { edges, denominator, inverse }
}

// New edges that have the old ones' hand also give it to the old ones, so nothing that's carried
// becomes its mirror image.
pub proof fn inverse_keeps_hand(basis: Basis) {
  require matrix.volume_of(basis.edges) > 0

  claim matrix.volume_of(basis.inverse) > 0

  scale = basis.denominator
  matrix.volumes_multiply(matrix.diagonal(scale), basis.inverse, basis.edges)
}

// Whether `carried` is the same place as `point`, give or take whole new edges. That's x, y and z
// times the old edges, each of which is written in terms of the new ones.
pub spec fn Basis.is_same_place(self, point: Point, carried: Point) -> Bool {
  opaque

  [a, b, c] = @inverse
  every i in 0..3 {
    (point[0] * a[i] + point[1] * b[i] + point[2] * c[i] - carried[i]) % steps_per_edge == 0
  }
}

// Whether both operations take the origin to the same place, and turn each old edge the same way.
// They then move every point alike (see `operations_move_alike`).
pub spec fn Basis.is_same_operation(self, op: Operation, carried: Operation) -> Bool {
  opaque

  @is_same_place(op.shift, carried.shift) and turn_alike(@inverse, op.rotation, carried.rotation)
}

spec fn turn_alike(edges: Matrix, r: Matrix, carried: Matrix) -> Bool {
  every edge: Axis {
    every i: Axis {
      carried[i][0] * edges[edge][0]
          + carried[i][1] * edges[edge][1]
          + carried[i][2] * edges[edge][2]
        == r[0][edge] * edges[0][i] + r[1][edge] * edges[1][i] + r[2][edge] * edges[2][i]
    }
  }
}

// Whether the new edges span just the lattice that has these points in the old cell: each point is
// a whole number of new edges from the origin, and each new edge ends on one of the points.
pub spec fn Basis.is_same_lattice(self, points: [Point]) -> Bool {
  (every point in points { @is_same_place(point, [0, 0, 0]) }) and every edge in @edges {
    any point in points {
      every i in 0..3 {
        edge[i].floor_mod(@denominator) * steps_per_edge == point[i] * @denominator
      }
    }
  }
}

pub fn Basis.spans(self, points: [Point]) -> Bool {
  claim if result { @is_same_lattice(points) }

  for point in points {
    if @carry_point(point) != [0, 0, 0] { return false }
  }

  for edge in @edges {
    end = matrix.scaled(matrix.map(edge, n => n.floor_mod(@denominator)), steps_per_edge)
    if not points.any(point => matrix.scaled(point, @denominator) == end) { return false }
  }

  true
}

// Returns the same place in terms of the new edges. The origin stays where it is.
pub fn Basis.carry_point(self, point: Point) -> Point {
  claim @is_same_place(point, result)

  operation.wrapped(matrix.row_times(point, @inverse))
}

// Returns the same operation in terms of the new edges. It has to map their lattice onto itself.
pub fn Basis.carry_operation(self, op: Operation) -> Operation {
  claim @is_same_operation(op, result)

  images_in_old = matrix.product(@edges, matrix.transposed(op.rotation))
  images = matrix.divided(matrix.product(images_in_old, @inverse), @denominator)
  proof conjugate_turns_alike(self, op.rotation, images_in_old, images)
  Operation { rotation: matrix.transposed(images), shift: @carry_point(op.shift) }
}

// Whether each operation of either list is the same as one of the other's.
pub spec fn Basis.is_same_symmetry(self, operations: [Operation], carried: [Operation]) -> Bool {
  (every op in operations {
    any each in carried { @is_same_operation(op, each) }
  }) and every each in carried { @comes_from(operations, each) }
}

spec fn Basis.comes_from(self, operations: [Operation], carried: Operation) -> Bool {
  any op in operations { @is_same_operation(op, carried) }
}

// Returns the same group in terms of the new edges, which have to be primitive.
pub fn Basis.carry_group(self, symmetry: Group) -> Group {
  claim @is_same_symmetry(symmetry.operations, result.operations)
  claim result.translations() == [[0, 0, 0]]

  // Operations that differ only by centering become one.
  all = symmetry.operations.map(op => @carry_operation(op))
  distinct = Set.of(all).keys()
  carried = group.close(distinct, 1) catch _ { panic("a group is still a group in other axes") }
  prove every at, op in symmetry.operations {
    carried.operations.has(all[at]) and @is_same_operation(op, all[at])
  }

  prove every j in 0..carried.operations.size {
    @comes_from(symmetry.operations, carried.operations[j])
  } by {
    closing_adds_nothing(self, symmetry, distinct, carried, j)
  }

  carried
}

// An atom's image under an operation is the same place, whichever edges it's worked out on.
pub proof fn operations_move_alike(
  basis: Basis,
  op: Operation,
  carried_op: Operation,
  from: Point,
  carried_from: Point,
  to: Point,
  carried_to: Point,
) {
  require basis.is_same_operation(op, carried_op), basis.is_same_place(from, carried_from)
  require op.takes(from, to), carried_op.takes(carried_from, carried_to)

  claim basis.is_same_place(to, carried_to)
}

// Returns the three shortest vectors that span the same lattice as the rows of `start`, shortest
// first. This is Minkowski's reduction.
//
// Which vectors those are depends on the metric, so these callers can't share one answer:
//
// - `Metric.of` asks with a slanted cell's rough metric, for a frame that keeps its digits.
// - `Crystal.new` asks with the cell as it was given, for the edges that operations have to fit.
// - `Ruler.new` asks once the misfit is averaged out, for the edges that atoms are measured along.
// - `niggli.reduce` asks with that metric too, but for the finer lattice that centering makes.
pub fn shortened(start: Matrix, metric: Metric) -> Matrix fails Refusal {
  claim if fails refusal { refusal is :too_skewed }

  var edges = start
  loop {
    edges.sort_by(edge => metric.dot(edge, edge))
    [a, b, c] = edges
    if shorter(b, a, metric) is some(edge) {
      edges[1] = edge
      continue
    }

    steps = [a, b, matrix.add(b, a), matrix.add(b, matrix.scaled(a, -1))]
    edges[2] = steps.filter_map(step => shorter(c, step, metric)).first() else return edges
  }
}

// Subtracts the multiple of `step` that leaves the least of `edge`. Returns none if that gains no
// more than rounding noise, so that edges of equal length are left as they were given.
fn shorter(edge: Vector, step: Vector, metric: Metric) -> Vector? fails Refusal {
  rest = stepped_back(edge, step, (metric.dot(edge, step) / metric.dot(step, step)).round())
  if not metric.dot(rest, rest) < metric.dot(edge, edge) * (1.0 - 1e-14) { return none }
  if not matrix.is_small_vector(rest) { fail Refusal.too_skewed }
  rest
}

// Subtracts a whole number of steps from an edge.
pub fn stepped_back(edge: Vector, step: Vector, count: F64) -> Vector fails Refusal {
  times = count.to_int(-matrix.max_entry, matrix.max_entry) else fail Refusal.too_skewed
  matrix.add(edge, matrix.scaled(step, -times))
}
