// Symmetry operations, and the points that they move. Both are exact, so whether two of them are
// the same never depends on a tolerance.

import ./matrix { Matrix, Vector }
import ./notation

// Fractional coordinates are counted in steps, of which a cell's edge has this many. It's a
// multiple of every number up to 16 and of a million, with a further factor of 48 (see
// `input_step`).
export const steps_per_edge = 432_432_000_000

// Whatever is typed becomes a multiple of this many steps. The number of operations that fix a
// point always divides 48, so the mean of a typed point's images is a whole number of steps.
pub const input_step = 48

// A place in the cell, in steps along a, b and c.
pub type Point = Vector where is_in_cell(it)

fn is_in_cell(v: Vector) -> Bool {
  0 <= v[0] < steps_per_edge and 0 <= v[1] < steps_per_edge and 0 <= v[2] < steps_per_edge
}

// Moves a position by whole edges until it's in the cell.
pub fn wrapped(v: Vector) -> Point {
  [v[0].floor_mod(steps_per_edge), v[1].floor_mod(steps_per_edge), v[2].floor_mod(steps_per_edge)]
}

// The operation that takes x to `rotation` x + `shift`. Operations that differ by whole edges of
// the cell count as one.
pub data Operation {
  // The coefficients of x, y and z, with a row for each new coordinate.
  rotation: Matrix,
  // The translation, in steps (see `steps_per_edge`).
  shift: Point,
} where matrix.is_small(rotation)

Operation is Shown {
  fn text(self) -> Text { notation.format(self) }
}

pub const identity = Operation { rotation: matrix.identity, shift: [0, 0, 0] }

// Whether the operation takes one point to the other, give or take whole edges.
pub spec fn Operation.takes(self, from: Point, to: Point) -> Bool {
  opaque

  every i in 0..3 {
    r = @rotation[i]
    (r[0] * from[0] + r[1] * from[1] + r[2] * from[2] + @shift[i] - to[i]) % steps_per_edge == 0
  }
}

// Whether this operation is (R₂R₁, R₂t₁ + t₂), which does `first` and then `second`.
pub spec fn Operation.is_product(self, first: Operation, second: Operation) -> Bool {
  opaque

  (a, b) = (second.rotation, first.rotation)
  second.takes(first.shift, @shift) and every i in 0..3 {
    every j in 0..3 {
      @rotation[i][j] == a[i][0] * b[0][j] + a[i][1] * b[1][j] + a[i][2] * b[2][j]
    }
  }
}

pub fn Operation.apply(self, point: Point) -> Point {
  claim @takes(point, result)

  wrapped(matrix.add(matrix.times_column(@rotation, point), @shift))
}

// Returns the operation that does `first` and then this one, or none if its coefficients would be
// too large.
pub fn Operation.after(self, first: Operation) -> Operation? {
  claim if result is some(product) { product.is_product(first, self) }

  rotation = matrix.product(@rotation, first.rotation)
  if matrix.is_small(rotation) { Operation { rotation, shift: @apply(first.shift) } } else { none }
}

pub fn Operation.is_translation(self) -> Bool { @rotation == matrix.identity }

// Whole edges, times whole numbers, are still whole edges.
pub proof fn wrapping_keeps_phase(row: Vector, v: Vector) {
  claim (matrix.dot(row, wrapped(v)) - matrix.dot(row, v)) % steps_per_edge == 0
}

// An operation takes a point to just one place.
pub proof fn image_is_unique(op: Operation, from: Point, to: Point, other: Point) {
  require op.takes(from, to), op.takes(from, other)

  claim to == other
}

// A product moves a point as its two operations do, one after the other.
pub proof fn product_takes(
  first: Operation,
  second: Operation,
  both: Operation,
  from: Point,
  middle: Point,
  to: Point,
) {
  require both.is_product(first, second), first.takes(from, middle), second.takes(middle, to)

  claim both.takes(from, to)
}

// Doing a, b and c in turn gives one operation, whichever two are multiplied first.
pub proof fn products_associate(
  a: Operation,
  b: Operation,
  c: Operation,
  ab: Operation,
  bc: Operation,
  abc: Operation,
) {
  require ab.is_product(a, b), bc.is_product(b, c), abc.is_product(ab, c)

  claim abc.is_product(a, bc)

  product_takes(b, c, bc, a.shift, ab.shift, abc.shift)
}
