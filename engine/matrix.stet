// Exact arithmetic on integer vectors and 3 by 3 matrices.

pub type Vector = [Int; 3]

// A matrix is a list of its rows.
pub type Matrix = [Vector; 3]

pub type Axis = Int where 0 <= it <= 2

pub const identity: Matrix = [[1, 0, 0], [0, 1, 0], [0, 0, 1]]

// With entries of at most this size, a product of three matrices fits in 64 bits, and so does a
// matrix times a point. A conventional cell needs no entry above 4.
pub const max_entry = 100_000

pub fn is_small_vector(v: Vector) -> Bool {
  -max_entry <= v[0] <= max_entry
    and -max_entry <= v[1] <= max_entry
    and -max_entry <= v[2] <= max_entry
}

pub fn is_small(m: Matrix) -> Bool {
  is_small_vector(m[0]) and is_small_vector(m[1]) and is_small_vector(m[2])
}

// Applies `f` to each of three coordinates or rows.
pub fn map<A, B>(items: [A; 3], f: fn(A) -> B) -> [B; 3] { [f(items[0]), f(items[1]), f(items[2])] }

pub fn add(u: Vector, v: Vector) -> Vector { [u[0] + v[0], u[1] + v[1], u[2] + v[2]] }

pub fn scaled(v: Vector, factor: Int) -> Vector { [v[0] * factor, v[1] * factor, v[2] * factor] }

pub fn dot(u: Vector, v: Vector) -> Int { u[0] * v[0] + u[1] * v[1] + u[2] * v[2] }

pub fn cross(u: Vector, v: Vector) -> Vector {
  [u[1] * v[2] - u[2] * v[1], u[2] * v[0] - u[0] * v[2], u[0] * v[1] - u[1] * v[0]]
}

pub fn times_column(m: Matrix, v: Vector) -> Vector { [dot(m[0], v), dot(m[1], v), dot(m[2], v)] }

pub fn row_times(v: Vector, m: Matrix) -> Vector {
  [
    v[0] * m[0][0] + v[1] * m[1][0] + v[2] * m[2][0],
    v[0] * m[0][1] + v[1] * m[1][1] + v[2] * m[2][1],
    v[0] * m[0][2] + v[1] * m[1][2] + v[2] * m[2][2],
  ]
}

// A vector that needn't be whole. Where it is, arithmetic on it is exact up to 2⁵³.
pub type Triple = [F64; 3]

pub fn floats(v: Vector) -> Triple { [F64(v[0]), F64(v[1]), F64(v[2])] }

pub fn triple_times(v: Triple, m: [Triple; 3]) -> Triple {
  [
    v[2].mul_add(m[2][0], v[1].mul_add(m[1][0], v[0] * m[0][0])),
    v[2].mul_add(m[2][1], v[1].mul_add(m[1][1], v[0] * m[0][1])),
    v[2].mul_add(m[2][2], v[1].mul_add(m[1][2], v[0] * m[0][2])),
  ]
}

pub fn product(a: Matrix, b: Matrix) -> Matrix {
  [row_times(a[0], b), row_times(a[1], b), row_times(a[2], b)]
}

pub fn transposed<T: Plain>(m: [[T; 3]; 3]) -> [[T; 3]; 3] {
  [[m[0][0], m[1][0], m[2][0]], [m[0][1], m[1][1], m[2][1]], [m[0][2], m[1][2], m[2][2]]]
}

pub fn trace_of(m: Matrix) -> Int { m[0][0] + m[1][1] + m[2][2] }

pub fn determinant(m: Matrix) -> Int {
  claim result == volume_of(m)

  dot(m[0], cross(m[1], m[2]))
}

// Returns the inverse times the determinant, which needs no fractions.
pub fn adjugate(m: Matrix) -> Matrix {
  transposed([cross(m[1], m[2]), cross(m[2], m[0]), cross(m[0], m[1])])
}

pub fn diagonal(entry: Int) -> Matrix { [[entry, 0, 0], [0, entry, 0], [0, 0, entry]] }

pub fn divided_vector(v: Vector, divisor: Int) -> Vector {
  require divisor != 0, v.all(entry => entry % divisor == 0)

  [v[0] / divisor, v[1] / divisor, v[2] / divisor]
}

pub fn divided(m: Matrix, divisor: Int) -> Matrix {
  [divided_vector(m[0], divisor), divided_vector(m[1], divisor), divided_vector(m[2], divisor)]
}

// The dot product, however large it is.
pub spec fn exact_dot(u: Vector, v: Vector) -> Int { u[0] * v[0] + u[1] * v[1] + u[2] * v[2] }

// Whether the vectors lie on one line through the origin.
pub spec fn are_parallel(u: Vector, v: Vector) -> Bool {
  u[1] * v[2] == u[2] * v[1] and u[2] * v[0] == u[0] * v[2] and u[0] * v[1] == u[1] * v[0]
}

// The entry of ab in row i and column j.
pub spec fn product_entry(a: Matrix, b: Matrix, i: Axis, j: Axis) -> Int {
  a[i][0] * b[0][j] + a[i][1] * b[1][j] + a[i][2] * b[2][j]
}

pub spec fn is_product(ab: Matrix, a: Matrix, b: Matrix) -> Bool {
  every i: Axis {
    every j: Axis { ab[i][j] == product_entry(a, b, i, j) }
  }
}

// Whether ab is the identity times `factor`.
pub spec fn multiply_to(a: Matrix, b: Matrix, factor: Int) -> Bool {
  every i: Axis {
    every j: Axis {
      product_entry(a, b, i, j) == if i == j { factor } else { 0 }
    }
  }
}

// The determinant, which is positive if the rows have the same hand as the axes.
pub spec fn volume_of(m: Matrix) -> Int {
  m[0][0] * (m[1][1] * m[2][2] - m[1][2] * m[2][1])
    + m[0][1] * (m[1][2] * m[2][0] - m[1][0] * m[2][2])
    + m[0][2] * (m[1][0] * m[2][1] - m[1][1] * m[2][0])
}

pub proof fn volumes_multiply(ab: Matrix, a: Matrix, b: Matrix) {
  require is_product(ab, a, b)

  claim volume_of(ab) == volume_of(a) * volume_of(b)
}
