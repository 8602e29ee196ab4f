// A unit cell's shape, and the lengths and angles that it gives to vectors in fractional
// coordinates.

import ./basis
import ./matrix { Matrix, Triple, Vector }
import ./refusal { Refusal }
import ./wide { Wide }

// Edges are in ångströms, and angles in degrees. Alpha is between b and c, beta between a and c,
// and gamma between a and b.
pub data Cell { a: F64, b: F64, c: F64, alpha: F64, beta: F64, gamma: F64 }

// These are far from any real crystal. Within them no product of lengths overflows, and a step of
// a coordinate is far smaller than an atom.
pub const min_edge = 1e-6
pub const max_edge = 1e6

// A flat cell, such as one with three angles of 120 degrees, has a volume of rounding noise and not
// of zero. This is the least volume that counts, as a share of a * b * c.
const min_volume_share = 1e-6

// A cell whose volume is at least this share of a * b * c is measured on its own edges.
const ordinary_volume_share = 0.1

// Measures vectors that are given in terms of a cell's edges.
//
// On slanted axes a short vector is a small difference of long edges, and rounding their dot
// products would swamp its length. So there the products are those of the lattice's short edges,
// and each vector is first carried over to those, which is exact.
pub type Metric {
  // The dot products of the frame's edges with one another, or without a frame, of the cell's own.
  products: [Triple; 3],
  frame: Frame? = none,
}

// The short edges that a slanted cell is measured on. The rows of `edges` are those in terms of the
// cell's, and `inverse` goes the other way.
//
// It only keeps digits, so unlike a `Basis` it's never refused and carries no points. It's in
// floats, since a search puts every reflection through it.
type Frame { edges: [Triple; 3], inverse: [Triple; 3] }

fn Frame.new(edges: Matrix) -> Frame {
  inverse = matrix.divided(matrix.adjugate(edges), matrix.determinant(edges))
  Frame { edges: matrix.map(edges, matrix.floats), inverse: matrix.map(inverse, matrix.floats) }
}

// Returns a cell's metric, or refuses six numbers that aren't a cell.
pub fn Metric.of(cell: Cell) -> Metric fails Refusal {
  claim if fails refusal { refusal is :bad_edge(_, _) | :bad_angle(_, _) | :no_volume }

  check_ranges(cell)
  plain = on_own_edges(cell)
  volume_squared = plain.volume_squared()
  if volume_squared < share_squared(min_volume_share, cell) { fail Refusal.no_volume }
  if volume_squared >= share_squared(ordinary_volume_share, cell) { return plain }
  on_short_edges(cell, plain) else plain
}

fn check_ranges(cell: Cell) fails Refusal {
  for (name, length) in [("a", cell.a), ("b", cell.b), ("c", cell.c)] {
    if not min_edge <= length <= max_edge { fail Refusal.bad_edge(name, length) }
  }

  for (name, angle) in [("alpha", cell.alpha), ("beta", cell.beta), ("gamma", cell.gamma)] {
    if not 0.0 < angle < 180.0 { fail Refusal.bad_angle(name, angle) }
  }
}

// Returns the square of a volume that's this share of a * b * c.
fn share_squared(share: F64, cell: Cell) -> F64 { (share * cell.a * cell.b * cell.c).powi(2) }

fn on_own_edges(cell: Cell) -> Metric {
  bc = cell.b * cell.c * cosine(cell.alpha)
  ac = cell.a * cell.c * cosine(cell.beta)
  ab = cell.a * cell.b * cosine(cell.gamma)
  Metric {
    products: [[cell.a * cell.a, ab, ac], [ab, cell.b * cell.b, bc], [ac, bc, cell.c * cell.c]],
  }
}

// Returns the cell's metric in a frame, whose edges a rough metric is enough to find.
//
// That's none if the cell is too skewed to have any. It isn't refused for that yet, since a fault
// in the generators is reported first. `Crystal.new` refuses it when it looks for the same edges.
fn on_short_edges(cell: Cell, rough: Metric) -> Metric? {
  edges = basis.shortened(matrix.identity, rough) catch _ { return none }
  Metric { products: precise_products(cell, edges), frame: Frame(edges) }
}

// Returns the dot products of the rows of `edges`. In the flattest cell, their terms cancel to 13
// digits.
fn precise_products(cell: Cell, edges: Matrix) -> [Triple; 3] {
  lengths = matrix.map([cell.a, cell.b, cell.c], length => Wide(length))
  [bc, ac, ab] = matrix.map([cell.alpha, cell.beta, cell.gamma], angle => wide.cosine(angle))
  cosines = [[Wide(1.0), ab, ac], [ab, Wide(1.0), bc], [ac, bc, Wide(1.0)]]

  // Each edge in ångströms along a, b and c, and then its shadows on them.
  parts =
    matrix.map(edges, edge => matrix.map([0, 1, 2], i => lengths[i].times(Wide(F64(edge[i])))))
  shadows = matrix.map(parts, edge => matrix.map(cosines, row => wide.dot(row, edge)))
  matrix.map(parts, edge => matrix.map(shadows, shadow => wide.dot(edge, shadow).rounded))
}

// This form is exactly zero for a right angle.
fn cosine(degrees: F64) -> F64 { (90.0 - degrees).to_radians().sin() }

fn Metric.volume_squared(self) -> F64 { [0, 1, 2].sum(at => @products[0][at] * @cofactor(0, at)) }

fn Metric.cofactor(self, row: Int, column: Int) -> F64 {
  (r, s) = ((row + 1) % 3, (row + 2) % 3)
  (c, d) = ((column + 1) % 3, (column + 2) % 3)
  @products[r][c] * @products[s][d] - @products[r][d] * @products[s][c]
}

// Returns the metric in which the length of (h k l) is one over the spacing of its planes.
pub fn Metric.reciprocal(self) -> Metric {
  volume_squared = @volume_squared()
  var products = [[0.0; 3]; 3]
  for i in 0..3 {
    for j in 0..3 { products[i][j] = @cofactor(i, j) / volume_squared }
  }

  frame = @frame.map(direct => Frame {
    edges: matrix.transposed(direct.inverse),
    inverse: matrix.transposed(direct.edges),
  })

  Metric { products, frame }
}

pub fn Metric.dot(self, u: Vector, v: Vector) -> F64 {
  @dot_in_frame(@in_frame(matrix.floats(u)), @in_frame(matrix.floats(v)))
}

pub fn Metric.length(self, v: Vector) -> F64 { @square(matrix.floats(v)).sqrt() }

// Returns a vector's length squared. A search calls this for each reflection, so it takes half the
// steps that `dot` would.
pub fn Metric.square(self, v: Triple) -> F64 {
  [x, y, z] = @in_frame(v)
  [[aa, ab, ac], [_, bb, bc], [_, _, cc]] = @products
  (with_y, with_z) = (x.mul_add(2.0 * ab, y * bb), x.mul_add(2.0 * ac, y.mul_add(2.0 * bc, z * cc)))
  z.mul_add(with_z, y.mul_add(with_y, x * x * aa))
}

fn Metric.in_frame(self, v: Triple) -> Triple {
  if @frame is some(frame) { matrix.triple_times(v, frame.inverse) } else { v }
}

fn Metric.dot_in_frame(self, u: Triple, v: Triple) -> F64 {
  var total = 0.0
  for i in 0..3 {
    for j in 0..3 { total += u[i] * v[j] * @products[i][j] }
  }

  total
}

// Returns the angle between two vectors, in degrees.
pub fn Metric.angle(self, u: Vector, v: Vector) -> F64 {
  // Rounding can take the cosine of parallel vectors just past 1.
  (@dot(u, v) / (@length(u) * @length(v))).clamp(-1.0, 1.0).acos().to_degrees()
}

// Returns the mean of this metric's images, which a group of rotations leaves exactly as it is.
pub fn Metric.averaged_over(self, rotations: [Matrix]) -> Metric {
  edges = @frame?.edges else matrix.map(matrix.identity, matrix.floats)
  var products = [[0.0; 3]; 3]
  for rotation in rotations {
    turned = matrix.map(matrix.transposed(rotation), matrix.floats)
    images = matrix.map(edges, edge => @in_frame(matrix.triple_times(edge, turned)))
    for i in 0..3 {
      for j in 0..3 {
        products[i][j] += @dot_in_frame(images[i], images[j]) / F64(rotations.size)
      }
    }
  }

  Metric { products, frame: @frame }
}

// Returns the shape of the cell whose edges are the rows of `edges`, divided by `denominator`.
pub fn Metric.cell_with(self, edges: Matrix, denominator: Int) -> Cell {
  [a, b, c] = edges
  Cell {
    a: @length(a) / F64(denominator),
    b: @length(b) / F64(denominator),
    c: @length(c) / F64(denominator),
    alpha: @angle(b, c),
    beta: @angle(a, c),
    gamma: @angle(a, b),
  }
}

// Returns the metric of that same cell, whose edges have to be short.
pub fn Metric.with_edges(self, edges: Matrix, denominator: Int) -> Metric {
  var products = [[0.0; 3]; 3]
  for i in 0..3 {
    for j in 0..3 {
      products[i][j] = @dot(edges[i], edges[j]) / F64(denominator).powi(2)
    }
  }

  Metric { products }
}
