// Plain floating-point crystallography, which shares none of the library's arithmetic. The tests in
// this folder compare the library with it, a feature to each file. The conditions have their own
// model, in whole numbers.

import random
import /engine/cell { Cell }
import /engine/operation { Operation, steps_per_edge }
import /engine/samples { cell_of }

pub type Triple = [F64; 3]
pub type Rows = [Triple; 3]

pub fn map3<A, B>(items: [A; 3], f: fn(A) -> B) -> [B; 3] {
  [f(items[0]), f(items[1]), f(items[2])]
}

pub fn dot(u: Triple, v: Triple) -> F64 { u[0] * v[0] + u[1] * v[1] + u[2] * v[2] }
pub fn norm(v: Triple) -> F64 { dot(v, v).sqrt() }
pub fn plus(u: Triple, v: Triple) -> Triple { [u[0] + v[0], u[1] + v[1], u[2] + v[2]] }
pub fn minus(u: Triple, v: Triple) -> Triple { [u[0] - v[0], u[1] - v[1], u[2] - v[2]] }
pub fn floats(v: [Int; 3]) -> Triple { map3(v, n => F64(n)) }

pub fn cross(u: Triple, v: Triple) -> Triple {
  [u[1] * v[2] - u[2] * v[1], u[2] * v[0] - u[0] * v[2], u[0] * v[1] - u[1] * v[0]]
}

pub fn volume(edges: Rows) -> F64 { dot(edges[0], cross(edges[1], edges[2])) }

// Returns the vector that has these coordinates along the edges.
pub fn along(edges: Rows, x: Triple) -> Triple {
  map3([0, 1, 2], i => x[0] * edges[0][i] + x[1] * edges[1][i] + x[2] * edges[2][i])
}

// Returns a vector's coordinates along the edges.
pub fn coordinates(edges: Rows, v: Triple) -> Triple {
  map3([0, 1, 2], i => dot(v, cross(edges[(i + 1) % 3], edges[(i + 2) % 3])) / volume(edges))
}

pub fn cartesian_edges(cell: Cell) -> Rows {
  [cos_a, cos_b, cos_g] = [cell.alpha, cell.beta, cell.gamma].map(angle => angle.to_radians().cos())
    else panic("there are three")
  sin_g = cell.gamma.to_radians().sin()
  y = (cos_a - cos_b * cos_g) / sin_g
  z = (1.0 - cos_b * cos_b - y * y).sqrt()
  [
    [cell.a, 0.0, 0.0],
    [cell.b * cos_g, cell.b * sin_g, 0.0],
    [cell.c * cos_b, cell.c * y, cell.c * z],
  ]
}

pub fn shape(edges: Rows) -> Cell {
  angles = [(1, 2), (0, 2), (0, 1)].map(
    ((i, j)) => (dot(edges[i], edges[j]) / (norm(edges[i]) * norm(edges[j]))).acos().to_degrees()
  )
  cell_of(norm(edges[0]), norm(edges[1]), norm(edges[2]), angles[0], angles[1], angles[2])
}

pub fn image(op: Operation, x: Triple) -> Triple {
  map3([0, 1, 2], i => dot(floats(op.rotation[i]), x) + F64(op.shift[i]) / F64(steps_per_edge))
}

pub fn is_same_place(x: Triple, y: Triple) -> Bool {
  minus(x, y).all(d => (d - d.round()).abs() < 1e-7)
}

// Returns the shortest of the vectors that differ from this one by whole edges, which mustn't be
// slanted.
pub fn shortest_way(edges: Rows, x: Triple) -> Triple {
  near = map3(x, d => d - d.round())
  ways = List.filled_by(27, n => plus(near, floats([n / 9 - 1, n / 3 % 3 - 1, n % 3 - 1])))
  ways.min_by(way => norm(along(edges, way))) else panic("there are 27")
}

// Returns a reflection's indices for other edges, which are given in terms of its own.
pub fn reindexed(reflection: [Int; 3], edges: [[Int; 3]; 3]) -> [Int; 3] {
  map3(edges, edge => [0, 1, 2].sum(i => edge[i] * reflection[i]))
}

pub fn random_positions(seed: u32, count: Size) -> List<Triple> {
  var rng = random.new(seed)
  List.filled_by(count, _ => [rng.float(), rng.float(), rng.float()])
}
