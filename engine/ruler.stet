// Measures between points in the cell, across its faces where that's shorter.

import ./basis { Basis }
import ./cell { Metric }
import ./matrix { Matrix, Vector }
import ./operation { Operation, Point, steps_per_edge }
import ./refusal { Refusal }
import ./spot { Spot }

// A ruler works on the lattice's shortest edges, because only there does rounding each coordinate
// find the nearest cell. They're a `Basis`, since points and operations are carried over to them
// exactly. It has them on any axes, whether or not the cell's own metric has a frame.
pub type Ruler {
  // Measures vectors that are given in terms of the short edges.
  metric: Metric,
  pub readonly short_edges: Basis,
}

// The search for the shortest edges begins from the rows of `edges`.
pub fn Ruler.new(metric: Metric, edges: Matrix) -> Ruler fails Refusal {
  claim if fails refusal { refusal is :too_skewed }

  short_edges = Basis.new(basis.shortened(edges, metric), 1)
  Ruler { metric: metric.with_edges(short_edges.edges, 1), short_edges }
}

// Along a cell's shortest edges, rounding each coordinate finds the shortest way between two
// points, as long as that's less than the shortest edge divided by this (or in fact by the root of
// 8).
pub const min_repeat_per_merge_distance = 3.0

// Returns the short way from one point to another, in steps along the shortest edges.
pub fn Ruler.offset(self, from: Point, to: Point) -> Vector {
  direct = matrix.add(to, matrix.scaled(from, -1))
  along_short_edges = matrix.row_times(direct, @short_edges.inverse)
  half = steps_per_edge / 2
  matrix.map(along_short_edges, steps => (steps + half).floor_mod(steps_per_edge) - half)
}

fn Ruler.length(self, offset: Vector) -> F64 { @metric.length(offset) / F64(steps_per_edge) }

// Returns the distance from a spot to its copy, in ångströms, with all the digits that were typed.
// It tries only the rounded way, so for a copy that's too far to merge, it may be too large.
pub fn Ruler.distance_to_near_copy(self, spot: Spot, op: Operation) -> F64 {
  offset = @offset(spot.point, op.apply(spot.point))
  turned = spot.turned_rest(op)
  rest = matrix.triple_times(
    matrix.map([0, 1, 2], i => turned[i] - spot.rest[i]),
    matrix.map(@short_edges.inverse, matrix.floats),
  )
  @metric.square(matrix.map([0, 1, 2], i => F64(offset[i]) + rest[i])).sqrt() / F64(steps_per_edge)
}

// Returns the distance between two points, in ångströms, however far apart they are. The shortest
// way is never more than one of each short edge from the rounded one.
pub fn Ruler.distance_at_any_range(self, from: Point, to: Point) -> F64 {
  rounded = @offset(from, to)
  var least = F64.infinity()
  for at in 0..27 {
    detour = matrix.scaled([at / 9 - 1, at / 3 % 3 - 1, at % 3 - 1], steps_per_edge)
    least = min(least, @length(matrix.add(rounded, detour)))
  }

  least
}
