// Decides whether operations fit a cell, which they do if they keep its lengths and angles.

import ./cell { Metric }
import ./matrix { Matrix, Vector }
import ./notation
import ./operation { Operation }
import ./options { Options }

// What an operation would change. Vectors are in terms of the cell's edges.
pub type Distortion =
  // It takes a vector to one of another length. Lengths are in ångströms.
  | length(vector: Vector, before: F64, after: F64)
  // It changes the angle between two vectors. Angles are in degrees.
  | angle(first: Vector, second: Vector, before: F64, after: F64)

Distortion is Shown {
  fn text(self) -> Text {
    match self {
      :length(vector, before, after) =>
        "the length of {name(vector)} from {before.round_to(4)} Å to {after.round_to(4)} Å"
      :angle(first, second, before, after) => "the angle between {name(first)} and {name(second)} from {before.round_to(3)}° to {after.round_to(3)}°"
    }
  }
}

fn name(vector: Vector) -> Text { notation.combination(vector, "abc") }

// Returns a length or an angle that the operation changes by more than the options allow.
//
// `edges` have to be the cell's shortest. Between long and nearly parallel edges, a large
// distortion would be a change of only a fraction of a degree.
pub fn distortion(op: Operation, edges: Matrix, metric: Metric, options: Options) -> Distortion? {
  images = edges.map(edge => matrix.times_column(op.rotation, edge))
  for at, edge in edges {
    (before, after) = (metric.length(edge), metric.length(images[at]))
    if not after.is_near(before, before * options.length_tolerance) {
      return :length(edge, before, after)
    }
  }

  for (i, j) in [(0, 1), (0, 2), (1, 2)] {
    (before, after) = (metric.angle(edges[i], edges[j]), metric.angle(images[i], images[j]))
    if not after.is_near(before, options.angle_tolerance) {
      return :angle(edges[i], edges[j], before, after)
    }
  }

  none
}
