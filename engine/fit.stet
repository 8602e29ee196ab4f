// Decides whether operations fit a cell, which they do if they keep its lengths and angles.

import ./cell { Metric }
import ./matrix { Matrix, Vector }
import ./notation
import ./operation { Operation }
import ./options { Options }

// What an operation would change. Vectors are in terms of the cell's edges.
pub type Distortion =
  // It takes a vector to one of another length. Lengths are in ångströms.
  | length(vector: Vector, before: F64, after: F64)
  // It changes the angle between two vectors. Angles are in degrees.
  | angle(first: Vector, second: Vector, before: F64, after: F64)

Distortion is Shown {
  fn text(self) -> Text {
    match self {
      :length(vector, before, after) =>
        "the length of {name(vector)} {change(before, after, " Å", 4)}"
      :angle(first, second, before, after) =>
        "the angle between {name(first)} and {name(second)} {change(before, after, "°", 3)}"
    }
  }
}

fn name(vector: Vector) -> Text { notation.combination(vector, "abc") }

// Writes two values to the usual number of decimal places, or to as many as their difference needs.
fn change(before: F64, after: F64, unit: Str, usual_places: Int) -> Text {
  for places in usual_places..=15 {
    if (after - before).abs() * 10.0.powi(places) >= 2.0 {
      return "from {before.round_to(places)}{unit} to {after.round_to(places)}{unit}"
    }
  }

  "from {before}{unit} to {after}{unit}"
}

// Whether the operation keeps each edge's length, and the angle between each two, as closely as the
// options ask.
pub spec fn fits(op: Operation, edges: Matrix, metric: Metric, options: Options) -> Bool {
  opaque

  [a, b, c] = edges
  keeps_length(op, a, metric, options)
    and keeps_length(op, b, metric, options)
    and keeps_length(op, c, metric, options)
    and keeps_angle(op, a, b, metric, options)
    and keeps_angle(op, a, c, metric, options)
    and keeps_angle(op, b, c, metric, options)
}

spec fn keeps_length(op: Operation, v: Vector, metric: Metric, options: Options) -> Bool {
  metric.length(turned(op, v))
    .is_near(metric.length(v), metric.length(v) * options.length_tolerance)
}

spec fn keeps_angle(op: Operation, u: Vector, v: Vector, metric: Metric, options: Options) -> Bool {
  metric.angle(turned(op, u), turned(op, v)).is_near(metric.angle(u, v), options.angle_tolerance)
}

spec fn turned(op: Operation, v: Vector) -> Vector { matrix.times_column(op.rotation, v) }

// Whether the operation makes just this change, and the options don't allow it.
pub spec fn Distortion.is_made_by(self, op: Operation, metric: Metric, options: Options) -> Bool {
  opaque

  match self {
    :length(v, before, after) => identical(before, metric.length(v))
      and identical(after, metric.length(turned(op, v)))
      and not keeps_length(op, v, metric, options)
    :angle(u, v, before, after) => identical(before, metric.angle(u, v))
      and identical(after, metric.angle(turned(op, u), turned(op, v)))
      and not keeps_angle(op, u, v, metric, options)
  }
}

// Returns a length or an angle that the operation changes by more than the options allow.
//
// `edges` have to be the cell's shortest. Between long and nearly parallel edges, a large
// distortion would be a change of only a fraction of a degree.
pub fn distortion(op: Operation, edges: Matrix, metric: Metric, options: Options) -> Distortion? {
  claim (result is none) == fits(op, edges, metric, options)
  claim if result is some(found) { found.is_made_by(op, metric, options) }

  images = edges.map(edge => matrix.times_column(op.rotation, edge))
  for at, edge in edges {
    (before, after) = (metric.length(edge), metric.length(images[at]))
    if not after.is_near(before, before * options.length_tolerance) {
      return :length(edge, before, after)
    }
  }

  for (i, j) in [(0, 1), (0, 2), (1, 2)] {
    (before, after) = (metric.angle(edges[i], edges[j]), metric.angle(images[i], images[j]))
    if not after.is_near(before, options.angle_tolerance) {
      return :angle(edges[i], edges[j], before, after)
    }
  }

  none
}
