// Puts an atom exactly on the mirrors and axes that it's meant to be on, and copies it to each
// equivalent place.
//
// The tolerance is used once, to settle where the atom is. Its copies are then compared exactly, so
// there's no chain of near misses whose result depends on the order of the operations.

import ./basis { Basis }
import ./cell { Metric }
import ./group { Group }
import ./matrix { Matrix, Triple, Vector }
import ./operation { Operation, Point, input_step, steps_per_edge }
import ./refusal { Refusal }

// Where an atom is, as the nearest point and the steps that are left over. Those never show in its
// sites, but they can decide whether a copy is within `merge_distance`.
pub data Spot { point: Point, rest: Triple }

// Returns the spot at these fractional coordinates, or none if one isn't finite.
pub fn spot_at(position: [F64; 3]) -> Spot? {
  scale = F64(steps_per_edge / input_step)
  var steps = [0, 0, 0], rest = [0.0; 3]
  for axis, coordinate in position {
    count = coordinate.floor_mod(1.0) * scale
    steps[axis] = input_step * try count.round().to_int()

    // A float that's as near to a point as it can be, such as 0.97, means that point.
    left = count - count.round()
    if left.abs() > F64.epsilon() * max(count, coordinate.abs() * scale) {
      rest[axis] = F64(input_step) * left
    }
  }

  Spot { point: operation.wrapped(steps), rest }
}

// Returns the spot once it's moved to this point's mirrors and axes, which keeps just the part of
// its rest that lies along them.
fn Spot.moved_to(self, point: Point, operations: [Operation]) -> Spot {
  if @rest == [0.0; 3] { return Spot { point, rest: @rest } }

  fixing = operations.filter(op => op.apply(point) == point)
  total = matrix.map([0, 1, 2], axis => fixing.sum(op => @turned_rest(op)[axis]))
  Spot { point, rest: matrix.map(total, steps => steps / F64(fixing.size)) }
}

fn Spot.turned_rest(self, op: Operation) -> Triple {
  matrix.triple_times(@rest, matrix.map(matrix.transposed(op.rotation), matrix.floats))
}

pub fn position_of(point: Point) -> [F64; 3] {
  claim is_at(result, point)

  matrix.map(point, steps => F64(steps) / F64(steps_per_edge))
}

// Whether these coordinates are in the cell, and within a thousandth of a step of the point.
pub spec fn is_at(position: [F64; 3], point: Point) -> Bool {
  opaque

  is_steps(position[0], point[0])
    and is_steps(position[1], point[1])
    and is_steps(position[2], point[2])
}

spec fn is_steps(coordinate: F64, steps: Int) -> Bool {
  0 <= steps < steps_per_edge
    and 0.0 <= coordinate < 1.0
    and (coordinate * F64(steps_per_edge) - F64(steps)).abs() <= 0.001
}

// Turning points into floats never makes two of them the same.
pub proof fn positions_differ(a: [F64; 3], b: [F64; 3], at_a: Point, at_b: Point) {
  require is_at(a, at_a), is_at(b, at_b), at_a != at_b

  claim a != b

  axis = if at_a[0] != at_b[0] { 0 } else if at_a[1] != at_b[1] { 1 } else { 2 }
  if at_a[axis] < at_b[axis] {
    coordinates_rise(a[axis], b[axis], at_a[axis], at_b[axis])
  } else {
    coordinates_rise(b[axis], a[axis], at_b[axis], at_a[axis])
  }
}

proof fn coordinates_rise(x: F64, y: F64, at_x: Int, at_y: Int) {
  require is_steps(x, at_x), is_steps(y, at_y), at_x < at_y

  claim x < y
}

// Measures between points, across the cell's faces where that's shorter. The metric is that of the
// short edges.
pub type Ruler { metric: Metric, short_edges: Basis }

// The search for the shortest edges begins from the rows of `edges`.
pub fn Ruler.new(metric: Metric, edges: Matrix) -> Ruler fails Refusal {
  claim if fails refusal { refusal is :too_skewed }

  short_edges = Basis.new(basis.shortened(edges, metric), 1)
  Ruler { metric: metric.with_edges(short_edges.edges, 1), short_edges }
}

// Along a cell's shortest edges, rounding each coordinate finds the shortest way between two
// points, as long as that's less than the shortest edge divided by this (or in fact by the root of
// 8).
const min_repeat_per_merge_distance = 3.0

pub fn is_too_fine(repeat: F64, merge_distance: F64) -> Bool {
  eased(repeat) < min_repeat_per_merge_distance * merge_distance
}

// Round numbers easily land exactly on a limit, and rounding mustn't then decide their side of it.
fn eased(distance: F64) -> F64 { distance * (1.0 + 5e-10) }

// Returns the short way from one point to another, in steps along the shortest edges.
fn Ruler.offset(self, from: Point, to: Point) -> Vector {
  direct = matrix.add(to, matrix.scaled(from, -1))
  along_short_edges = matrix.row_times(direct, @short_edges.inverse)
  half = steps_per_edge / 2
  matrix.map(along_short_edges, steps => (steps + half).floor_mod(steps_per_edge) - half)
}

fn Ruler.length(self, offset: Vector) -> F64 { @metric.length(offset) / F64(steps_per_edge) }

// Returns the distance from a spot to its copy, in ångströms. If they aren't near one another, it
// may be too large.
fn Ruler.gap(self, spot: Spot, op: Operation) -> F64 {
  offset = @offset(spot.point, op.apply(spot.point))
  turned = spot.turned_rest(op)
  rest = matrix.triple_times(
    matrix.map([0, 1, 2], i => turned[i] - spot.rest[i]),
    matrix.map(@short_edges.inverse, matrix.floats),
  )
  @metric.square(matrix.map([0, 1, 2], i => F64(offset[i]) + rest[i])).sqrt() / F64(steps_per_edge)
}

// Returns the distance between any two points. The shortest way is never more than one of each
// short edge from the rounded one.
pub fn Ruler.shortest_distance(self, from: Point, to: Point) -> F64 {
  rounded = @offset(from, to)
  var least = F64.infinity()
  for at in 0..27 {
    detour = matrix.scaled([at / 9 - 1, at / 3 % 3 - 1, at % 3 - 1], steps_per_edge)
    least = min(least, @length(matrix.add(rounded, detour)))
  }

  least
}

// Returns the place for an atom, where each of its images is either the atom itself or further away
// than `merge_distance`. That's none if the operations which nearly fix it have no point in common.
pub fn settle(typed: Spot, symmetry: Group, ruler: Ruler, merge_distance: F64) -> Point? {
  claim if result is some(place) {
    is_settled(typed, place, symmetry.operations, ruler, merge_distance)
  }

  claim if is_clear(typed, symmetry.operations, ruler, merge_distance) { result == typed.point }

  var spot = typed

  // Moving onto a mirror can bring an axis within reach. Each pass at least doubles the number of
  // operations that fix the point.
  loop {
    invariant identical(spot, typed)
      or (has_merged(typed, spot.point, symmetry.operations, ruler, merge_distance)
        and identical(spot, typed.moved_to(spot.point, symmetry.operations))
        and not is_clear(typed, symmetry.operations, ruler, merge_distance))

    near = symmetry.operations.filter(
      op => op.apply(spot.point) == spot.point or ruler.gap(spot, op) <= eased(merge_distance)
    )

    prove every op in symmetry.operations {
      if ruler.gap(typed, op) <= eased(merge_distance) { near.has(op) }
    }

    if near.all(op => op.apply(spot.point) == spot.point) { return spot.point }

    point = try center_of_images(typed.point, spot.point, near, ruler)
    if near.any(op => op.apply(point) != point) { panic("a center is fixed by its operations") }
    prove every op in near { op.apply(point) == point }
    spot = typed.moved_to(point, symmetry.operations)
  }
}

// Whether each copy of the spot is either at the same point or further than `merge_distance`.
spec fn is_clear(spot: Spot, operations: [Operation], ruler: Ruler, merge_distance: F64) -> Bool {
  every op in operations {
    op.apply(spot.point) == spot.point or not ruler.gap(spot, op) <= eased(merge_distance)
  }
}

// Whether the place is exactly on each mirror, axis or center that the typed spot was nearly on.
spec fn has_merged(
  typed: Spot,
  place: Point,
  operations: [Operation],
  ruler: Ruler,
  merge_distance: F64,
) -> Bool {
  every op in operations {
    if ruler.gap(typed, op) <= eased(merge_distance) { op.apply(place) == place }
  }
}

// Whether an atom's near copies have become one, and it was moved only if it had some.
pub spec fn is_settled(
  typed: Spot,
  place: Point,
  operations: [Operation],
  ruler: Ruler,
  merge_distance: F64,
) -> Bool {
  opaque

  has_merged(typed, place, operations, ruler, merge_distance)
    and if is_clear(typed, operations, ruler, merge_distance) {
      place == typed.point
    } else {
      is_clear(typed.moved_to(place, operations), operations, ruler, merge_distance)
    }
}

// The most operations that can fix one point.
const max_site_order = 48

// Returns the mean of the typed point's images under these operations, which all nearly fix
// `point`, and their products. That's none if the images wander off, as they do when the operations
// have no point in common.
//
// The images are followed one short step at a time, and aren't brought back into the cell. The far
// side of a ring of them can be more than half a cell away.
fn center_of_images(typed: Point, point: Point, near: [Operation], ruler: Ruler) -> Point? {
  moves = near.map(
    op => (ruler.short_edges.carry_operation(op).rotation, ruler.offset(point, op.apply(point)))
  )
  var images: List<Vector> = [ruler.offset(point, typed)], total = [0, 0, 0], done = 0
  while done < images.size {
    for (rotation, shift) in moves {
      images.push_unique(matrix.add(matrix.times_column(rotation, images[done]), shift))
    }

    if images.size > max_site_order { return none }
    total = matrix.add(total, images[done])
    done += 1
  }

  mean = matrix.divided_vector(total, images.size)
  operation.wrapped(matrix.add(point, matrix.row_times(mean, ruler.short_edges.edges)))
}

// One copy of a point, and the first operation that puts it there.
pub data Image { point: Point, operation: Operation }

pub fn images_of(point: Point, operations: [Operation]) -> List<Image> {
  claim has_no_repeats(result)
  claim if operations.size > 0 { result.size > 0 and result[0].operation == operations[0] }
  claim every image in result {
    operations.has(image.operation) and image.operation.takes(point, image.point)
  }

  claim every op in operations { has_image(result, op, point) }

  var images = List<Image>(), seen = Set<Point>()
  for op in operations {
    invariant every place: Point {
      seen.has(place) == any each in images { each.point == place }
    }

    image = op.apply(point)
    if seen.has(image) { continue }
    seen.add(image)
    images.push(Image { point: image, operation: op })
  }

  images
}

spec fn has_no_repeats(images: [Image]) -> Bool {
  every j in 0..images.size {
    every i in 0..j { images[i].point != images[j].point }
  }
}

spec fn has_image(images: [Image], op: Operation, point: Point) -> Bool {
  any image in images { op.takes(point, image.point) }
}

// The filled cell has the group's symmetry: no operation takes any copy to an empty place.
pub proof fn copies_are_symmetric(point: Point, symmetry: Group, image: Image, op: Operation) {
  require images_of(point, symmetry.operations).has(image), symmetry.operations.has(op)

  claim has_image(images_of(point, symmetry.operations), op, image.point)

  both = symmetry.operations.first_where(each => each.is_product(image.operation, op)) else return
  found = images_of(point, symmetry.operations).first_where(each => both.takes(point, each.point))
    else return
  operation.product_takes(image.operation, op, both, point, image.point, op.apply(image.point))
  operation.image_is_unique(both, point, found.point, op.apply(image.point))
}
