// Puts an atom exactly on the mirrors and axes that it's meant to be on.
//
// This is the one place where `merge_distance` is used on an atom. Its copies are then compared
// exactly, so there's no chain of near misses whose result depends on the order of the operations.

import ./group { Group }
import ./matrix { Vector }
import ./operation { Operation, Point }
import ./ruler { Ruler, min_repeat_per_merge_distance }
import ./spot { Spot }

// Whether a lattice with this shortest repeat is too fine for a ruler to find every near copy.
pub fn is_too_fine(repeat: F64, merge_distance: F64) -> Bool {
  eased(repeat) < min_repeat_per_merge_distance * merge_distance
}

// Round numbers easily land exactly on a limit, and rounding mustn't then decide their side of it.
// Callers are promised that a distance is over once it's over by one part in a billion, so the line
// is drawn halfway.
fn eased(distance: F64) -> F64 { distance * (1.0 + 5e-10) }

// Returns the place for an atom, where each of its images is either the atom itself or further away
// than `merge_distance`. That's none if the operations which nearly fix it have no point in common.
pub fn settle(typed: Spot, symmetry: Group, ruler: Ruler, merge_distance: F64) -> Point? {
  claim if result is some(place) {
    is_settled(typed, place, symmetry.operations, ruler, merge_distance)
  }

  claim if is_clear(typed, symmetry.operations, ruler, merge_distance) { result == typed.point }

  var spot = typed

  // Moving onto a mirror can bring an axis within reach. Each pass at least doubles the number of
  // operations that fix the point.
  loop {
    invariant identical(spot, typed)
      or (has_merged(typed, spot.point, symmetry.operations, ruler, merge_distance)
        and identical(spot, typed.moved_to(spot.point, symmetry.operations))
        and not is_clear(typed, symmetry.operations, ruler, merge_distance))

    near = symmetry.operations.filter(
      op => op.apply(spot.point) == spot.point
        or ruler.distance_to_near_copy(spot, op) <= eased(merge_distance)
    )

    prove every op in symmetry.operations {
      if ruler.distance_to_near_copy(typed, op) <= eased(merge_distance) { near.has(op) }
    }

    if near.all(op => op.apply(spot.point) == spot.point) { return spot.point }

    point = try center_of_images(typed.point, spot.point, near, ruler)
    if near.any(op => op.apply(point) != point) { panic("a center is fixed by its operations") }
    prove every op in near { op.apply(point) == point }
    spot = typed.moved_to(point, symmetry.operations)
  }
}

// Whether each copy of the spot is either at the same point or further than `merge_distance`.
spec fn is_clear(spot: Spot, operations: [Operation], ruler: Ruler, merge_distance: F64) -> Bool {
  every op in operations {
    op.apply(spot.point) == spot.point
      or not ruler.distance_to_near_copy(spot, op) <= eased(merge_distance)
  }
}

// Whether the place is exactly on each mirror, axis or center that the typed spot was nearly on.
spec fn has_merged(
  typed: Spot,
  place: Point,
  operations: [Operation],
  ruler: Ruler,
  merge_distance: F64,
) -> Bool {
  every op in operations {
    if ruler.distance_to_near_copy(typed, op) <= eased(merge_distance) { op.apply(place) == place }
  }
}

// Whether an atom's near copies have become one, and it was moved only if it had some.
pub spec fn is_settled(
  typed: Spot,
  place: Point,
  operations: [Operation],
  ruler: Ruler,
  merge_distance: F64,
) -> Bool {
  opaque

  has_merged(typed, place, operations, ruler, merge_distance)
    and if is_clear(typed, operations, ruler, merge_distance) {
      place == typed.point
    } else {
      is_clear(typed.moved_to(place, operations), operations, ruler, merge_distance)
    }
}

// The most operations that can fix one point.
const max_site_order = 48

// Returns the mean of the typed point's images under these operations, which all nearly fix
// `point`, and their products. That's none if the images wander off, as they do when the operations
// have no point in common.
//
// The images are followed one short step at a time, and aren't brought back into the cell. The far
// side of a ring of them can be more than half a cell away.
fn center_of_images(typed: Point, point: Point, near: [Operation], ruler: Ruler) -> Point? {
  moves = near.map(
    op => (ruler.short_edges.carry_operation(op).rotation, ruler.offset(point, op.apply(point)))
  )
  var images: List<Vector> = [ruler.offset(point, typed)], total = [0, 0, 0], done = 0
  while done < images.size {
    for (rotation, shift) in moves {
      images.push_unique(matrix.add(matrix.times_column(rotation, images[done]), shift))
    }

    if images.size > max_site_order { return none }
    total = matrix.add(total, images[done])
    done += 1
  }

  mean = matrix.divided_vector(total, images.size)
  operation.wrapped(matrix.add(point, matrix.row_times(mean, ruler.short_edges.edges)))
}
