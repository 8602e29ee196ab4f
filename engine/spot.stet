// Reads an atom's typed coordinates as an exact point, without losing the digits that are finer.

import ./matrix { Triple }
import ./operation { Operation, Point, input_step, steps_per_edge }

// Where an atom is, as the nearest point and the steps that are left over. Those never show in its
// sites, but they can decide whether a copy is within `merge_distance`.
pub data Spot { point: Point, rest: Triple }

// Returns the spot at these fractional coordinates, or none if one isn't finite.
pub fn spot_at(position: [F64; 3]) -> Spot? {
  scale = F64(steps_per_edge / input_step)
  var steps = [0, 0, 0], rest = [0.0; 3]
  for axis, coordinate in position {
    count = coordinate.floor_mod(1.0) * scale
    steps[axis] = input_step * try count.round().to_int()

    // A float that's as near to a point as it can be, such as 0.97, means that point.
    left = count - count.round()
    if left.abs() > F64.epsilon() * max(count, coordinate.abs() * scale) {
      rest[axis] = F64(input_step) * left
    }
  }

  Spot { point: operation.wrapped(steps), rest }
}

// Returns the spot once it's moved to this point's mirrors and axes, which keeps just the part of
// its rest that lies along them.
pub fn Spot.moved_to(self, point: Point, operations: [Operation]) -> Spot {
  if @rest == [0.0; 3] { return Spot { point, rest: @rest } }

  fixing = operations.filter(op => op.apply(point) == point)
  total = matrix.map([0, 1, 2], axis => fixing.sum(op => @turned_rest(op)[axis]))
  Spot { point, rest: matrix.map(total, steps => steps / F64(fixing.size)) }
}

pub fn Spot.turned_rest(self, op: Operation) -> Triple {
  matrix.triple_times(@rest, matrix.map(matrix.transposed(op.rotation), matrix.floats))
}
