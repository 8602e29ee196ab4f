// What a shift does to the phases of a class's reflections.

part proofs/phase

import ./class { ReflectionClass }
import ./matrix { Vector, exact_dot }
import ./operation { Point, steps_per_edge }

// Whether a shift changes a reflection's phase by whole waves.
pub spec fn is_in_phase(hkl: Vector, shift: Point) -> Bool {
  opaque

  exact_dot(hkl, shift) % steps_per_edge == 0
}

// Whether a reflection that all these shifts leave in phase is always left in phase by that one.
pub spec fn follows_from(shift: Point, shifts: [Point]) -> Bool {
  every hkl: Vector {
    is_in_phase(hkl, shift) or any each in shifts { not is_in_phase(hkl, each) }
  }
}

// Returns a shift that gives each reflection of the class the same phase as this one does. It
// depends only on those phases, so it's the same at any origin, and it's zero if they all are. For
// a zone, it's zero along the index that the name leaves out.
pub fn visible_part(shift: Point, reflections: ReflectionClass) -> Point {
  claim every hkl: Vector {
    if reflections.contains(hkl) { is_in_phase(hkl, result) == is_in_phase(hkl, shift) }
  }

  match reflections {
    :all => shift
    :zone(axis) => part_across(shift, axis)
    :row(first) => part_along(shift, first)
  }
}

fn part_across(shift: Point, axis: Vector) -> Point {
  claim every hkl: Vector {
    if exact_dot(hkl, axis) == 0 { is_in_phase(hkl, result) == is_in_phase(hkl, shift) }
  }

  steps = wrapped_dot(dual_of(axis), shift)
  across = operation.wrapped(matrix.add(shift, matrix.scaled(wrapped_product(axis, steps), -1)))
  prove every hkl: Vector {
    if exact_dot(hkl, axis) == 0 { is_in_phase(hkl, across) == is_in_phase(hkl, shift) }
  } by {
    phases_add(hkl, across, shift, axis, -steps)
  }

  across
}

fn part_along(shift: Point, first: Vector) -> Point {
  claim every hkl: Vector {
    if matrix.are_parallel(hkl, first) { is_in_phase(hkl, result) == is_in_phase(hkl, shift) }
  }

  // A reflection of the row is hkl·dual times the first, and so is its phase.
  wrapped_product(dual_of(first), wrapped_dot(first, shift))
}

// On very slanted axes, these products don't fit in 64 bits until whole edges are taken out.
fn wrapped_dot(v: Vector, shift: Point) -> Int {
  claim (result - exact_dot(v, shift)) % steps_per_edge == 0 and 0 <= result < steps_per_edge

  steps = i128(v[0]) * shift[0] + i128(v[1]) * shift[1] + i128(v[2]) * shift[2]
  Int(steps.floor_mod(steps_per_edge))
}

fn wrapped_product(v: Vector, steps: Int) -> Point {
  claim every i in 0..3 { (result[i] - steps * v[i]) % steps_per_edge == 0 }

  matrix.map(v, n => Int((i128(n) * steps).floor_mod(steps_per_edge)))
}

// Returns a vector whose dot product with this one is 1.
fn dual_of(v: Vector) -> Vector {
  claim exact_dot(result, v) == 1

  if class.dependent_index(v) is some(i) { return matrix.scaled(matrix.identity[i], v[i]) }

  (x, y) = bezout(v[0], v[1])
  (both, z) = bezout(x * v[0] + y * v[1], v[2])
  dual = [both * x, both * y, z]
  if matrix.dot(dual, v) != 1 { panic("a class's numbers have no common factor") }
  dual
}

// Returns x and y such that xa + yb is the greatest common divisor of a and b.
fn bezout(a: Int, b: Int) -> (Int, Int) {
  // This is Euclid's algorithm, with each remainder's own x and y beside it.
  var last = [a, 1, 0], next = [b, 0, 1]
  while next[0] != 0 {
    (last, next) = (next, matrix.add(last, matrix.scaled(next, -(last[0] / next[0]))))
  }

  if last[0] < 0 { (-last[1], -last[2]) } else { (last[1], last[2]) }
}

// Returns every sum of the shifts and their multiples. A reflection that they all leave in phase is
// left in phase by these too, and there's no other shift of which that's always so.
pub fn sums_of(shifts: [Point]) -> Set<Point> {
  claim every sum: Point {
    if result.has(sum) { follows_from(sum, shifts) }
  }

  var sums = Set<Point>.of([[0, 0, 0]])
  proof zero_follows(shifts)
  for shift in shifts {
    invariant every sum: Point {
      if sums.has(sum) { follows_from(sum, shifts) }
    }

    earlier = sums.keys()
    var multiple = shift
    while not sums.has(multiple) {
      invariant follows_from(multiple, shifts)
      invariant every sum: Point {
        if sums.has(sum) { follows_from(sum, shifts) }
      }

      for other in earlier {
        invariant every sum: Point {
          if sums.has(sum) { follows_from(sum, shifts) }
        }

        sums.add(added(other, multiple))
      }

      multiple = added(multiple, shift)
    }
  }

  sums
}

fn added(a: Point, b: Point) -> Point {
  claim every hkl: Vector {
    if is_in_phase(hkl, a) and is_in_phase(hkl, b) { is_in_phase(hkl, result) }
  }

  operation.wrapped(matrix.add(a, b))
}

// Drops each shift that's a sum of those that are left, beginning with the last.
pub fn without_sums(shifts: [Point]) -> List<Point> {
  claim every shift in shifts { follows_from(shift, result) }

  // Most are sums of earlier ones, and it's much quicker to leave those out first.
  var kept = List<Point>(), sums = sums_of([])
  for at, shift in shifts {
    invariant every sum: Point {
      if sums.has(sum) { follows_from(sum, kept) }
    }

    invariant every i in 0..at { follows_from(shifts[i], kept) }

    if sums.has(shift) { continue }
    kept.push(shift)
    sums = sums_of(kept)
  }

  for at in reverse 0..kept.size {
    others = kept[..at] + kept[at + 1..]
    if sums_of(others).has(kept[at]) { kept = others }
  }

  kept
}
