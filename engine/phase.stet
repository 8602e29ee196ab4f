// What a shift does to the phases of a class's reflections.

import ./class { ReflectionClass }
import ./matrix { Vector }
import ./operation { Point, steps_per_edge }

// Returns a shift that gives each reflection of the class the same phase as this one does. It
// depends only on those phases, so it's the same at any origin, and it's zero if they all are. For
// a zone, it's zero along the index that the name leaves out.
pub fn visible_part(shift: Point, reflections: ReflectionClass) -> Point {
  match reflections {
    :all => shift
    :zone(axis) => {
      along = wrapped_product(axis, wrapped_dot(dual_of(axis), shift))
      operation.wrapped(matrix.add(shift, matrix.scaled(along, -1)))
    }
    :row(first) => wrapped_product(dual_of(first), wrapped_dot(first, shift))
  }
}

// On very slanted axes, these products don't fit in 64 bits until whole edges are taken out.
fn wrapped_dot(v: Vector, shift: Point) -> Int {
  steps = i128(v[0]) * shift[0] + i128(v[1]) * shift[1] + i128(v[2]) * shift[2]
  Int(steps.floor_mod(steps_per_edge))
}

fn wrapped_product(v: Vector, steps: Int) -> Point {
  matrix.map(v, n => Int((i128(n) * steps).floor_mod(steps_per_edge)))
}

// Returns a vector whose dot product with this one is 1.
fn dual_of(v: Vector) -> Vector {
  if class.dependent_index(v) is some(i) { return matrix.scaled(matrix.identity[i], v[i]) }

  (x, y) = bezout(v[0], v[1])
  (both, z) = bezout(x * v[0] + y * v[1], v[2])
  dual = [both * x, both * y, z]
  if matrix.dot(dual, v) != 1 { panic("a class's numbers have no common factor") }
  dual
}

// Returns x and y such that xa + yb is the greatest common divisor of a and b.
fn bezout(a: Int, b: Int) -> (Int, Int) {
  // This is Euclid's algorithm, with each remainder's own x and y beside it.
  var last = [a, 1, 0], next = [b, 0, 1]
  while next[0] != 0 {
    (last, next) = (next, matrix.add(last, matrix.scaled(next, -(last[0] / next[0]))))
  }

  if last[0] < 0 { (-last[1], -last[2]) } else { (last[1], last[2]) }
}

// Returns the number of times that a shift has to be repeated to make whole edges.
pub fn order_of(shift: Point) -> Int {
  steps_per_edge / steps_per_edge.gcd(shift[0]).gcd(shift[1]).gcd(shift[2])
}

// Returns every sum of the shifts and their multiples. A reflection that they all leave in phase is
// left in phase by these too, and there's no other shift of which that's always so.
pub fn sums_of(shifts: [Point]) -> Set<Point> {
  var sums = Set<Point>.of([[0, 0, 0]])
  for shift in shifts {
    earlier = sums.keys()
    var multiple = shift
    while not sums.has(multiple) {
      for sum in earlier { sums.add(operation.wrapped(matrix.add(sum, multiple))) }
      multiple = operation.wrapped(matrix.add(multiple, shift))
    }
  }

  sums
}

// Drops each shift that's a sum of those that are left, beginning with the last.
pub fn without_sums(shifts: [Point]) -> List<Point> {
  // Most are sums of earlier ones, and it's much quicker to leave those out first.
  var kept = List<Point>(), sums = sums_of([])
  for shift in shifts {
    if sums.has(shift) { continue }
    kept.push(shift)
    sums = sums_of(kept)
  }

  for at in reverse 0..kept.size {
    others = kept[..at] + kept[at + 1..]
    if sums_of(others).has(kept[at]) { kept = others }
  }

  kept
}
