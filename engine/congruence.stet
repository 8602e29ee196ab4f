// The sums that a reflection's indices are tested by, such as `k+l=4n`.

part proofs/congruence

import ./class { ReflectionClass }
import ./matrix { Vector, exact_dot }
import ./operation { Point, steps_per_edge }
import ./phase { is_in_phase }

pub data Congruence { coefficients: Vector, divisor: Int } where divisor > 0

Congruence is Shown {
  fn text(self) -> Text { "{class.format_sum(@coefficients)}={@divisor}n" }
}

pub spec fn Congruence.holds(self, hkl: Vector) -> Bool {
  opaque

  exact_dot(@coefficients, hkl) % @divisor == 0
}

pub fn Congruence.allows(self, hkl: Vector) -> Bool {
  claim result == @holds(hkl)

  matrix.dot(@coefficients, hkl) % @divisor == 0
}

// Returns the congruence that allows just the reflections of the class that a shift leaves in
// phase. It's in the letters of the class's name, if the shift is a `phase.visible_part`.
pub fn for_shift(shift: Point, reflections: ReflectionClass) -> Congruence {
  claim every hkl: Vector {
    if reflections.contains(hkl) { result.holds(hkl) == is_in_phase(hkl, shift) }
  }

  match reflections {
    :row(first) => for_row(shift, first)
    :zone(axis) if class.dependent_index(axis) is none => simplest_in_zone(plain(shift), axis)
    else => plain(shift)
  }
}

fn plain(shift: Point) -> Congruence {
  claim every hkl: Vector { result.holds(hkl) == is_in_phase(hkl, shift) }

  unit = steps_per_edge.gcd(shift[0]).gcd(shift[1]).gcd(shift[2])
  whole = Congruence {
    coefficients: matrix.divided_vector(shift, unit),
    divisor: steps_per_edge / unit,
  }

  prove every hkl: Vector { whole.holds(hkl) == is_in_phase(hkl, shift) } by {
    units_cancel(hkl, whole, shift, unit)
  }

  whole.reduced()
}

// Takes multiples of the divisor from each coefficient, until it's as near zero as it can be.
fn Congruence.reduced(self) -> Congruence {
  claim every hkl: Vector { result.holds(hkl) == @holds(hkl) }

  below = (@divisor - 1) / 2
  multiples = matrix.map(@coefficients, n => (n + below).floor_div(@divisor))
  Congruence {
    ..self,
    coefficients: matrix.add(@coefficients, matrix.scaled(multiples, -@divisor)),
  }
}

// One index says how far along the row a reflection is.
fn for_row(shift: Point, first: Vector) -> Congruence {
  require first[0].gcd(first[1]).gcd(first[2]) == 1

  claim every hkl: Vector {
    if matrix.are_parallel(hkl, first) { result.holds(hkl) == is_in_phase(hkl, shift) }
  }

  free = class.free_index(first)
  steps = matrix.dot(first, shift)
  period = steps_per_edge / steps_per_edge.gcd(steps)
  found = Congruence { coefficients: matrix.identity[free], divisor: period * first[free].abs() }
  prove every hkl: Vector {
    if matrix.are_parallel(hkl, first) { found.holds(hkl) == is_in_phase(hkl, shift) }
  } by {
    one_index_decides(hkl, first, free, shift, steps, found)
  }

  found
}

// A zone's axis can be added to the coefficients without changing their sum for its reflections.
fn simplest_in_zone(given: Congruence, axis: Vector) -> Congruence {
  claim every hkl: Vector {
    if exact_dot(hkl, axis) == 0 { result.holds(hkl) == given.holds(hkl) }
  }

  var best = 0, best_rank = given.rank()
  for times in 1..given.divisor {
    rank = given.plus(axis, times).rank()
    if rank < best_rank { (best, best_rank) = (times, rank) }
  }

  given.plus(axis, best)
}

fn Congruence.plus(self, axis: Vector, times: Int) -> Congruence {
  claim every hkl: Vector {
    if exact_dot(hkl, axis) == 0 { result.holds(hkl) == @holds(hkl) }
  }

  Congruence {
    ..self,
    coefficients: matrix.add(@coefficients, matrix.scaled(axis, times)),
  }.reduced()
}

// How much a congruence is preferred, with the least first. The fields are compared in order. No
// two congruences tie, so a choice never depends on the order of the operations.
pub type Rank {
  largest: Int,
  total: Int,
  letters: Int,
  minus_signs: Int,
  // A bit for each term that has a minus sign, with the first term's highest.
  minus_places: Int,
  // A bit for each letter that's left out, with h's highest.
  missing_letters: Int,
  sizes: (Int, Int),
  negated_divisor: Int,
}

pub Rank is Ordered

pub fn Congruence.rank(self) -> Rank {
  var minus_places = 0, missing_letters = 0
  for n in @coefficients {
    if n != 0 {
      minus_places = 2 * minus_places + if n < 0 { 1 } else { 0 }
    }

    missing_letters = 2 * missing_letters + if n == 0 { 1 } else { 0 }
  }

  [h, k, l] = matrix.map(@coefficients, n => n.abs())
  Rank {
    largest: max(h, max(k, l)),
    total: h + k + l,
    letters: @coefficients.count(n => n != 0),
    minus_signs: @coefficients.count(n => n < 0),
    minus_places,
    missing_letters,
    sizes: (h, k),
    negated_divisor: -@divisor,
  }
}
