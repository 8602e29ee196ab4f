// The sums that a reflection's indices are tested by, such as `k+l=4n`.

import ./class { ReflectionClass }
import ./matrix { Vector }
import ./operation { Point, steps_per_edge }
import ./phase

pub data Congruence { coefficients: Vector, divisor: Int } where divisor > 0

Congruence is Shown {
  fn text(self) -> Text { "{class.sum_of(@coefficients)}={@divisor}n" }
}

pub fn Congruence.allows(self, hkl: Vector) -> Bool {
  matrix.dot(@coefficients, hkl) % @divisor == 0
}

// Returns the congruence that allows just the reflections of the class that a shift leaves in
// phase. It's in the letters of the class's name, if the shift is a `phase.visible_part`.
pub fn for_shift(shift: Point, reflections: ReflectionClass) -> Congruence {
  match reflections {
    :row(first) => for_row(shift, first)
    :zone(axis) if class.dependent_index(axis) is none => simplest_in_zone(plain(shift), axis)
    else => plain(shift)
  }
}

fn plain(shift: Point) -> Congruence {
  divisor = phase.order_of(shift)
  reduced(matrix.divided_vector(shift, steps_per_edge / divisor), divisor)
}

// Takes multiples of the divisor from each coefficient, until it's as near zero as it can be.
fn reduced(coefficients: Vector, divisor: Int) -> Congruence {
  require divisor > 0

  below = (divisor - 1) / 2
  Congruence {
    coefficients: matrix.map(coefficients, n => (n + below).floor_mod(divisor) - below),
    divisor,
  }
}

// One index says how far along the row a reflection is.
fn for_row(shift: Point, first: Vector) -> Congruence {
  free = class.free_index(first)
  period = steps_per_edge / steps_per_edge.gcd(matrix.dot(first, shift))
  Congruence { coefficients: matrix.identity[free], divisor: period * first[free].abs() }
}

// A zone's axis can be added to the coefficients without changing their sum for its reflections.
fn simplest_in_zone(given: Congruence, axis: Vector) -> Congruence {
  var best = given, best_rank = given.rank()
  for times in 1..given.divisor {
    rival = reduced(matrix.add(given.coefficients, matrix.scaled(axis, times)), given.divisor)
    rank = rival.rank()
    if rank < best_rank { (best, best_rank) = (rival, rank) }
  }

  best
}

// How much a congruence is preferred, with the least first. The fields are compared in order. No
// two congruences tie, so a choice never depends on the order of the operations.
pub type Rank {
  largest: Int,
  total: Int,
  letters: Int,
  minus_signs: Int,
  // A bit for each term that has a minus sign, with the first term's highest.
  minus_places: Int,
  // A bit for each letter that's left out, with h's highest.
  missing_letters: Int,
  sizes: (Int, Int),
  negated_divisor: Int,
}

pub Rank is Ordered

pub fn Congruence.rank(self) -> Rank {
  var minus_places = 0, missing_letters = 0
  for n in @coefficients {
    if n != 0 {
      minus_places = 2 * minus_places + if n < 0 { 1 } else { 0 }
    }

    missing_letters = 2 * missing_letters + if n == 0 { 1 } else { 0 }
  }

  [h, k, l] = matrix.map(@coefficients, n => n.abs())
  Rank {
    largest: max(h, max(k, l)),
    total: h + k + l,
    letters: @coefficients.count(n => n != 0),
    minus_signs: @coefficients.count(n => n < 0),
    minus_places,
    missing_letters,
    sizes: (h, k),
    negated_divisor: -@divisor,
  }
}
