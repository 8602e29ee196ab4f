// The arithmetic of divisors behind each way of writing a congruence.

part of congruence

proof fn factor_cancels(n: Int, divisor: Int, factor: Int) {
  require divisor != 0, factor != 0

  claim (n * factor % (divisor * factor) == 0) == (n % divisor == 0)
}

proof fn units_cancel(hkl: Vector, whole: Congruence, shift: Point, unit: Int) {
  require whole.divisor * unit == steps_per_edge,
    every i in 0..3 { whole.coefficients[i] * unit == shift[i] }

  claim whole.holds(hkl) == is_in_phase(hkl, shift)

  // Both the phase and a whole wave are multiples of the unit.
  factor_cancels(exact_dot(whole.coefficients, hkl), whole.divisor, unit)
}

// Euclid's algorithm, for numbers that aren't negative.
spec fn euclid(a: Int, b: Int) -> Int {
  require a >= 0, b >= 0
  decreases b

  claim result >= 0 and (result > 0 or (a == 0 and b == 0))
  claim result == 0 or (a % result == 0 and b % result == 0)

  if b == 0 { a } else { euclid(b, a % b) }
}

proof fn euclid_keeps_multiples(n: Int, a: Int, b: Int, divisor: Int) {
  require a >= 0, b >= 0, divisor != 0, n * a % divisor == 0, n * b % divisor == 0
  decreases b

  claim n * euclid(a, b) % divisor == 0

  if b == 0 { return }
  euclid_keeps_multiples(n, b, a % b, divisor)
}

// Whatever divides both na and nb divides n times their greatest common divisor.
proof fn gcd_keeps_multiples(n: Int, a: Int, b: Int, common: Int, divisor: Int) {
  require divisor != 0, n * a % divisor == 0, n * b % divisor == 0
  require Int.min_value() < a <= Int.max_value(),
    Int.min_value() < b <= Int.max_value(),
    common == a.gcd(b)

  claim n * common % divisor == 0

  if a == 0 and b == 0 { return }
  euclid_keeps_multiples(n, a.abs(), b.abs(), divisor)
  least = euclid(a.abs(), b.abs())
  prove a % least == 0 and b % least == 0
  prove common % least == 0
}

// A row has only whole multiples of its first reflection, since that has no common factor.
proof fn row_has_multiples(hkl: Vector, first: Vector, free: matrix.Axis) {
  require every n in first { n > Int.min_value() }
  require matrix.are_parallel(hkl, first),
    first[0].gcd(first[1]).gcd(first[2]) == 1,
    first[free] != 0

  claim every i in 0..3 { hkl[i] == hkl[free] / first[free] * first[i] }

  prove every i in 0..3 { hkl[free] * first[i] == hkl[i] * first[free] }

  gcd_keeps_multiples(hkl[free], first[0], first[1], first[0].gcd(first[1]), first[free])
  gcd_keeps_multiples(hkl[free], first[0].gcd(first[1]), first[2], 1, first[free])
  times = hkl[free] / first[free]
  prove every i in 0..3 { (hkl[i] - times * first[i]) * first[free] == 0 }
}

// A phase comes back to whole waves after just the multiples of its period.
proof fn period_decides(times: Int, steps: Int, period: Int) {
  require Int.min_value() < steps <= Int.max_value(),
    period == steps_per_edge / steps_per_edge.gcd(steps)

  claim period > 0 and (times * steps % steps_per_edge == 0) == (times % period == 0)

  unit = steps_per_edge.gcd(steps)
  factor_cancels(times, period, unit)
  if times * steps % steps_per_edge == 0 {
    gcd_keeps_multiples(times, steps_per_edge, steps, unit, steps_per_edge)
  }
}

proof fn one_index_decides(
  hkl: Vector,
  first: Vector,
  free: matrix.Axis,
  shift: Point,
  steps: Int,
  found: Congruence,
) {
  require every n in first { n > Int.min_value() }
  require matrix.are_parallel(hkl, first),
    first[0].gcd(first[1]).gcd(first[2]) == 1,
    first[free] != 0
  require steps == exact_dot(first, shift), Int.min_value() < steps <= Int.max_value()
  require found.coefficients == matrix.identity[free]
  require found.divisor == steps_per_edge / steps_per_edge.gcd(steps) * first[free].abs()

  claim found.holds(hkl) == is_in_phase(hkl, shift)

  (times, period) = (hkl[free] / first[free], steps_per_edge / steps_per_edge.gcd(steps))
  row_has_multiples(hkl, first, free)
  prove exact_dot(hkl, shift) == times * steps
  period_decides(times, steps, period)
  prove exact_dot(found.coefficients, hkl) == times * first[free]
  factor_cancels(times, period, first[free])
}
