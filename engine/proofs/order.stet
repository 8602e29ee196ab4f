// Why a determinant and two traces decide whether a matrix has finite order.
//
// Each entry of the powers follows one recurrence, whose coefficients are those three numbers. For
// a crystal's rotation it repeats after twelve steps. For any other matrix, some quantity never
// falls and does rise, so the powers can't come back to where they began.

part of order

spec fn diagonal_sum(r: Matrix) -> Int { r[0][0] + r[1][1] + r[2][2] }

// The trace of the adjugate.
spec fn minor_sum(r: Matrix) -> Int {
  r[1][1] * r[2][2]
    - r[1][2] * r[2][1]
    + r[2][2] * r[0][0]
    - r[2][0] * r[0][2]
    + r[0][0] * r[1][1]
    - r[0][1] * r[1][0]
}

// The Cayley-Hamilton theorem.
proof fn recurrence(r: Matrix, n: Int, i: Axis, j: Axis) {
  require n >= 0

  claim power(r, n + 3, i, j)
      == diagonal_sum(r) * power(r, n + 2, i, j)
        - minor_sum(r) * power(r, n + 1, i, j)
        + volume_of(r) * power(r, n, i, j) by {
    unfold power(r, n + 3, i, j) 3
  }
}

proof fn first_powers(r: Matrix) {
  claim every i: Axis {
    every j: Axis {
      power(r, 0, i, j) == (if i == j { 1 } else { 0 })
        and power(r, 1, i, j) == r[i][j]
        and power(r, 2, i, j) == r[i][0] * r[0][j] + r[i][1] * r[1][j] + r[i][2] * r[2][j]
    }
  }
}

proof fn period_carries_on(r: Matrix, n: Int, more: Int, i: Axis, j: Axis) {
  require n >= 0, more >= 0, is_identity_after(r, n)
  decreases more

  claim power(r, n + more, i, j) == power(r, more, i, j)

  if more == 0 { return }
  period_carries_on(r, n, more - 1, 0, j)
  period_carries_on(r, n, more - 1, 1, j)
  period_carries_on(r, n, more - 1, 2, j)
}

spec fn power_volume(r: Matrix, n: Int) -> Int {
  power(r, n, 0, 0) * (
    power(r, n, 1, 1) * power(r, n, 2, 2) - power(r, n, 1, 2) * power(r, n, 2, 1)
  )
    + power(r, n, 0, 1) * (
      power(r, n, 1, 2) * power(r, n, 2, 0) - power(r, n, 1, 0) * power(r, n, 2, 2)
    )
    + power(r, n, 0, 2) * (
      power(r, n, 1, 0) * power(r, n, 2, 1) - power(r, n, 1, 1) * power(r, n, 2, 0)
    )
}

proof fn period_keeps_volume(r: Matrix, n: Int) {
  require n >= 1, is_identity_after(r, n)

  claim volume_of(r).abs() == 1

  prove power_volume(r, n) == volume_of(r) * power_volume(r, n - 1)
  prove power_volume(r, n) == 1
}

// Whether these are the coefficients of a turn by 120, 90 or 60 degrees.
spec fn is_plain_turn(turn: Int, minors: Int) -> Bool { turn == minors and 0 <= turn <= 2 }

// For any other coefficients, this never falls from three terms of the recurrence to the next
// three.
spec fn drift(turn: Int, minors: Int, a: Int, b: Int, c: Int) -> Int {
  opaque

  if turn != minors {
    (turn - minors) * (2 * (a * b + b * c + a * c) - (turn + minors) * b * b)
  } else if turn == 3 and c - b == b - a {
    a * (b - a)
  } else {
    (c - b) * (c - b) - (b - a) * (b - a)
  }
}

// Whether three terms are those of an inversion, a half turn or the identity.
spec fn is_steady(turn: Int, minors: Int, b: Int, c: Int, d: Int) -> Bool {
  if turn != minors { c == -b } else if turn == -1 { d == b } else { c == b }
}

proof fn drift_rises(turn: Int, minors: Int, a: Int, b: Int, c: Int, d: Int) {
  require not is_plain_turn(turn, minors), d == turn * c - minors * b + a

  claim drift(turn, minors, a, b, c) <= drift(turn, minors, b, c, d)
  claim drift(turn, minors, a, b, c) < drift(turn, minors, b, c, d)
    or is_steady(turn, minors, b, c, d)

  rise = drift(turn, minors, b, c, d) - drift(turn, minors, a, b, c)
  if turn != minors {
    root = (turn - minors) * (b + c)
    prove rise == root * root
  } else if turn == 3 and c - b == b - a {
    // A shear adds the same amount each time.
    prove rise == (b - a) * (b - a)
  } else {
    (bend, spread) = (d - c - b + a, (turn + 1) * (turn - 3))
    prove 2 * rise == bend * bend + spread * ((c - b) * (c - b))

    // The spread is never negative, so neither is the rise.
    prove spread > 0 or turn == -1 or turn == 3
    square_is_positive(bend)
    if spread > 0 { mul_monotonic(1, spread, (c - b) * (c - b)) }
  }
}

proof fn square_is_positive(x: Int) { claim x == 0 or x * x > 0 }

// The drift of an entry of the powers, with any inversion taken out.
spec fn drift_at(r: Matrix, n: Int, i: Axis, j: Axis) -> Int {
  opaque

  hand = volume_of(r)
  drift(
    hand * diagonal_sum(r),
    minor_sum(r),
    power(r, n, i, j),
    hand * power(r, n + 1, i, j),
    power(r, n + 2, i, j),
  )
}

proof fn powers_drift(r: Matrix, n: Int, i: Axis, j: Axis) {
  require n >= 0,
    volume_of(r).abs() == 1,
    not is_plain_turn(volume_of(r) * diagonal_sum(r), minor_sum(r))

  claim drift_at(r, n, i, j) <= drift_at(r, n + 1, i, j)
  claim drift_at(r, n, i, j) < drift_at(r, n + 1, i, j)
    or is_steady(
      volume_of(r) * diagonal_sum(r),
      minor_sum(r),
      volume_of(r) * power(r, n + 1, i, j),
      power(r, n + 2, i, j),
      volume_of(r) * power(r, n + 3, i, j),
    )

  (hand, minors) = (volume_of(r), minor_sum(r))
  turn = hand * diagonal_sum(r)
  (a, b, c, d) =
    (power(r, n, i, j), power(r, n + 1, i, j), power(r, n + 2, i, j), power(r, n + 3, i, j))
  recurrence(r, n, i, j)
  without_inversion(hand, diagonal_sum(r), minors, a, b, c, d)
  drift_rises(turn, minors, a, hand * b, c, hand * d)
}

proof fn without_inversion(hand: Int, sum: Int, minors: Int, a: Int, b: Int, c: Int, d: Int) {
  require hand.abs() == 1, d == sum * c - minors * b + hand * a

  claim hand * d == hand * sum * c - minors * (hand * b) + a
  claim drift(hand * sum, minors, hand * b, c, hand * d)
    == drift(hand * sum, minors, b, hand * c, d)
}

proof fn drift_never_falls(r: Matrix, n: Int, i: Axis, j: Axis) {
  require n >= 0,
    volume_of(r).abs() == 1,
    not is_plain_turn(volume_of(r) * diagonal_sum(r), minor_sum(r))
  decreases n

  claim drift_at(r, 0, i, j) <= drift_at(r, n, i, j)

  if n == 0 { return }
  drift_never_falls(r, n - 1, i, j)
  powers_drift(r, n - 1, i, j)
}

// After a whole period the drift is what it was at first, so its last step didn't rise.
proof fn period_is_steady(r: Matrix, n: Int, i: Axis, j: Axis) {
  require n >= 1, is_identity_after(r, n)
  require volume_of(r).abs() == 1, not is_plain_turn(volume_of(r) * diagonal_sum(r), minor_sum(r))

  claim is_steady(
    volume_of(r) * diagonal_sum(r),
    minor_sum(r),
    volume_of(r) * power(r, 0, i, j),
    power(r, 1, i, j),
    volume_of(r) * power(r, 2, i, j),
  )

  period_carries_on(r, n, 1, i, j)

  // The drift is made of three terms, and all three have come round again.
  prove drift_at(r, n, i, j) == drift_at(r, 0, i, j)
  drift_never_falls(r, n - 1, i, j)
  powers_drift(r, n - 1, i, j)
}

spec fn is_crystallographic(r: Matrix) -> Bool {
  (turn, minors) = (volume_of(r) * diagonal_sum(r), minor_sum(r))
  volume_of(r).abs() == 1
    and turn == minors
    and (0 <= turn <= 2 or ((turn == -1 or turn == 3) and is_identity_after(r, 2)))
}

proof fn period_is_crystallographic(r: Matrix, n: Int) {
  require n >= 1, is_identity_after(r, n)

  claim is_crystallographic(r)

  period_keeps_volume(r, n)
  (hand, minors) = (volume_of(r), minor_sum(r))
  turn = hand * diagonal_sum(r)
  if is_plain_turn(turn, minors) { return }
  prove every i: Axis {
    every j: Axis {
      is_steady(turn, minors, hand * power(r, 0, i, j), power(r, 1, i, j), hand * power(r, 2, i, j))
    }
  } by {
    period_is_steady(r, n, i, j)
  }

  first_powers(r)
  if turn != minors {
    prove r == matrix.diagonal(-hand)
  } else if turn != -1 {
    prove r == matrix.diagonal(hand)
  }
}

proof fn twelve_is_a_period(r: Matrix, i: Axis, j: Axis) {
  require is_crystallographic(r)

  claim power(r, 12, i, j) == power(r, 0, i, j)

  if is_identity_after(r, 2) {
    prove every n in 0..11 { power(r, 2 + n, i, j) == power(r, n, i, j) } by {
      period_carries_on(r, 2, n, i, j)
    }

    return
  }

  terms = range_list(0, 13).map(n => power(r, n, i, j))
  (hand, turn) = (volume_of(r), minor_sum(r))
  prove diagonal_sum(r) == hand * turn
  prove every n in 0..10 {
    terms[n + 3] == hand * turn * terms[n + 2] - turn * terms[n + 1] + hand * terms[n]
  } by {
    recurrence(r, n, i, j)
  }

  plain_turn_repeats(hand, turn, terms)
}

proof fn plain_turn_repeats(hand: Int, turn: Int, terms: [Int]) {
  require hand.abs() == 1, 0 <= turn <= 2, terms.size == 13
  require every n in 0..10 {
    terms[n + 3] == hand * turn * terms[n + 2] - turn * terms[n + 1] + hand * terms[n]
  }

  claim terms[12] == terms[0] by { cases turn }
}

proof fn eigenvalues_decide(r: Matrix) {
  claim if is_crystallographic(r) { is_periodic(r) } else { is_endless(r) }

  if is_crystallographic(r) {
    prove every i: Axis {
      every j: Axis { power(r, 12, i, j) == power(r, 0, i, j) }
    } by {
      twelve_is_a_period(r, i, j)
    }
  } else {
    prove every n: Int {
      if n >= 1 and is_identity_after(r, n) { false }
    } by {
      period_is_crystallographic(r, n)
    }
  }
}
