// Decides whether repeating a rotation ever brings back the identity.

part proofs/order

import ./matrix { Axis, Matrix, volume_of }

// Whether some power of this matrix is the identity, as it is for every rotation, mirror and
// inversion of a crystal. The powers themselves could overflow, so this goes by the eigenvalues.
pub fn has_finite_order(rotation: Matrix) -> Bool {
  require matrix.is_small(rotation)

  claim if result { is_periodic(rotation) } else { is_endless(rotation) }

  proof eigenvalues_decide(rotation)
  proof first_powers(rotation)
  hand = matrix.determinant(rotation)
  if hand.abs() != 1 { return false }

  // Without its inversion, a turn by an angle has the trace 1 + 2 cos(angle), and so has its
  // inverse.
  turn = hand * matrix.trace_of(rotation)
  if matrix.trace_of(matrix.adjugate(rotation)) != turn { return false }
  match turn {
    // Turns of 120, 90 and 60 degrees have three different eigenvalues, which rules out a shear.
    0 | 1 | 2 => true
    -1 | 3 => matrix.product(rotation, rotation) == matrix.identity
    else => false
  }
}

// Whether twelve repeats bring back the identity, as they do for the orders 1, 2, 3, 4 and 6.
pub spec fn is_periodic(rotation: Matrix) -> Bool {
  opaque

  is_identity_after(rotation, 12)
}

pub proof fn identity_is_periodic() { claim is_periodic(matrix.identity) }

// Whether no number of repeats does.
pub spec fn is_endless(rotation: Matrix) -> Bool {
  opaque

  every n: Int { n < 1 or not is_identity_after(rotation, n) }
}

// Whether a matrix is rⁿ.
pub spec fn is_power(m: Matrix, r: Matrix, n: Int) -> Bool {
  opaque

  every i: Axis {
    every j: Axis { m[i][j] == power(r, n, i, j) }
  }
}

pub proof fn powers_begin(r: Matrix) { claim is_power(matrix.identity, r, 0) }

pub proof fn powers_go_on(r: Matrix, n: Int, last: Matrix, next: Matrix) {
  require n >= 0, is_power(last, r, n), matrix.is_product(next, r, last)

  claim is_power(next, r, n + 1)
  claim if is_periodic(r) and n == 11 { next == matrix.identity }
}

spec fn is_identity_after(r: Matrix, n: Int) -> Bool {
  every i: Axis {
    every j: Axis { power(r, n, i, j) == power(r, 0, i, j) }
  }
}

// The entry of rⁿ in row i and column j.
spec fn power(r: Matrix, n: Int, i: Axis, j: Axis) -> Int {
  opaque

  if n <= 0 {
    return if i == j { 1 } else { 0 }
  }

  r[i][0] * power(r, n - 1, 0, j)
    + r[i][1] * power(r, n - 1, 1, j)
    + r[i][2] * power(r, n - 1, 2, j)
}
