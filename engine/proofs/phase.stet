// Why whole edges, and the parts of a shift that a class can't see, change no phase.

part of phase

proof fn zero_follows(shifts: [Point]) { claim follows_from([0, 0, 0], shifts) }

// If one shift is a + times·b, give or take whole edges, then so is its phase.
proof fn phases_add(hkl: Vector, sum: Vector, a: Vector, b: Vector, times: Int) {
  require every i in 0..3 { (sum[i] - a[i] - times * b[i]) % steps_per_edge == 0 }

  claim (exact_dot(hkl, sum) - exact_dot(hkl, a) - times * exact_dot(hkl, b)) % steps_per_edge == 0
}
