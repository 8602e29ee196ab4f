// Why whole edges, and the parts of a shift that a class can't see, change no phase.

part of phase

proof fn zero_follows(shifts: [Point]) { claim follows_from([0, 0, 0], shifts) }

// If one shift is a + times·b, give or take whole edges, then so is its phase.
proof fn phases_add(hkl: Vector, sum: Vector, a: Vector, b: Vector, times: Int) {
  require every i in 0..3 { (sum[i] - a[i] - times * b[i]) % steps_per_edge == 0 }

  claim (exact_dot(hkl, sum) - exact_dot(hkl, a) - times * exact_dot(hkl, b)) % steps_per_edge == 0

  x = (sum[0] - a[0] - times * b[0]) / steps_per_edge
  y = (sum[1] - a[1] - times * b[1]) / steps_per_edge
  z = (sum[2] - a[2] - times * b[2]) / steps_per_edge
  prove exact_dot(hkl, sum) - exact_dot(hkl, a) - times * exact_dot(hkl, b)
    == (hkl[0] * x + hkl[1] * y + hkl[2] * z) * steps_per_edge
}

// A row's reflection is hkl·dual times its first, and so is its phase.
proof fn first_decides_row(
  hkl: Vector,
  first: Vector,
  dual: Vector,
  shift: Point,
  steps: Int,
  along: Point,
) {
  require matrix.are_parallel(hkl, first), exact_dot(dual, first) == 1
  require (steps - exact_dot(first, shift)) % steps_per_edge == 0
  require every i in 0..3 { (along[i] - steps * dual[i]) % steps_per_edge == 0 }

  claim is_in_phase(hkl, along) == is_in_phase(hkl, shift)

  times = exact_dot(hkl, dual)
  prove every i in 0..3 { hkl[i] * exact_dot(dual, first) == times * first[i] }
  prove exact_dot(hkl, shift) == times * exact_dot(first, shift)
  phases_add(hkl, along, [0, 0, 0], dual, steps)
  edges = (steps - exact_dot(first, shift)) / steps_per_edge
  prove steps * times - exact_dot(hkl, shift) == edges * times * steps_per_edge
}
