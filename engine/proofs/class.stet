// What lies at right angles to three vectors, by whether they span a solid, a plane or a line.

part of class

spec fn is_normal(hkl: Vector, a: Vector, b: Vector, c: Vector) -> Bool {
  exact_dot(hkl, a) == 0 and exact_dot(hkl, b) == 0 and exact_dot(hkl, c) == 0
}

spec fn is_cross(v: Vector, a: Vector, b: Vector) -> Bool {
  v[0] == a[1] * b[2] - a[2] * b[1]
    and v[1] == a[2] * b[0] - a[0] * b[2]
    and v[2] == a[0] * b[1] - a[1] * b[0]
}

// Whether a reflection can't tell the two vectors apart, as a zone's axis or as a row.
spec fn is_same_line(hkl: Vector, u: Vector, v: Vector) -> Bool {
  (exact_dot(hkl, u) == 0) == (exact_dot(hkl, v) == 0)
    and are_parallel(hkl, u) == are_parallel(hkl, v)
}

proof fn scaling_keeps_line(hkl: Vector, long: Vector, short: Vector, factor: Int) {
  require factor != 0, every i in 0..3 { long[i] == factor * short[i] }

  claim is_same_line(hkl, long, short)
}

proof fn parallels_share_normals(u: Vector, v: Vector, normal: Vector) {
  require are_parallel(u, v), v != [0, 0, 0], exact_dot(v, normal) == 0

  claim exact_dot(u, normal) == 0

  prove every i in 0..3 { v[i] * exact_dot(u, normal) == u[i] * exact_dot(v, normal) }
}

proof fn normal_of_solid(hkl: Vector, a: Vector, b: Vector, c: Vector) {
  require matrix.volume_of([a, b, c]) != 0

  claim is_normal(hkl, a, b, c) == (hkl == [0, 0, 0])

  cramers_rule(hkl, a, b, c, 0, 1, 2)
  cramers_rule(hkl, a, b, c, 1, 2, 0)
  cramers_rule(hkl, a, b, c, 2, 0, 1)
}

proof fn cramers_rule(hkl: Vector, a: Vector, b: Vector, c: Vector, i: Axis, j: Axis, k: Axis) {
  require j == (i + 1) % 3, k == (i + 2) % 3

  claim hkl[i] * matrix.volume_of([a, b, c])
    == exact_dot(hkl, a) * (b[j] * c[k] - b[k] * c[j])
      + exact_dot(hkl, b) * (c[j] * a[k] - c[k] * a[j])
      + exact_dot(hkl, c) * (a[j] * b[k] - a[k] * b[j])
}

proof fn normal_is_along_cross(hkl: Vector, a: Vector, b: Vector, v: Vector) {
  require is_cross(v, a, b), exact_dot(hkl, a) == 0, exact_dot(hkl, b) == 0

  claim are_parallel(hkl, v)
}

proof fn normal_of_plane(hkl: Vector, a: Vector, b: Vector, c: Vector, v: Vector) {
  require matrix.volume_of([a, b, c]) == 0, v != [0, 0, 0]
  require is_cross(v, a, b) or is_cross(v, a, c) or is_cross(v, b, c)

  claim is_normal(hkl, a, b, c) == are_parallel(hkl, v)

  // The cross product is at right angles to all three, and only its line is at right angles to both
  // of the two that it comes from.
  if are_parallel(hkl, v) {
    parallels_share_normals(hkl, v, a)
    parallels_share_normals(hkl, v, b)
    parallels_share_normals(hkl, v, c)
  } else if is_normal(hkl, a, b, c) {
    if is_cross(v, a, b) { normal_is_along_cross(hkl, a, b, v) }
    if is_cross(v, a, c) { normal_is_along_cross(hkl, a, c, v) }
    if is_cross(v, b, c) { normal_is_along_cross(hkl, b, c, v) }
  }
}

proof fn normal_of_line(hkl: Vector, a: Vector, b: Vector, c: Vector, v: Vector) {
  require are_parallel(a, b), are_parallel(a, c), are_parallel(b, c)
  require v != [0, 0, 0], v == a or v == b or v == c

  claim is_normal(hkl, a, b, c) == (exact_dot(hkl, v) == 0)

  if exact_dot(hkl, v) == 0 {
    parallels_share_normals(a, v, hkl)
    parallels_share_normals(b, v, hkl)
    parallels_share_normals(c, v, hkl)
  }
}
