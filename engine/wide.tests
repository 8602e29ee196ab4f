fn gap(a: Wide, b: Wide) -> F64 { a.plus(b.times(Wide(-1.0))).rounded.abs() }

test "the cosines of round angles are right to 30 places" {
  (degrees, expected) = each((0.0, 1.0), (60.0, 0.5), (90.0, 0.0), (120.0, -0.5), (180.0, -1.0))
  expect gap(cosine(degrees), Wide(expected)) < 1e-30
}

test "the cosine of twice an angle follows from the angle's own, to 30 places" (share: u32) {
  degrees = 90.0 * F64(share) / 4_294_967_295.0
  half = cosine(degrees)
  expect gap(cosine(2.0 * degrees).plus(Wide(1.0)), half.times(half).times(Wide(2.0))) < 1e-30
}
