import ./matrix

test "finite order agrees with taking powers, for every matrix of -1, 0 and 1" {
  for code in 0..19_683 {
    var rotation = matrix.identity
    for at in 0..9 { rotation[at / 3][at % 3] = code / 3.pow(at) % 3 - 1 }

    var power = matrix.identity
    for _ in 0..12 { power = matrix.product(power, rotation) }
    expect has_finite_order(rotation) == (power == matrix.identity)
  }
}

test "finite order is judged without overflow at the largest coefficients" {
  large = matrix.max_entry
  expect has_finite_order([[-1, large, 0], [0, 1, 0], [0, 0, 1]])
  expect not has_finite_order([[large, large - 1, 0], [1, 1, 0], [0, 0, 1]])
  expect not has_finite_order([
    [large, large, -large],
    [large, -large, large],
    [-large, large, large],
  ])
}
