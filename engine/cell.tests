const cube = Cell { a: 5.0, b: 5.0, c: 5.0, alpha: 90.0, beta: 90.0, gamma: 90.0 }

test "a metric gives back its cell's lengths and angles" {
  metric = Metric.of(Cell { a: 3.0, b: 4.0, c: 5.0, alpha: 80.0, beta: 95.0, gamma: 110.0 })
  [a, b, c] = matrix.identity
  expect [metric.length(a), metric.length(b), metric.length(c)] == [3.0, 4.0, 5.0]
  expect metric.angle(b, c).is_near(80.0, 1e-9)
  expect metric.angle(a, c).is_near(95.0, 1e-9)
  expect metric.angle(a, b).is_near(110.0, 1e-9)
}

test "an edge or an angle that no cell has is refused" {
  odd = each(0.0, -5.0, 1e300, F64.nan(), F64.infinity())
  expect Metric.of(Cell { ..cube, b: odd }) fails :bad_edge("b", _)
  expect Metric.of(Cell { ..cube, gamma: odd }) fails :bad_angle("gamma", _)
  expect Metric.of(Cell { ..cube, alpha: 180.0 }) fails :bad_angle("alpha", _)
}

test "angles that enclose no volume are refused" {
  (alpha, beta, gamma) = each((120.0, 120.0, 120.0), (30.0, 60.0, 90.0), (20.0, 20.0, 100.0))
  expect Metric.of(Cell { ..cube, alpha, beta, gamma }) fails :no_volume
}

test "the limits on edges and on flatness are where the notes put them" {
  expect Metric.of(Cell { ..cube, a: each(1e-6, 1e6) }) succeeds
  expect Metric.of(Cell { ..cube, a: each(0.99e-6, 1.01e6) }) fails :bad_edge("a", _)
  expect Metric.of(Cell { ..cube, gamma: 1.1e-6.to_degrees() }) succeeds
  expect Metric.of(Cell { ..cube, gamma: 0.9e-6.to_degrees() }) fails :no_volume
}

test "averaging evens out the edges that a rotation swaps" {
  swap = [[0, 1, 0], [1, 0, 0], [0, 0, 1]]
  metric = Metric.of(Cell { ..cube, a: 1.0, b: 7.0 }).averaged_over([matrix.identity, swap])
  expect metric == Metric.of(cube)
}

test "the short diagonal of a nearly flat cell has the length that 60 digits give" {
  flat = Cell { a: 1e5, b: 1e5, c: 1e5, alpha: 120.0, beta: 120.0, gamma: 119.9999999999 }
  expect Metric.of(flat).length([1, 1, 1]).is_near(0.17386928681525018, 1e-15)
}
