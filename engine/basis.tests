import ./cell { Cell }

test "a slanted description of a box is undone" {
  metric = Metric.of(Cell { a: 3.0, b: 4.0, c: 5.0, alpha: 90.0, beta: 90.0, gamma: 90.0 })
  edges = shortened([[1, 700, 0], [3, 2101, 9], [0, 0, 1]], metric)
  expect edges.map(edge => metric.length(edge)) == [3.0, 4.0, 5.0]
}

test "a short diagonal is found when no pair of edges can be shortened" {
  metric = Metric.of(Cell { a: 9.0, b: 9.0, c: 9.0, alpha: 119.0, beta: 119.0, gamma: 119.0 })
  expect shortened(matrix.identity, metric)[0] == [1, 1, 1]
}

test "edges of equal length are kept as they were given" {
  metric = Metric.of(Cell { a: 3.1, b: 3.1, c: 5.0, alpha: 90.0, beta: 90.0, gamma: 120.0 })
  expect shortened(matrix.identity, metric) == matrix.identity
}

test "a cell that's too slanted to shorten is refused" {
  metric = Metric.of(Cell { a: 1.0, b: 1e6, c: 5.0, alpha: 90.0, beta: 90.0, gamma: 30.0 })
  expect shortened(matrix.identity, metric) fails :too_skewed
}

test "a basis knows the old edges in terms of the new" {
  face_centered = Basis.new([[0, 2, 2], [2, 0, 2], [2, 2, 0]], 4)
  expect face_centered.inverse == [[-1, 1, 1], [1, -1, 1], [1, 1, -1]]
}

test "a basis spans its own lattice, and neither a finer nor a coarser one" {
  half = steps_per_edge / 2
  face_centered = Basis.new([[0, 2, 2], [2, 0, 2], [2, 2, 0]], 4)
  points: List<Point> = [[0, 0, 0], [0, half, half], [half, 0, half], [half, half, 0]]
  expect face_centered.spans(points)
  expect not face_centered.spans(points + [[half, half, half]])
  expect not face_centered.spans(points[..3])
}
