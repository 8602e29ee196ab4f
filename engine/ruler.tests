import ./samples { Slants, cell_of, slanted_edges }

// No lattices are packed closer than these, so none makes the short way round harder to find.
test "the ruler is right about any distance that could merge" (slants: Slants, way: [i8; 3]) {
  own = Metric.of(
    each(cell_of(3.0, 3.0, 3.0, 60.0, 60.0, 60.0), cell_of(3.0, 3.0, 3.0, gamma: 120.0))
  )
  edges = slanted_edges(slants)
  ruler = Ruler.new(own.with_edges(edges, 1), matrix.identity)
  direction: Vector = [way[0], way[1], 2 * Int(way[2]) + 1]
  furthest = 3.0 / min_repeat_per_merge_distance
  scale =
    (furthest / own.length(direction) * F64(steps_per_edge)).to_int() else panic("it's finite")
  far = operation.wrapped(matrix.row_times(matrix.scaled(direction, scale), matrix.adjugate(edges)))
  for shift in [far, operation.wrapped(matrix.scaled(far, -1))] {
    step = Operation { rotation: matrix.identity, shift }
    expect ruler.distance_to_near_copy(Spot { point: [0, 0, 0], rest: [0.0; 3] }, step)
      .is_near(furthest, 1e-6)
    expect ruler.distance_to_near_copy(Spot { point: far, rest: [0.0; 3] }, step)
      .is_near(furthest, 1e-6)
  }
}
