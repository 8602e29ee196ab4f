// Compares which operations fit a cell with how much they strain it.

import /crystal { Crystal }
import /engine/operation { Operation }
import /engine/options { Options }
import ./geometry {
  Rows, along, cartesian_edges, coordinates, dot, image, map3, minus, plus, random_positions,
}
import ./subgroup { Subgroup }

// Returns how far an operation is from a rigid motion, as the most that it changes a dot product of
// the Cartesian axes.
fn strain(op: Operation, edges: Rows) -> F64 {
  axes: Rows = [[1.0, 0.0, 0.0], [0.0, 1.0, 0.0], [0.0, 0.0, 1.0]]
  images =
    axes.map(axis => along(edges, minus(image(op, coordinates(edges, axis)), image(op, [0.0; 3]))))
  List.filled_by(9, n => (dot(images[n / 3], images[n % 3]) - axes[n / 3][n % 3]).abs()).max()
    else panic("there are nine")
}

test "a rigid group is accepted and a straining one is refused, however slanted the edges are" (
  subgroup: Subgroup,
  seed: u32,
) {
  [x, y, z, [size, _, _]] = random_positions(seed, 4) else panic("there are four")
  errors = [x, y, z].map(error => map3(error, e => (e - 0.5) * 10.0.pow(-4.0 * size)))
  own = map3([0, 1, 2], i => plus(cartesian_edges(subgroup.sample.cell())[i], errors[i]))
  edges = map3(subgroup.edges(), edge => along(own, edge))
  worst = subgroup.crystal([]).operations().map(op => strain(op, edges)).max()
    else panic("there's the identity")
  _ = Crystal.new(subgroup.cell(own), subgroup.generators(), [], Options {}) catch refusal {
    expect refusal is :misfit(op, _) and strain(op, edges) > 0.0005
    return
  }

  expect worst < 0.01
}
