// The matrix algebra behind a change of edges.

part of basis

// A sum of products can be divided through, term by term.
proof fn divide_through(divisor: Int, x: [Int], scaled: [Int], weights: [Int], total: Int) {
  require x.size == 3, scaled.size == 3, weights.size == 3, divisor != 0
  require x[0] * divisor == scaled[0], x[1] * divisor == scaled[1], x[2] * divisor == scaled[2]
  require scaled[0] * weights[0] + scaled[1] * weights[1] + scaled[2] * weights[2]
    == total * divisor

  claim x[0] * weights[0] + x[1] * weights[1] + x[2] * weights[2] == total
}

proof fn adjugate_inverts(edges: Matrix, denominator: Int, inverse: Matrix) {
  require matrix.is_small(edges), matrix.determinant(edges) != 0
  require every i: Axis {
    every j: Axis {
      inverse[i][j] * matrix.determinant(edges) == denominator * matrix.adjugate(edges)[i][j]
    }
  }

  claim matrix.multiply_to(inverse, edges, denominator)

  (volume, adjugate) = (matrix.determinant(edges), matrix.adjugate(edges))
  prove matrix.multiply_to(adjugate, edges, volume)
  prove every i: Axis {
    every j: Axis {
      matrix.product_entry(inverse, edges, i, j) == if i == j { denominator } else { 0 }
    }
  } by {
    multiply_both_sides(
      matrix.product_entry(adjugate, edges, i, j),
      if i == j { volume } else { 0 },
      denominator,
    )
    divide_through(
      volume,
      inverse[i],
      [denominator * adjugate[i][0], denominator * adjugate[i][1], denominator * adjugate[i][2]],
      [edges[0][j], edges[1][j], edges[2][j]],
      if i == j { denominator } else { 0 },
    )
  }
}

proof fn product_associates(
  a: Matrix,
  b: Matrix,
  c: Matrix,
  bc: Matrix,
  factor: Int,
  i: Axis,
  j: Axis,
) {
  require matrix.multiply_to(a, b, factor), matrix.is_product(bc, b, c)

  claim matrix.product_entry(a, bc, i, j) == factor * c[i][j]

  prove matrix.product_entry(a, bc, i, j) == left_first(a, b, c, i, j)
}

proof fn conjugate_turns_alike(basis: Basis, r: Matrix, images_in_old: Matrix, images: Matrix) {
  require matrix.is_product(images_in_old, basis.edges, matrix.transposed(r))
  require every i: Axis {
    every j: Axis {
      images[i][j] * basis.denominator == matrix.product_entry(images_in_old, basis.inverse, i, j)
    }
  }

  claim turn_alike(basis.inverse, r, matrix.transposed(images))

  (inverse, turned) = (basis.inverse, matrix.transposed(r))
  prove every i: Axis {
    every j: Axis {
      matrix.product_entry(inverse, images, i, j) == matrix.product_entry(turned, inverse, i, j)
    }
  } by {
    product_associates(inverse, basis.edges, turned, images_in_old, basis.denominator, i, 0)
    product_associates(inverse, basis.edges, turned, images_in_old, basis.denominator, i, 1)
    product_associates(inverse, basis.edges, turned, images_in_old, basis.denominator, i, 2)
    conjugate_entry(inverse, turned, images_in_old, images, basis.denominator, i, j)
  }
}

proof fn conjugate_entry(
  inverse: Matrix,
  turned: Matrix,
  in_old: Matrix,
  images: Matrix,
  denominator: Int,
  i: Axis,
  j: Axis,
) {
  require denominator > 0
  require matrix.product_entry(inverse, in_old, i, 0) == denominator * turned[i][0]
  require matrix.product_entry(inverse, in_old, i, 1) == denominator * turned[i][1]
  require matrix.product_entry(inverse, in_old, i, 2) == denominator * turned[i][2]
  require images[0][j] * denominator == matrix.product_entry(in_old, inverse, 0, j)
  require images[1][j] * denominator == matrix.product_entry(in_old, inverse, 1, j)
  require images[2][j] * denominator == matrix.product_entry(in_old, inverse, 2, j)

  claim matrix.product_entry(inverse, images, i, j) == matrix.product_entry(turned, inverse, i, j)
}

proof fn products_are_the_same(
  basis: Basis,
  a: Operation,
  b: Operation,
  ab: Operation,
  new_a: Operation,
  new_b: Operation,
  new_ab: Operation,
) {
  require basis.is_same_operation(a, new_a), basis.is_same_operation(b, new_b)
  require ab.is_product(a, b), new_ab.is_product(new_a, new_b)

  claim basis.is_same_operation(ab, new_ab)

  operations_move_alike(basis, b, new_b, a.shift, new_a.shift, ab.shift, new_ab.shift)
  prove matrix.is_product(new_ab.rotation, new_b.rotation, new_a.rotation)
  products_turn_alike(
    basis.inverse, a.rotation, b.rotation, ab.rotation, new_a.rotation, new_b.rotation,
    new_ab.rotation,
  )
}

proof fn products_turn_alike(
  edges: Matrix,
  a: Matrix,
  b: Matrix,
  ba: Matrix,
  new_a: Matrix,
  new_b: Matrix,
  new_ba: Matrix,
) {
  require turn_alike(edges, a, new_a), turn_alike(edges, b, new_b)
  require matrix.is_product(ba, b, a), matrix.is_product(new_ba, new_b, new_a)

  claim turn_alike(edges, ba, new_ba)

  m = matrix.transposed(edges)
  prove commute(m, a, new_a) and commute(m, b, new_b)
  prove every i: Axis {
    every j: Axis {
      matrix.product_entry(new_ba, m, i, j) == matrix.product_entry(m, ba, i, j)
    }
  } by {
    products_commute(m, a, b, ba, new_a, new_b, new_ba, i, j)
  }
}

// Whether new_r m is m r.
spec fn commute(m: Matrix, r: Matrix, new_r: Matrix) -> Bool {
  every i: Axis {
    every j: Axis {
      matrix.product_entry(new_r, m, i, j) == matrix.product_entry(m, r, i, j)
    }
  }
}

proof fn products_commute(
  m: Matrix,
  a: Matrix,
  b: Matrix,
  ba: Matrix,
  new_a: Matrix,
  new_b: Matrix,
  new_ba: Matrix,
  i: Axis,
  j: Axis,
) {
  require commute(m, a, new_a), commute(m, b, new_b)
  require matrix.is_product(ba, b, a), matrix.is_product(new_ba, new_b, new_a)

  claim matrix.product_entry(new_ba, m, i, j) == matrix.product_entry(m, ba, i, j)

  // m moves to the left past one factor, and then past the other.
  prove right_first(new_b, new_a, m, i, j) == right_first(new_b, m, a, i, j)
  prove left_first(new_b, m, a, i, j) == left_first(m, b, a, i, j)
}

// An entry of (ab)c.
spec fn left_first(a: Matrix, b: Matrix, c: Matrix, i: Axis, j: Axis) -> Int {
  matrix.product_entry(a, b, i, 0) * c[0][j]
    + matrix.product_entry(a, b, i, 1) * c[1][j]
    + matrix.product_entry(a, b, i, 2) * c[2][j]
}

// An entry of a(bc).
spec fn right_first(a: Matrix, b: Matrix, c: Matrix, i: Axis, j: Axis) -> Int {
  a[i][0] * matrix.product_entry(b, c, 0, j)
    + a[i][1] * matrix.product_entry(b, c, 1, j)
    + a[i][2] * matrix.product_entry(b, c, 2, j)
}

// Each operation of the new group is an earlier one followed by a carried one, and the old group
// has the product of the two that those came from.
proof fn closing_adds_nothing(
  basis: Basis,
  symmetry: Group,
  generators: [Operation],
  carried: Group,
  j: Int,
) {
  require 0 <= j < carried.operations.size, group.is_generated(carried.operations, generators)
  require every generator in generators { basis.comes_from(symmetry.operations, generator) }
  decreases j

  claim basis.comes_from(symmetry.operations, carried.operations[j])

  if j == 0 { return }

  new_ab = carried.operations[j]
  i = carried.operations[..j].find_where(earlier => any g in generators {
    new_ab.is_product(earlier, g)
  }) else return

  new_a = carried.operations[i]
  new_b = generators.first_where(g => new_ab.is_product(new_a, g)) else return
  closing_adds_nothing(basis, symmetry, generators, carried, i)
  a = symmetry.operations.first_where(op => basis.is_same_operation(op, new_a)) else return
  b = symmetry.operations.first_where(op => basis.is_same_operation(op, new_b)) else return
  prove group.has_product(symmetry.operations, a, b)
  ab = symmetry.operations.first_where(op => op.is_product(a, b)) else return
  products_are_the_same(basis, a, b, ab, new_a, new_b, new_ab)
}
