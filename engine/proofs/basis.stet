// The matrix algebra behind a change of edges.

part of basis

// A sum of products can be divided through, term by term.
proof fn divide_through(divisor: Int, x: [Int], scaled: [Int], weights: [Int], total: Int) {
  require x.size == 3, scaled.size == 3, weights.size == 3, divisor != 0
  require x[0] * divisor == scaled[0], x[1] * divisor == scaled[1], x[2] * divisor == scaled[2]
  require scaled[0] * weights[0] + scaled[1] * weights[1] + scaled[2] * weights[2]
    == total * divisor

  claim x[0] * weights[0] + x[1] * weights[1] + x[2] * weights[2] == total

  prove (x[0] * weights[0] + x[1] * weights[1] + x[2] * weights[2] - total) * divisor == 0
}

proof fn adjugate_inverts(edges: Matrix, denominator: Int, inverse: Matrix) {
  require matrix.is_small(edges), matrix.determinant(edges) != 0
  require every i: Axis {
    every j: Axis {
      inverse[i][j] * matrix.determinant(edges) == denominator * matrix.adjugate(edges)[i][j]
    }
  }

  claim matrix.multiply_to(inverse, edges, denominator)

  (volume, adjugate) = (matrix.determinant(edges), matrix.adjugate(edges))
  prove matrix.multiply_to(adjugate, edges, volume)
  prove every i: Axis {
    every j: Axis {
      matrix.product_entry(inverse, edges, i, j) == if i == j { denominator } else { 0 }
    }
  } by {
    multiply_both_sides(
      matrix.product_entry(adjugate, edges, i, j),
      if i == j { volume } else { 0 },
      denominator,
    )
    divide_through(
      volume,
      inverse[i],
      [denominator * adjugate[i][0], denominator * adjugate[i][1], denominator * adjugate[i][2]],
      [edges[0][j], edges[1][j], edges[2][j]],
      if i == j { denominator } else { 0 },
    )
  }
}

proof fn product_associates(
  a: Matrix,
  b: Matrix,
  c: Matrix,
  bc: Matrix,
  factor: Int,
  i: Axis,
  j: Axis,
) {
  require matrix.multiply_to(a, b, factor), matrix.is_product(bc, b, c)

  claim matrix.product_entry(a, bc, i, j) == factor * c[i][j]

  prove matrix.product_entry(a, bc, i, j)
    == matrix.product_entry(a, b, i, 0) * c[0][j]
      + matrix.product_entry(a, b, i, 1) * c[1][j]
      + matrix.product_entry(a, b, i, 2) * c[2][j]
}

proof fn conjugate_turns_alike(basis: Basis, r: Matrix, images_in_old: Matrix, images: Matrix) {
  require matrix.is_product(images_in_old, basis.edges, matrix.transposed(r))
  require every i: Axis {
    every j: Axis {
      images[i][j] * basis.denominator == matrix.product_entry(images_in_old, basis.inverse, i, j)
    }
  }

  claim turn_alike(basis.inverse, r, matrix.transposed(images))

  (inverse, turned) = (basis.inverse, matrix.transposed(r))
  prove every i: Axis {
    every j: Axis {
      matrix.product_entry(inverse, images, i, j) == matrix.product_entry(turned, inverse, i, j)
    }
  } by {
    product_associates(inverse, basis.edges, turned, images_in_old, basis.denominator, i, 0)
    product_associates(inverse, basis.edges, turned, images_in_old, basis.denominator, i, 1)
    product_associates(inverse, basis.edges, turned, images_in_old, basis.denominator, i, 2)
    conjugate_entry(inverse, turned, images_in_old, images, basis.denominator, i, j)
  }
}

proof fn conjugate_entry(
  inverse: Matrix,
  turned: Matrix,
  in_old: Matrix,
  images: Matrix,
  denominator: Int,
  i: Axis,
  j: Axis,
) {
  require denominator > 0
  require matrix.product_entry(inverse, in_old, i, 0) == denominator * turned[i][0]
  require matrix.product_entry(inverse, in_old, i, 1) == denominator * turned[i][1]
  require matrix.product_entry(inverse, in_old, i, 2) == denominator * turned[i][2]
  require images[0][j] * denominator == matrix.product_entry(in_old, inverse, 0, j)
  require images[1][j] * denominator == matrix.product_entry(in_old, inverse, 1, j)
  require images[2][j] * denominator == matrix.product_entry(in_old, inverse, 2, j)

  claim matrix.product_entry(inverse, images, i, j) == matrix.product_entry(turned, inverse, i, j)

  prove (matrix.product_entry(inverse, images, i, j) - matrix.product_entry(turned, inverse, i, j))
      * denominator
    == 0
}
