import random
import ./cell { Cell }
import ./samples { Sample, Slants, cell_of, closed, has_shape, slanted_edges }

fn reduced(cell: Cell, generators: Str = "") -> Cell {
  metric = Metric.of(cell)
  found = reduce(closed(generators).lattice_points(), metric)
  metric.cell_with(found.edges, found.denominator)
}

// A cell as a·a, b·b, c·c, 2 b·c, 2 a·c and 2 a·b. Whole numbers make ties exact, and common.
type Form = [Int; 6]

fn cell_of_form(form: Form) -> Cell {
  (a, b, c) = (F64(form[0]).sqrt(), F64(form[1]).sqrt(), F64(form[2]).sqrt())
  cosines = [F64(form[3]) / (b * c), F64(form[4]) / (a * c), F64(form[5]) / (a * b)]
  angles = cosines.map(twice => (twice / 2.0).acos().to_degrees())
  cell_of(a, b, c, angles[0], angles[1], angles[2])
}

// Niggli's conditions, as International Tables states them.
fn is_niggli(form: Form) -> Bool {
  [a, b, c, xi, eta, zeta] = form
  if not (a <= b <= c and xi.abs() <= b and eta.abs() <= a and zeta.abs() <= a) { return false }
  if (a == b and xi.abs() > eta.abs()) or (b == c and eta.abs() > zeta.abs()) { return false }
  if xi > 0 and eta > 0 and zeta > 0 {
    return (xi != b or zeta <= 2 * eta)
      and (eta != a or zeta <= 2 * xi)
      and (zeta != a or eta <= 2 * xi)
  }

  excess = a + b + xi + eta + zeta
  xi <= 0
    and eta <= 0
    and zeta <= 0
    and excess >= 0
    and (xi != -b or zeta == 0)
    and (eta != -a or zeta == 0)
    and (zeta != -a or eta == 0)
    and (excess != 0 or 2 * (a + eta) + zeta <= 0)
}

fn small_niggli_forms(largest: Int) -> List<Form> {
  var forms = List<Form>()
  for a in 1..=largest {
    for b in a..=largest {
      for c in b..=largest {
        for xi in -b..=b {
          for eta in -a..=a {
            for zeta in -a..=a {
              if is_niggli([a, b, c, xi, eta, zeta]) { forms.push([a, b, c, xi, eta, zeta]) }
            }
          }
        }
      }
    }
  }

  forms
}

test "every small Niggli cell is kept as it is, and is found again from slanted edges" {
  set_time_limit(120s)
  forms = small_niggli_forms(6)
  expect forms.size > 2000
  for form in forms {
    cell = cell_of_form(form)
    metric = Metric.of(cell)
    expect reduce([[0, 0, 0]], metric).edges == matrix.identity
    expect has_shape(reduced(metric.cell_with([[2, -1, 1], [1, 0, 3], [1, -1, -1]], 1)), cell)
  }
}

test "the example in Křivý and Gruber's paper" {
  expect has_shape(reduced(cell_of_form([9, 27, 4, -5, -4, -22])), cell_of_form([4, 9, 9, 9, 3, 4]))
}

test "every description of a lattice reduces to one cell, of the same hand" (slants: Slants) {
  cell = each(Sample.p1, :c2_m, :pnma, :p61, :pa_3).cell()
  metric = Metric.of(Metric.of(cell).cell_with(slanted_edges(slants), 1))
  found = reduce([[0, 0, 0]], metric)
  expect matrix.determinant(found.edges) == 1
  expect has_shape(metric.cell_with(found.edges, 1), reduced(cell))
}

test "centering and supercells reduce to a primitive cell" {
  (edge, angle) = (12.0.sqrt(), (-1.0 / 3.0).acos().to_degrees())
  expect has_shape(
    reduced(cell_of(4.0, 4.0, 4.0), "x+1/2,y+1/2,z+1/2"),
    cell_of(edge, edge, edge, angle, angle, angle),
  )
  expect has_shape(reduced(cell_of(15.0, 8.0, 5.0), "x+1/5,y,z; x,y+1/2,z"), cell_of(3.0, 4.0, 5.0))

  // These hexagonal axes describe a primitive cube.
  hexagonal = cell_of(50.0.sqrt(), 50.0.sqrt(), 75.0.sqrt(), gamma: 120.0)
  expect has_shape(reduced(hexagonal, "x+2/3,y+1/3,z+1/3"), cell_of(5.0, 5.0, 5.0))
}

test "a needle of a cell keeps its right angles" {
  expect has_shape(reduced(cell_of(1e6, 2.0, 3.0)), cell_of(2.0, 3.0, 1e6))
}

test "edges count as equal just when their squares are within a hundred-thousandth" {
  expect reduced(cell_of(1.000009.sqrt(), 1.0, 3.0)).b == 1.0
  expect reduced(cell_of(1.000011.sqrt(), 1.0, 3.0)).a == 1.0
}

test "a cell that's very nearly hexagonal reduces to the acute cell" {
  found = reduced(cell_of(10.5004, 10.5005, 10.5004, 90.0, 89.999, 120.0))
  expect found.alpha.is_near(89.999, 5e-5)
  expect max(found.beta, found.gamma).is_near(89.999, 5e-5)
  expect min(found.beta, found.gamma).is_near(60.0005, 5e-5)
}

test "an acute cell that's very near a more symmetric one isn't made obtuse" {
  cell = cell_of(9.6097, 9.6098, 11.0964, 73.222, 64.341, 70.529)
  expect reduce([[0, 0, 0]], Metric.of(cell)).edges == matrix.identity
}

// Whether none of Křivý and Gruber's eight steps would change the cell, if dot products count as
// equal within this share of a². Their xi, eta and zeta are twice a dot product.
fn needs_no_step(cell: Cell, share: F64) -> Bool {
  (a, b, c) = (cell.a * cell.a, cell.b * cell.b, cell.c * cell.c)
  xi = 2.0 * cell.b * cell.c * cell.alpha.to_radians().cos()
  eta = 2.0 * cell.a * cell.c * cell.beta.to_radians().cos()
  zeta = 2.0 * cell.a * cell.b * cell.gamma.to_radians().cos()
  (once, twice, excess) = (share * a, 2.0 * share * a, a + b + xi + eta + zeta)
  steps = [
    a > b + once or (a.is_near(b, once) and xi.abs() > eta.abs() + twice),
    b > c + once or (b.is_near(c, once) and eta.abs() > zeta.abs() + twice),
    [xi, eta, zeta].count(product => product > twice) is 1 | 2,
    xi.abs() > b + twice or eta.abs() > a + twice or zeta.abs() > a + twice,
    (xi.is_near(b, twice) and 2.0 * eta < zeta - twice)
      or (xi.is_near(-b, twice) and zeta < -twice),
    (eta.is_near(a, twice) and 2.0 * xi < zeta - twice)
      or (eta.is_near(-a, twice) and zeta < -twice),
    (zeta.is_near(a, twice) and 2.0 * xi < eta - twice)
      or (zeta.is_near(-a, twice) and eta < -twice),
    excess < -twice or (excess <= twice and 2.0 * (a + eta) + zeta > twice),
  ]
  not steps.has(true)
}

fn is_reduced(cell: Cell) -> Bool { needs_no_step(cell, 1e-5) or needs_no_step(cell, 1e-12) }

// Returns the small Niggli cells, with about half their dot products moved by up to three times the
// tolerance. So some ties stay exact, some are within the tolerance, and some are just outside it.
fn nearly_tied_cells(seed: u32) -> List<Cell> {
  var rng = random.new(seed)
  small_niggli_forms(4).map(form => {
    moved = [0, 1, 2, 3, 4, 5].map(at => {
      product = F64(form[at]) / if at < 3 { 1.0 } else { 2.0 }
      product + F64(rng.below(2) * form[0]) * 6e-5 * (rng.float() - 0.5)
    })

    [a, b, c] = matrix.map([0, 1, 2], at => moved[at].sqrt())
    cosines = [moved[3] / (b * c), moved[4] / (a * c), moved[5] / (a * b)]
    [alpha, beta, gamma] = matrix.map(cosines, cosine => cosine.acos().to_degrees())
    Cell { a, b, c, alpha, beta, gamma }
  })
}

test "the reduced cell is Niggli's, however near the lattice is to a tie" (seed: u32) {
  set_time_limit(120s)
  for cell in nearly_tied_cells(seed) {
    expect is_reduced(reduced(cell))
    expect is_reduced(reduced(Metric.of(cell).cell_with([[0, 1, 1], [0, 0, 1], [1, -1, 0]], 1)))
  }
}

test "a needle's or a plate's reduced cell is Niggli's, though rounding hides which edge is shortest" (
  seed: u32,
) {
  var rng = random.new(seed)
  length = 10.0.pow(2.0 + 7.0 * rng.float())

  // Each long edge's shadow on a ends near the middle of a step.
  leans = List.filled_by(
    2,
    _ => F64(rng.between(-9, 9)) + 0.5 + (rng.float() - 0.5) * 10.0.pow(-5.0 * rng.float()),
  )

  [gamma, beta] = leans.map(lean => (lean / length).acos().to_degrees()) else panic("there are two")
  cell = each(
    cell_of(0.001, 0.0013, 0.001 * length, 180.0 - gamma, beta, 80.0),
    cell_of(0.001, 0.0007 * length, 0.001 * length, 80.0, beta, gamma),
  )

  expect is_reduced(reduced(cell))
}

test "a cell that's Niggli's to the tolerance is kept, and so is any reduced cell" (seed: u32) {
  set_time_limit(120s)
  cells = nearly_tied_cells(seed)
  already = cells.filter(cell => needs_no_step(cell, 1e-5))
  expect already.size > cells.size / 4
  for cell in already + cells.map(cell => reduced(cell)) {
    expect reduce([[0, 0, 0]], Metric.of(cell)).edges == matrix.identity
  }
}
