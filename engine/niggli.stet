// Finds the Niggli cell of a lattice, which is the one primitive cell that every description of
// that lattice reduces to.
//
// Niggli's conditions decide. They compare dot products, which count as equal if they're within a
// margin. The usual algorithm (Křivý and Gruber) can cycle forever once there's a margin, so this
// lists candidates and tests them. Near a tie, cells of several shapes can pass, or none that's
// shortest, so there are three places to look. The first that has a Niggli cell is used:
//
// 1. The given cell, to the tolerance. So a cell that's already reduced keeps its edges.
// 2. The shortest cells that rank best, to the tolerance or exactly. The ranking picks one shape,
//    whatever axes the lattice was given on.
// 3. All the nearby cells, compared exactly. Every lattice has a Niggli cell among those.
//
// Of the cells that are found there, the one that's nearest to the given edges is the answer.

import ./basis { Basis }
import ./cell { Metric }
import ./matrix { Matrix, Triple, Vector }
import ./operation { Point, steps_per_edge }
import ./refusal { Refusal }

// The two margins within which dot products count as equal.
type Margins {
  // "To the tolerance" allows for a cell that was typed with rounding.
  tolerant: F64,
  // "Exactly" allows only for the rounding of floats.
  exact: F64,
}

fn Margins.new(shortest_edge: Vector, metric: Metric) -> Margins {
  square = metric.dot(shortest_edge, shortest_edge)
  Margins { tolerant: 1e-5 * square, exact: 1e-12 * square }
}

// Returns the margin for two edges that have these squares. In a needle or a plate, the rounding of
// their dot product can be more than a margin that goes by the shortest edge.
fn widened(margin: F64, square: F64, other_square: F64) -> F64 {
  max(margin, 2e-15 * (square * other_square).sqrt())
}

// Returns the reduced edges, given all the lattice points in the cell. They have the same hand as
// the cell's own.
pub fn reduce(lattice_points: [Point], metric: Metric) -> Basis fails Refusal {
  claim if succeeds {
    matrix.volume_of(result.edges) > 0 and result.denominator == lattice_points.size
  }

  claim if succeeds { result.is_same_lattice(lattice_points) }
  claim if fails refusal { refusal is :too_skewed }

  reduction = Basis.new(reduced_edges(lattice_points, metric), lattice_points.size)

  // The search isn't proved to keep the lattice, so its answer is checked.
  if not reduction.spans(lattice_points) { panic("the reduced edges span another lattice") }
  reduction
}

fn reduced_edges(lattice_points: [Point], metric: Metric) -> Matrix fails Refusal {
  claim if succeeds { matrix.volume_of(result) >= 0 }
  claim if fails refusal { refusal is :too_skewed }

  given = matrix.diagonal(lattice_points.size)
  shortest = basis.shortened(primitive_edges(lattice_points), metric)
  margins = Margins(shortest[0], metric)
  if lattice_points.size == 1 and meets_conditions(given, metric, margins.tolerant) { return given }

  found =
    niggli_among_best(shortest, metric, margins) else niggli_among_nearby(shortest, metric, margins)
  found.min_by(edges => difference(edges, given)) else panic("there's always a choice")
}

// Returns the best-ranked shortest cells that are Niggli's by either margin, or none if none is.
fn niggli_among_best(shortest: Matrix, metric: Metric, margins: Margins) -> List<Matrix>? {
  claim if result is some(found) {
    every edges in found { matrix.volume_of(edges) >= 0 }
  }

  var best =
    best_ranked(equally_short(shortest, metric, margins.tolerant), metric, margins.tolerant)
  best.retain(
    edges => meets_conditions(edges, metric, margins.tolerant)
      or meets_conditions(edges, metric, margins.exact)
  )

  if best.is_empty() { none } else { best }
}

// Returns the nearby cells that are exactly Niggli's. There's at least one.
fn niggli_among_nearby(shortest: Matrix, metric: Metric, margins: Margins) -> List<Matrix>
    fails Refusal {
  claim if succeeds {
    every edges in result { matrix.volume_of(edges) >= 0 }
  }

  claim if fails refusal { refusal is :too_skewed }

  nearby = cells_from(upright(shortest, metric), short_sums, short_sums, short_sums)
  var margin = margins.exact
  loop {
    found = nearby.filter(edges => meets_conditions(edges, metric, margin))
    if not found.is_empty() { return found }

    // Some tie is out by about the margin, so that one cell counts it and the next doesn't.
    margin *= 10.0
  }
}

// Whether the edges meet Niggli's main and special conditions, if dot products count as equal when
// they're within the margin.
fn meets_conditions(edges: Matrix, metric: Metric, margin: F64) -> Bool {
  [aa, bb, cc] = matrix.map(edges, edge => metric.dot(edge, edge))
  [bc, ac, ab] = mixed_products(edges, metric)

  // The first is for products that a is in, and the second for the others.
  (a_margin, bc_margin) = (widened(margin, aa, cc), widened(margin, bb, cc))
  if aa > bb + a_margin or bb > cc + bc_margin { return false }
  if bc.abs() > bb / 2.0 + bc_margin { return false }
  if max(ac.abs(), ab.abs()) > aa / 2.0 + a_margin { return false }
  if aa.is_near(bb, a_margin) and bc.abs() > ac.abs() + a_margin { return false }
  if bb.is_near(cc, bc_margin) and ac.abs() > ab.abs() + a_margin { return false }

  is_bc_half = bc.abs().is_near(bb / 2.0, bc_margin)
  is_ac_half = ac.abs().is_near(aa / 2.0, a_margin)
  is_ab_half = ab.abs().is_near(aa / 2.0, a_margin)
  if bc > bc_margin and ac > a_margin and ab > a_margin {
    return (not is_bc_half or ab <= 2.0 * ac + a_margin)
      and (not is_ac_half or ab <= 2.0 * bc + bc_margin)
      and (not is_ab_half or ac <= 2.0 * bc + bc_margin)
  }

  if bc > bc_margin or ac > a_margin or ab > a_margin { return false }

  // This is half of what a+b+c squared has over c squared.
  excess = (aa + bb) / 2.0 + bc + ac + ab
  excess >= -bc_margin
    and (not (is_bc_half or is_ac_half) or ab >= -a_margin)
    and (not is_ab_half or ac >= -a_margin)
    and (excess > bc_margin or aa + 2.0 * ac + ab <= a_margin)
}

// Returns b·c, a·c and a·b.
fn mixed_products(edges: Matrix, metric: Metric) -> Triple {
  [a, b, c] = edges
  [metric.dot(b, c), metric.dot(a, c), metric.dot(a, b)]
}

// A cell that's being ranked, with its `mixed_products`.
type Candidate { edges: Matrix, products: Triple }

// Returns the cells whose angles rank best. Where ties are exact, those are the Niggli cells.
fn best_ranked(cells: [Matrix], metric: Metric, margin: F64) -> List<Matrix> {
  claim every edges in result { cells.has(edges) }

  var left = cells.map(edges => Candidate { edges, products: mixed_products(edges, metric) })

  // The angles are all acute or none is, they're as far from right angles as they can be, and any
  // freedom that's left goes to keep alpha, and then beta, near 90°.
  left.retain(candidate => candidate.products.count(product => product > margin) is 0 | 3)
  keep_least(edit left, margin, candidate => -candidate.products.sum(product => product.abs()))
  keep_least(edit left, margin, candidate => candidate.products[0].abs())
  keep_least(edit left, margin, candidate => candidate.products[1].abs())
  left.map(candidate => candidate.edges)
}

fn keep_least(edit candidates: List<Candidate>, margin: F64, score: fn(Candidate) -> F64) {
  claim every candidate in candidates {
    any earlier in old candidates { earlier.edges == candidate.edges }
  }

  var least = F64.infinity()
  for candidate in candidates { least = min(least, score(candidate)) }
  candidates.retain(candidate => score(candidate) <= least + margin)
}

fn difference(a: Matrix, b: Matrix) -> Int {
  [0, 1, 2].sum(row => [0, 1, 2].sum(column => (a[row][column] - b[row][column]).abs()))
}

// Returns edges that span the lattice, times the number of lattice points, which makes them whole.
// Each is the point that goes least far along its own axis, and not at all along the later ones.
fn primitive_edges(lattice_points: [Point]) -> Matrix {
  count = lattice_points.size
  var edges = matrix.diagonal(count)
  for point in lattice_points {
    vector = matrix.divided_vector(matrix.scaled(point, count), steps_per_edge)
    axis = vector.find_last_where(entry => entry != 0) else continue
    if vector[axis] < edges[axis][axis] { edges[axis] = vector }
  }

  edges
}

// The sums and differences of three edges, with each used at most once. Any edge of a shortest cell
// is such a sum of another shortest cell's edges.
const short_sums: List<Vector> = List.filled_by(27, at => [at / 9 - 1, at / 3 % 3 - 1, at % 3 - 1])

// Returns every right-handed cell of the lattice that's as short as `shortest`, within the margin.
fn equally_short(shortest: Matrix, metric: Metric, margin: F64) -> List<Matrix> {
  claim every edges in result { matrix.volume_of(edges) >= 0 }

  rivals = shortest.map(edge => short_sums.filter(sum => {
    rival = matrix.row_times(sum, shortest)
    metric.dot(rival, rival).is_near(metric.dot(edge, edge), margin)
  }))

  cells_from(shortest, rivals[0], rivals[1], rivals[2])
}

// Returns every right-handed cell of the same lattice as `start` whose a, b and c are from these
// lists. They're given in terms of the rows of `start`.
fn cells_from(start: Matrix, for_a: [Vector], for_b: [Vector], for_c: [Vector]) -> List<Matrix> {
  claim every edges in result { matrix.volume_of(edges) >= 0 }

  hand = matrix.determinant(start).sign()
  var found = List<Matrix>()
  for a in for_a {
    for b in for_b {
      for c in for_c {
        if matrix.determinant([a, b, c]) == hand {
          edges = matrix.product([a, b, c], start)
          proof matrix.volumes_multiply(edges, [a, b, c], start)
          prove matrix.volume_of(edges) >= 0
          found.push(edges)
        }
      }
    }
  }

  found
}

// Returns the edges with whole steps of the shorter ones taken out of the longer. In a needle or a
// plate those are too small to show in a length, so `basis.shortened` can leave some in.
fn upright(edges: Matrix, metric: Metric) -> Matrix fails Refusal {
  claim if fails refusal { refusal is :too_skewed }

  a = edges[0]
  aa = metric.dot(a, a)
  b = basis.stepped_back(edges[1], a, (metric.dot(edges[1], a) / aa).round())
  [bc, ac, ab] = mixed_products([a, b, edges[2]], metric)
  rows = (bc * aa - ac * ab) / (metric.dot(b, b) * aa - ab * ab)
  c = basis.stepped_back(edges[2], b, rows.trunc())
  [a, b, basis.stepped_back(c, a, (metric.dot(c, a) / aa).round())]
}
