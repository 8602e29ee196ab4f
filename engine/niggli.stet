// Finds the Niggli cell of a lattice, which is the one primitive cell that every description of
// that lattice reduces to.
//
// The usual algorithm (Křivý and Gruber) repeats steps that can cycle forever once comparisons have
// a tolerance. This lists the few cells whose edges are shortest, and then picks one that meets
// Niggli's conditions.

import ./basis { Basis }
import ./cell { Metric }
import ./matrix { Matrix, Vector }
import ./operation { Point, steps_per_edge }
import ./refusal { Refusal }

// Two dot products count as equal if they differ by less than this share of the shortest edge
// squared.
const tolerance = 1e-5

// Comparing them exactly still allows this share for rounding, or for long edges, this share of the
// product of their lengths.
const rounding = 1e-12
const long_rounding = 2e-15

// Returns the reduced edges, given all the lattice points in the cell. They have the same hand as
// the cell's own.
pub fn reduce(lattice_points: [Point], metric: Metric) -> Basis fails Refusal {
  claim if succeeds {
    matrix.volume_of(result.edges) > 0 and result.denominator == lattice_points.size
  }

  claim if succeeds { result.is_same_lattice(lattice_points) }
  claim if fails refusal { refusal is :too_skewed }

  reduction = Basis.new(reduced_edges(lattice_points, metric), lattice_points.size)

  // The search isn't proved to keep the lattice, so its answer is checked.
  if not reduction.spans(lattice_points) { panic("the reduced edges span another lattice") }
  reduction
}

fn reduced_edges(lattice_points: [Point], metric: Metric) -> Matrix fails Refusal {
  claim if succeeds { matrix.volume_of(result) >= 0 }
  claim if fails refusal { refusal is :too_skewed }

  shortest = basis.shortened(primitive_edges(lattice_points), metric)
  least_square = metric.dot(shortest[0], shortest[0])
  (slack, noise) = (tolerance * least_square, rounding * least_square)

  // Near a tie, the cells that meet the conditions to the tolerance can have several shapes, or
  // there can be none.
  given = matrix.diagonal(lattice_points.size)
  if lattice_points.size == 1 and meets_conditions(given, metric, slack) { return given }

  var choices = favorites(shortest, metric, slack)
  choices.retain(
    edges => meets_conditions(edges, metric, slack) or meets_conditions(edges, metric, noise)
  )

  if choices.is_empty() { choices = exact_choices(shortest, metric, noise) }

  // Those that remain have one shape.
  choices.min_by(edges => difference(edges, given)) else panic("there's always a choice")
}

// Whether the edges meet Niggli's main and special conditions, if dot products count as equal when
// they're within `allowed`.
fn meets_conditions(edges: Matrix, metric: Metric, allowed: F64) -> Bool {
  [aa, bb, cc] = matrix.map(edges, edge => metric.dot(edge, edge))
  [bc, ac, ab] = Choice.new(edges, metric).products

  // The first is for products that a is in, and the second for the others.
  slack = max(allowed, long_rounding * (aa * cc).sqrt())
  bc_slack = max(allowed, long_rounding * (bb * cc).sqrt())
  if aa > bb + slack or bb > cc + bc_slack { return false }
  if bc.abs() > bb / 2.0 + bc_slack or max(ac.abs(), ab.abs()) > aa / 2.0 + slack { return false }
  if aa.is_near(bb, slack) and bc.abs() > ac.abs() + slack { return false }
  if bb.is_near(cc, bc_slack) and ac.abs() > ab.abs() + slack { return false }

  is_bc_half = bc.abs().is_near(bb / 2.0, bc_slack)
  (is_ac_half, is_ab_half) = (ac.abs().is_near(aa / 2.0, slack), ab.abs().is_near(aa / 2.0, slack))
  if bc > bc_slack and ac > slack and ab > slack {
    return (not is_bc_half or ab <= 2.0 * ac + slack)
      and (not is_ac_half or ab <= 2.0 * bc + bc_slack)
      and (not is_ab_half or ac <= 2.0 * bc + bc_slack)
  }

  if bc > bc_slack or ac > slack or ab > slack { return false }

  // This is half of what a+b+c squared has over c squared.
  excess = (aa + bb) / 2.0 + bc + ac + ab
  excess >= -bc_slack
    and (not (is_bc_half or is_ac_half) or ab >= -slack)
    and (not is_ab_half or ac >= -slack)
    and (excess > bc_slack or aa + 2.0 * ac + ab <= slack)
}

// Returns the shortest cells that rank best. The ranking doesn't depend on the given axes, and
// where ties are exact, it comes to Niggli's conditions.
fn favorites(shortest: Matrix, metric: Metric, slack: F64) -> List<Matrix> {
  claim every edges in result { matrix.volume_of(edges) >= 0 }

  var choices = equally_short(shortest, metric, slack).map(edges => Choice.new(edges, metric))

  // The angles are all acute or none is, they're as far from right angles as they can be, and any
  // freedom that's left goes to keep alpha, and then beta, near 90°.
  choices.retain(choice => choice.products.count(product => product > slack) is 0 | 3)
  keep_least(edit choices, slack, choice => -choice.products.sum(product => product.abs()))
  keep_least(edit choices, slack, choice => choice.products[0].abs())
  keep_least(edit choices, slack, choice => choice.products[1].abs())
  choices.map(choice => choice.edges)
}

// Returns the cells that meet Niggli's conditions exactly, which every lattice has.
fn exact_choices(shortest: Matrix, metric: Metric, noise: F64) -> List<Matrix> fails Refusal {
  claim if succeeds {
    every edges in result { matrix.volume_of(edges) >= 0 }
  }

  claim if fails refusal { refusal is :too_skewed }

  nearby = equally_short(upright(shortest, metric), metric, F64.infinity())
  var slack = noise
  loop {
    found = nearby.filter(edges => meets_conditions(edges, metric, slack))
    if not found.is_empty() { return found }

    // Some tie is out by about the slack, so that one cell counts it and the next doesn't.
    slack *= 10.0
  }
}

// Returns the edges with whole steps of the shorter ones taken out of the longer. In a needle or a
// plate those are too small to show in a length, so `basis.shortened` can leave some in.
fn upright(edges: Matrix, metric: Metric) -> Matrix fails Refusal {
  claim if fails refusal { refusal is :too_skewed }

  a = edges[0]
  aa = metric.dot(a, a)
  b = basis.stepped_back(edges[1], a, (metric.dot(edges[1], a) / aa).round())
  [bc, ac, ab] = Choice.new([a, b, edges[2]], metric).products
  rows = (bc * aa - ac * ab) / (metric.dot(b, b) * aa - ab * ab)
  c = basis.stepped_back(edges[2], b, rows.trunc())
  [a, b, basis.stepped_back(c, a, (metric.dot(c, a) / aa).round())]
}

// The products are b·c, a·c and a·b.
type Choice { edges: Matrix, products: [F64; 3] }

fn Choice.new(edges: Matrix, metric: Metric) -> Choice {
  [a, b, c] = edges
  Choice { edges, products: [metric.dot(b, c), metric.dot(a, c), metric.dot(a, b)] }
}

fn keep_least(edit choices: List<Choice>, slack: F64, score: fn(Choice) -> F64) {
  claim every choice in choices {
    any earlier in old choices { earlier.edges == choice.edges }
  }

  var least = F64.infinity()
  for choice in choices { least = min(least, score(choice)) }
  choices.retain(choice => score(choice) <= least + slack)
}

fn difference(a: Matrix, b: Matrix) -> Int {
  [0, 1, 2].sum(row => [0, 1, 2].sum(column => (a[row][column] - b[row][column]).abs()))
}

// Returns edges that span the lattice, times the number of lattice points, which makes them whole.
// Each is the point that goes least far along its own axis, and not at all along the later ones.
fn primitive_edges(lattice_points: [Point]) -> Matrix {
  count = lattice_points.size
  var edges = matrix.diagonal(count)
  for point in lattice_points {
    vector = matrix.divided_vector(matrix.scaled(point, count), steps_per_edge)
    axis = vector.find_last_where(entry => entry != 0) else continue
    if vector[axis] < edges[axis][axis] { edges[axis] = vector }
  }

  edges
}

// Returns every right-handed set of edges that spans the same lattice and is as short as
// `shortest`. Such edges are always sums and differences of the shortest ones, with each used at
// most once.
fn equally_short(shortest: Matrix, metric: Metric, slack: F64) -> List<Matrix> {
  claim every edges in result { matrix.volume_of(edges) >= 0 }

  sums = List.filled_by(27, at => [at / 9 - 1, at / 3 % 3 - 1, at % 3 - 1])
  rivals = shortest.map(edge => sums.filter(sum => {
    rival = matrix.row_times(sum, shortest)
    metric.dot(rival, rival).is_near(metric.dot(edge, edge), slack)
  }))

  hand = matrix.determinant(shortest).sign()
  var found = List<Matrix>()
  for a in rivals[0] {
    for b in rivals[1] {
      for c in rivals[2] {
        if matrix.determinant([a, b, c]) == hand {
          edges = matrix.product([a, b, c], shortest)
          proof matrix.volumes_multiply(edges, [a, b, c], shortest)
          prove matrix.volume_of(edges) >= 0
          found.push(edges)
        }
      }
    }
  }

  found
}
