// Finds the Niggli cell of a lattice, which is the one primitive cell that every description of
// that lattice reduces to.
//
// The usual algorithm (Křivý and Gruber) repeats steps that can cycle forever once comparisons have
// a tolerance. This lists the few cells whose edges are shortest, and then picks one of them.

import ./basis { Basis }
import ./cell { Metric }
import ./matrix { Matrix, Vector }
import ./operation { Point, steps_per_edge }
import ./refusal { Refusal }

// Two dot products count as equal if they differ by less than this share of the shortest edge
// squared.
const tolerance = 1e-5

// Returns the reduced edges, given all the lattice points in the cell. They have the same hand as
// the cell's own.
pub fn reduce(lattice_points: [Point], metric: Metric) -> Basis fails Refusal {
  claim if succeeds {
    matrix.volume_of(result.edges) > 0 and result.denominator == lattice_points.size
  }

  claim if succeeds { result.is_same_lattice(lattice_points) }
  claim if fails refusal { refusal is :too_skewed }

  shortest = basis.shortened(primitive_edges(lattice_points), metric)
  slack = tolerance * metric.dot(shortest[0], shortest[0])
  var choices = equally_short(shortest, metric, slack).map(edges => Choice.new(edges, metric))

  // Niggli's conditions come to this: the angles are all acute or none is, they're as far from
  // right angles as they can be, and any freedom that's left goes to keep alpha, and then beta,
  // near 90°.
  choices.retain(choice => choice.products.count(product => product > slack) is 0 | 3)
  keep_least(edit choices, slack, choice => -choice.products.sum(product => product.abs()))
  keep_least(edit choices, slack, choice => choice.products[0].abs())
  keep_least(edit choices, slack, choice => choice.products[1].abs())

  // Those that remain have one shape. This leaves a cell that's already reduced as it is.
  given = matrix.diagonal(lattice_points.size)
  best = choices.min_by(choice => difference(choice.edges, given))
    else panic("some choice of signs makes the angles all acute or none")
  reduction = Basis.new(best.edges, lattice_points.size)

  // The search isn't proved to keep the lattice, so its answer is checked.
  if not reduction.spans(lattice_points) { panic("the reduced edges span another lattice") }
  reduction
}

// The products are b·c, a·c and a·b.
type Choice { edges: Matrix, products: [F64; 3] }

fn Choice.new(edges: Matrix, metric: Metric) -> Choice {
  [a, b, c] = edges
  Choice { edges, products: [metric.dot(b, c), metric.dot(a, c), metric.dot(a, b)] }
}

fn keep_least(edit choices: List<Choice>, slack: F64, score: fn(Choice) -> F64) {
  claim every choice in choices {
    any earlier in old choices { earlier.edges == choice.edges }
  }

  var least = F64.infinity()
  for choice in choices { least = min(least, score(choice)) }
  choices.retain(choice => score(choice) <= least + slack)
}

fn difference(a: Matrix, b: Matrix) -> Int {
  [0, 1, 2].sum(row => [0, 1, 2].sum(column => (a[row][column] - b[row][column]).abs()))
}

// Returns edges that span the lattice, times the number of lattice points, which makes them whole.
// Each is the point that goes least far along its own axis, and not at all along the later ones.
fn primitive_edges(lattice_points: [Point]) -> Matrix {
  count = lattice_points.size
  var edges = matrix.diagonal(count)
  for point in lattice_points {
    vector = matrix.divided_vector(matrix.scaled(point, count), steps_per_edge)
    axis = vector.find_last_where(entry => entry != 0) else continue
    if vector[axis] < edges[axis][axis] { edges[axis] = vector }
  }

  edges
}

// Returns every right-handed set of edges that spans the same lattice and is as short as
// `shortest`. Such edges are always sums and differences of the shortest ones, with each used at
// most once.
fn equally_short(shortest: Matrix, metric: Metric, slack: F64) -> List<Matrix> {
  claim every edges in result { matrix.volume_of(edges) >= 0 }

  sums = List.filled_by(27, at => [at / 9 - 1, at / 3 % 3 - 1, at % 3 - 1])
  rivals = shortest.map(edge => sums.filter(sum => {
    rival = matrix.row_times(sum, shortest)
    metric.dot(rival, rival).is_near(metric.dot(edge, edge), slack)
  }))

  hand = matrix.determinant(shortest).sign()
  var found = List<Matrix>()
  for a in rivals[0] {
    for b in rivals[1] {
      for c in rivals[2] {
        if matrix.determinant([a, b, c]) == hand {
          edges = matrix.product([a, b, c], shortest)
          proof matrix.volumes_multiply(edges, [a, b, c], shortest)
          prove matrix.volume_of(edges) >= 0
          found.push(edges)
        }
      }
    }
  }

  found
}
