// Cells that no crystal has, but that a caller can still pass. Each has to be refused or to work.

import random
import /crystal { Atom, Crystal }
import /engine/cell { Cell, Metric }
import /engine/options { Options }
import /engine/samples { Sample, cell_of, on_edges, parsed, texts }

fn is_sound(cell: Cell, generators: [Text], edit rng: random.Rng) -> Bool {
  atoms = List.filled_by(3, _ => Atom { label: "X", position: [rng.float(), rng.float(), 0.5] })
  options = Options {
    merge_distance: [0.0, 0.3, 2.0][rng.below(3)],
    length_tolerance: [0.001, 0.9][rng.below(2)],
    angle_tolerance: [0.1, 170.0][rng.below(2)],
  }

  crystal = Crystal.new(cell, generators, atoms, options) catch refusal {
    return not "{refusal}".is_empty()
  }

  reduced = crystal.reduced()
  shape = reduced.cell()
  copies = crystal.reduced_cell().lattice_points
  [shape.a, shape.b, shape.c].all(edge => edge > 0.0)
    and [shape.alpha, shape.beta, shape.gamma].all(angle => 59.9 < angle < 120.1)
    and crystal.fill().all(orbit => orbit.moved >= 0.0)
    and crystal.fill().map(orbit => orbit.sites.size)
      == reduced.fill().map(orbit => orbit.sites.size * copies)
    and outline(crystal) == outline(reduced)
}

// Returns what no choice of axes changes about the zones and the rows that have conditions.
fn outline(crystal: Crystal) -> List<(Bool, Int, Bool)> {
  crystal.conditions()
    .filter(family => family.members[0].class != :all)
    .map(family => (family.members[0].class is :row(_), family.members.size, family.is_implied))
    .sorted()
}

test "needles, plates and nearly flat cells" (seed: u32) {
  var rng = random.new(seed)
  edges = List.filled_by(3, _ => 10.0.pow([rng.float(), 12.0 * rng.float() - 6.0][rng.below(2)]))
  (alpha, beta) = (180.0 * rng.float(), [90.0, 180.0 * rng.float()][rng.below(2)])
  flat = min(alpha + beta, 360.0 - alpha - beta)
  gamma = [90.0, flat - 10.0.pow(2.0 - 14.0 * rng.float())][rng.below(2)]
  generators = ["", "-x,-y,-z", "-x,y,z", "x+1/2,y+1/3,z+1/7; -x,-y,-z", "z,x,y"][rng.below(5)]
  expect is_sound(
    cell_of(edges[0], edges[1], edges[2], alpha, beta, gamma),
    texts(generators),
    edit rng,
  )
}

test "real groups on edges that are slanted up to the limit" (sample: Sample, seed: u32) {
  var rng = random.new(seed)
  most = 10.pow(rng.between(1, 4))
  (p, q, r) = (rng.between(-most, most), rng.between(-most, most), rng.between(-9, 9))
  edges = [[1, 0, 0], [p, 1, 0], [q, r, 1]]
  generators = parsed(sample.generators)
    .filter_map(op => on_edges(op.rotation, op.shift, edges))
    .map(op => "{op}")
  expect is_sound(Metric.of(sample.cell()).cell_with(edges, 1), generators, edit rng)
}
