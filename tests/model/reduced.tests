// Compares a crystal with its own reduced one.

import /engine/samples { has_shape }
import ./geometry {
  along, cartesian_edges, coordinates, image, is_same_place, map3, random_positions, reindexed,
  shape, volume,
}
import ./subgroup { Subgroup }

test "the reduced cell holds the same crystal" (subgroup: Subgroup, seed: u32) {
  crystal = subgroup.crystal(random_positions(seed, 2) + [subgroup.carried([0.0, 0.0, 0.0])])
  (found, reduced) = (crystal.reduced_cell(), crystal.reduced())

  // Its edges are right-handed lattice vectors that have the shape it reports.
  centering = crystal.operations().filter(op => op.rotation == [[1, 0, 0], [0, 1, 0], [0, 0, 1]])
  expect found.lattice_points == centering.size
  expect volume(found.edges).is_near(1.0 / F64(centering.size), 1e-9)
  expect found.edges.all(edge => centering.any(op => is_same_place(image(op, [0.0; 3]), edge)))
  edges = map3(found.edges, edge => along(cartesian_edges(crystal.cell()), edge))
  expect has_shape(shape(edges), reduced.cell(), 1e-4)

  // Each of its atoms stands for one at every lattice point, and no atom is left over.
  for at, orbit in reduced.fill() {
    given = crystal.fill()[at].sites.map(site => coordinates(found.edges, site.position))
    expect orbit.moved == crystal.fill()[at].moved
    expect given.size == orbit.sites.size * centering.size
    expect orbit.sites.all(
      site => given.count(x => is_same_place(x, site.position)) == centering.size
    )
  }

  // Its absences are the same reflections under their new indices, apart from those of centering.
  expect reduced.operations().size * centering.size == crystal.operations().size
  for n in 0..125 {
    reflection = [n / 25 - 2, n / 5 % 5 - 2, n % 5 - 2]
    given = reindexed(reflection, found.given_edges)
    expect reduced.absence(reflection)?.cause == crystal.absence(given)?.cause
  }
}
