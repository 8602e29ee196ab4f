// Compares each atom's sites with its images in floats.

import /crystal { Atom, Crystal }
import /engine/options { Options }
import /engine/samples { Lattice, cell_of, closed, texts }
import ./geometry {
  Triple, along, cartesian_edges, coordinates, dot, floats, image, is_same_place, map3, minus, norm,
  plus, random_positions, shortest_way,
}
import ./subgroup { Subgroup }

fn distinct_images(crystal: Crystal, x: Triple) -> List<Triple> {
  var places = List<Triple>()
  for op in crystal.operations() {
    if not places.any(place => is_same_place(place, image(op, x))) { places.push(image(op, x)) }
  }

  places
}

test "an atom that's typed with rounding has the sites of the exact one" (
  subgroup: Subgroup,
  grid: [u8; 3],
  seed: u32,
) {
  // Eighths in a cubic or tetragonal cell, and sixths in a hexagonal one, are mostly special
  // positions.
  parts = if subgroup.sample.cell().gamma == 120.0 { 6.0 } else { 8.0 }
  exact = map3(grid, n => F64(n) / parts)
  error = map3(random_positions(seed, 1)[0], x => (x - 0.5) / 1000.0)
  crystal = subgroup.crystal([subgroup.carried(plus(exact, error))])
  expected = distinct_images(crystal, subgroup.carried(exact))
  sites = crystal.fill()[0].sites
  expect sites.size == expected.size
  expect expected.all(
    place => sites.count(site => subgroup.distance(site.position, place) < 0.02) == 1
  )
}

test "any atom's sites are its images, each once and well apart" (subgroup: Subgroup, seed: u32) {
  positions = random_positions(seed, 10)
  crystal = subgroup.crystal(positions)
  for at, orbit in crystal.fill() {
    first = orbit.sites[0].position
    expect orbit.moved.is_near(subgroup.distance(first, positions[at]), 1e-5)

    // The longest move is from 0.15 Å off each of three cubic mirrors, to where they meet.
    expect orbit.moved < 0.696
    expect orbit.sites.size == distinct_images(crystal, first).size
    expect orbit.sites.all(site => is_same_place(site.position, image(site.operation, first)))
    expect orbit.sites.all(site => site.position.all(x => 0.0 <= x < 1.0))
    expect orbit.sites[1..].all(site => subgroup.distance(site.position, first) > 0.3)
  }
}

// The smallest edge here is just over three merge distances, so a move can cross half the cell.
test "an atom goes straight to its mirror or axis, and its move is reported, in a cell of any size" (
  lattice: Lattice,
  picks: [u8; 3],
  seed: u32,
) {
  edge = each(0.91, 1.1, 4.0)
  cell = cell_of(edge, edge, edge, lattice.angle, lattice.angle, lattice.gamma)
  edges = cartesian_edges(cell)
  all = closed(lattice.generators).operations
  generators = each(texts(lattice.generators), picks.map(pick => "{all[pick % all.size]}"))
  for random_place in random_positions(seed, 100) {
    // This is within half an ångström of the origin each way, where the mirrors and axes meet.
    position = coordinates(edges, minus(random_place, [0.5; 3]))
    atoms = [Atom { label: "X", position }]
    crystal = Crystal.new(cell, generators, atoms, Options {}) catch :no_common_site(_, _) {
      continue
    }

    orbit = crystal.fill()[0]
    place = orbit.sites[0].position
    way = shortest_way(edges, minus(position, place))
    expect orbit.moved.is_near(norm(along(edges, way)), 1e-6)

    // If no part of the way lies along the mirror or axis, its images there add up to nothing.
    fixing = crystal.operations().filter(op => is_same_place(image(op, place), place))
    expect [0, 1, 2].all(i => fixing.sum(op => dot(floats(op.rotation[i]), way)).abs() < 1e-6)
  }
}
