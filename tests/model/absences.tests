// Compares the absences with structure factors and spacings.

import math { tau }
import /engine/operation { Operation }
import /engine/options { Options }
import /engine/samples { slanted_edges }
import ./geometry {
  Triple, along, cartesian_edges, cross, dot, floats, image, map3, minus, norm, random_positions,
  reindexed, volume,
}
import ./subgroup { Subgroup }

fn amplitude(reflection: [Int; 3], positions: [Triple]) -> F64 {
  phases = positions.map(position => tau * dot(floats(reflection), position))
  phases.sum(phase => phase.cos()).hypot(phases.sum(phase => phase.sin()))
}

test "a reflection is listed exactly when the filled cell's waves cancel" (
  subgroup: Subgroup,
  seed: u32,
) {
  crystal = subgroup.crystal(random_positions(seed, 3), Options { merge_distance: 0.0 })
  orbits = crystal.fill().map(orbit => orbit.sites.map(site => site.position))
  listed = crystal.absences([3, 3, 3]).map(absence => floats(absence.reflection))
  for n in 0..343 {
    reflection = [n / 49 - 3, n / 7 % 7 - 3, n % 7 - 3]
    expect listed.has(floats(reflection))
      == orbits.all(orbit => amplitude(reflection, orbit) < 1e-8)
  }
}

fn cancels(op: Operation, reflection: [Int; 3]) -> Bool {
  random_positions(1, 3).all(x => {
    turns = dot(floats(reflection), minus(image(op, x), x))
    from_origin = dot(floats(reflection), image(op, [0.0; 3]))
    turns.is_near(from_origin, 1e-7) and not turns.is_near(turns.round(), 1e-7)
  })
}

test "the earliest centering is blamed, or else the earliest operation" (subgroup: Subgroup) {
  crystal = subgroup.crystal([])
  operations = crystal.operations()
  for absence in crystal.absences([2, 2, 2]) {
    guilty = operations.filter(op => cancels(op, absence.reflection))
    centering = guilty.filter(op => op.rotation == [[1, 0, 0], [0, 1, 0], [0, 0, 1]])
    expect absence.operation == (centering + guilty)[0]
  }
}

// The spacings are worked out on the sample's own edges, where no index within reach is above 5.
test "a list by resolution has every absence within it, however slanted the edges are" (
  subgroup: Subgroup,
  seed: u32,
) {
  crystal = subgroup.crystal([])
  min_spacing = 2.5 + 2.0 * random_positions(seed, 1)[0][0]
  edges = cartesian_edges(subgroup.sample.cell())
  reciprocal = map3([0, 1, 2], i => cross(edges[(i + 1) % 3], edges[(i + 2) % 3]))
  var expected = List<[Int; 3]>()
  for n in 0..13 * 13 * 13 {
    own = [n / 169 - 6, n / 13 % 13 - 6, n % 13 - 6]
    if norm(along(reciprocal, floats(own))) * min_spacing > volume(edges) { continue }
    reflection = reindexed(own, slanted_edges(subgroup.slants))
    if crystal.absence(reflection) is not none { expected.push(reflection) }
  }

  expect crystal.absences_to_resolution(min_spacing).map(absence => floats(absence.reflection))
    == expected.sorted_by(hkl => (hkl[0], hkl[1], hkl[2])).map(hkl => floats(hkl))

  // The reduced crystal has the same ones under its own indices, apart from those of centering.
  given_edges = crystal.reduced_cell().given_edges
  in_reduced = crystal.reduced().absences_to_resolution(min_spacing)
  expect Set.of(in_reduced.map(absence => reindexed(absence.reflection, given_edges)))
    == Set.of(expected.filter(hkl => crystal.absence(hkl)?.cause != :centering))
}
