// Compares merged lists with whole ones that are weeded by hand.

import random
import /crystal { Crystal }
import /engine/absence { Absence }
import /engine/operation { Operation }
import /engine/options { Options }
import /engine/samples { Sample, texts }
import ./geometry { dot, floats, image, map3, minus }
import ./request { Request }
import ./subgroup { Subgroup }

// Returns the reflection whose planes the operation takes to this one's. Each of its indices is the
// number of this one's planes that an edge's image crosses.
fn turned(op: Operation, reflection: [Int; 3]) -> [Int; 3] {
  edges: [[Int; 3]; 3] = [[1, 0, 0], [0, 1, 0], [0, 0, 1]]
  map3(edges, edge => {
    crossed = dot(floats(reflection), minus(image(op, floats(edge)), image(op, [0.0; 3])))
    crossed.round().to_int() else panic("it fits")
  })
}

// Weeds a list as she would by hand. It takes the largest that's left, strikes out all of its
// equivalents, and asks about that one reflection.
fn weeded(absences: [Absence], crystal: Crystal) -> List<Absence> {
  var left = absences.map(absence => absence.reflection), kept = List<Absence>()
  while left.max_by(hkl => (hkl[0], hkl[1], hkl[2])) is some(found) {
    largest = copy found
    images = Set.of(crystal.operations().map(op => turned(op, largest)))
    left.retain(hkl => not images.has(hkl) and not images.has([-hkl[0], -hkl[1], -hkl[2]]))
    kept.insert(0, crystal.absence(largest) else panic("it's listed"))
  }

  kept
}

test "a merged list is the whole one weeded by hand, however slanted the edges are" (
  subgroup: Subgroup,
  is_reduced: Bool,
  seed: u32,
) {
  var rng = random.new(seed)
  request = each(
    Request.by_indices([rng.below(5), rng.below(5), rng.below(5)]),
    Request.by_resolution(2.5 + 3.0 * rng.float()),
  )

  crystal = if is_reduced { subgroup.crystal([]).reduced() } else { subgroup.crystal([]) }
  expect request.answer(crystal, is_merged: true)
    == weeded(request.answer(crystal, is_merged: false), crystal)
}

test "each whole sample group's merged list is the whole one weeded by hand" {
  sample = each(Sample.all)
  request =
    each(Request.by_indices([4, 4, 4]), Request.by_indices([1, 5, 3]), Request.by_resolution(1.6))
  crystal = Crystal.new(sample.cell(), texts(sample.generators), [], Options {})
  expect request.answer(crystal, is_merged: true)
    == weeded(request.answer(crystal, is_merged: false), crystal)
}

test "a set drops out of both lists at once, where rounding decides whether it's listed" {
  cell = Sample.r_3c.cell()
  crystal = Crystal.new(cell, texts(Sample.r_3c.generators), [], Options {})
  var sizes = Set<Int>()

  // These are the floats around the resolution at which (h 1 0) and its equivalents drop out.
  h = each(2.0, 5.0)
  edge = cell.a * (0.75 / (h * h + h + 1.0)).sqrt() * (1.0 + 1e-9)
  for step in 0..16 {
    spacing = F64.from_bits(edge.bits() - 8 + u64(step))
    whole = crystal.absences_to_resolution(spacing)
    sizes.add(whole.size)
    expect crystal.merged_absences_to_resolution(spacing) == weeded(whole, crystal)
  }

  // Some lists have the whole set, and the others have none of it.
  expect sizes.size == 2
}
