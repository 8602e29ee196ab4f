// Merges the absences that symmetry makes equivalent, and keeps one of each set.
//
// An operation (R, t) carries the reflection h into hR. Its opposite counts as equivalent too,
// since a pattern has a center of symmetry whether or not the crystal does.

part proofs/equivalence

import ./absence { Absence, IndexLimits, Reflection }
import ./group { Group }
import ./matrix { Matrix, Vector }
import ./operation { Operation, steps_per_edge }
import ./options { Options }
import ./refusal { Refusal }

// Whether one of the operations carries the first reflection into the second, or into its opposite.
pub spec fn are_equivalent(first: Reflection, second: Reflection, operations: [Operation]) -> Bool {
  any op in operations { carries(op.rotation, first, second) }
}

spec fn carries(rotation: Matrix, from: Reflection, to: Reflection) -> Bool {
  turns(rotation, from, to) or turns(rotation, from, opposite(to))
}

// Whether `to` is `from` times the rotation.
spec fn turns(r: Matrix, from: Reflection, to: Reflection) -> Bool {
  opaque

  every j in 0..3 {
    from[0] * r[0][j] + from[1] * r[1][j] + from[2] * r[2][j] == to[j]
  }
}

spec fn opposite(hkl: Reflection) -> Reflection { [-hkl[0], -hkl[1], -hkl[2]] }

// Returns what `absence.list` would, but with only the last of each set of equivalents. The others
// are passed over in the search, so they take no memory and don't count toward `max_absences`.
pub fn merged_list(
  limits: IndexLimits,
  symmetry: Group,
  options: Options,
  is_wanted: pure fn(Reflection) -> Bool,
) -> List<Absence> fails Refusal {
  rotations = symmetry.rotations()
  absence.list(
    limits,
    symmetry.operations,
    options,
    hkl => is_wanted(hkl) and is_last(hkl, rotations, limits, is_wanted),
  )
}

// Whether none of a reflection's equivalents takes its place.
fn is_last(
  hkl: Reflection,
  rotations: [Matrix],
  limits: IndexLimits,
  is_wanted: pure fn(Reflection) -> Bool,
) -> Bool {
  rotations.all(rotation => {
    image = matrix.row_times(hkl, rotation)
    not replaces(image, hkl, limits, is_wanted)
      and not replaces(matrix.scaled(image, -1), hkl, limits, is_wanted)
  })
}

// Whether an equivalent is larger than the reflection, and was asked for too. A set can reach past
// the request, and would be lost if one that's outside could stand for it.
fn replaces(
  other: Vector,
  hkl: Reflection,
  limits: IndexLimits,
  is_wanted: pure fn(Reflection) -> Bool,
) -> Bool {
  [h, k, l] = other
  (h, k, l) > (hkl[0], hkl[1], hkl[2])
    and h.abs() <= limits[0]
    and k.abs() <= limits[1]
    and l.abs() <= limits[2]
    and is_wanted(other)
}
