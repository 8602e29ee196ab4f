// Merges the absences that symmetry makes equivalent, and keeps one of each set.
//
// An operation (R, t) carries the reflection h into hR. Its opposite counts as equivalent too,
// since a pattern has a center of symmetry whether or not the crystal does.

import ./absence { Absence, IndexLimits, Reflection }
import ./group { Group }
import ./matrix { Matrix, Vector }
import ./options { Options }
import ./refusal { Refusal }

// Returns what `absence.list` would, but with only the last of each set of equivalents. The others
// are passed over in the search, so they take no memory and don't count toward `max_absences`.
pub fn merged_list(
  limits: IndexLimits,
  symmetry: Group,
  options: Options,
  is_wanted: pure fn(Reflection) -> Bool,
) -> List<Absence> fails Refusal {
  rotations = symmetry.rotations()
  absence.list(
    limits,
    symmetry.operations,
    options,
    hkl => is_wanted(hkl) and is_last(hkl, rotations, limits, is_wanted),
  )
}

// Whether none of a reflection's equivalents takes its place.
fn is_last(
  hkl: Reflection,
  rotations: [Matrix],
  limits: IndexLimits,
  is_wanted: pure fn(Reflection) -> Bool,
) -> Bool {
  rotations.all(rotation => {
    image = matrix.row_times(hkl, rotation)
    not replaces(image, hkl, limits, is_wanted)
      and not replaces(matrix.scaled(image, -1), hkl, limits, is_wanted)
  })
}

// Whether an equivalent is larger than the reflection, and was asked for too. A set can reach past
// the request, and would be lost if one that's outside could stand for it.
fn replaces(
  other: Vector,
  hkl: Reflection,
  limits: IndexLimits,
  is_wanted: pure fn(Reflection) -> Bool,
) -> Bool {
  [h, k, l] = other
  (h, k, l) > (hkl[0], hkl[1], hkl[2])
    and h.abs() <= limits[0]
    and k.abs() <= limits[1]
    and l.abs() <= limits[2]
    and is_wanted(other)
}
