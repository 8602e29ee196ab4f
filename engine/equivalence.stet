// Merges the absences that symmetry makes equivalent, and keeps the largest of each set, which goes
// by h, then k, then l.
//
// An operation (R, t) carries the reflection h into hR. Its opposite counts as equivalent too,
// since a pattern has a center of symmetry whether or not the crystal does.

part proofs/equivalence

import ./absence { Absence, IndexLimits, Reflection }
import ./group { Group, Rotation }
import ./matrix { Matrix, Vector }
import ./operation { Operation, steps_per_edge }
import ./options { Options }
import ./refusal { Refusal }

// Whether one of the operations carries the first reflection into the second, or into its opposite.
pub spec fn are_equivalent(first: Reflection, second: Reflection, operations: [Operation]) -> Bool {
  any op in operations { carries(op.rotation, first, second) }
}

spec fn carries(rotation: Matrix, from: Reflection, to: Reflection) -> Bool {
  turns(rotation, from, to) or turns(rotation, from, opposite(to))
}

// Whether `to` is `from` times the rotation.
spec fn turns(r: Matrix, from: Reflection, to: Reflection) -> Bool {
  opaque

  every j in 0..3 {
    from[0] * r[0][j] + from[1] * r[1][j] + from[2] * r[2][j] == to[j]
  }
}

spec fn opposite(hkl: Reflection) -> Reflection { [-hkl[0], -hkl[1], -hkl[2]] }

// Whether no two of the absences are equivalent, in either direction.
pub spec fn are_distinct(absences: [Absence], operations: [Operation]) -> Bool {
  every i in 0..absences.size {
    every j in 0..absences.size {
      i == j or not are_equivalent(absences[i].reflection, absences[j].reflection, operations)
    }
  }
}

// Whether the list has this reflection, or else an equivalent that's larger by h, then k, then l.
pub spec fn stands_for(absences: [Absence], hkl: Reflection, operations: [Operation]) -> Bool {
  any each in absences {
    are_equivalent(hkl, each.reflection, operations) and not is_smaller(each.reflection, hkl)
  }
}

spec fn is_smaller(hkl: Reflection, other: Reflection) -> Bool {
  absence.is_before(hkl, other[0], other[1], other[2])
}

// Whether none of a reflection's larger equivalents is wanted and within the limits.
spec fn is_largest(
  hkl: Reflection,
  limits: IndexLimits,
  operations: [Operation],
  is_wanted: pure fn(Reflection) -> Bool,
) -> Bool {
  every other: Reflection {
    not (is_rival(other, hkl, limits, is_wanted) and are_equivalent(hkl, other, operations))
  }
}

spec fn is_rival(
  other: Reflection,
  hkl: Reflection,
  limits: IndexLimits,
  is_wanted: pure fn(Reflection) -> Bool,
) -> Bool {
  is_smaller(hkl, other) and absence.is_within(other, limits) and is_wanted(other)
}

// Whether a merged list really is too large, in the way that a refusal says. Only the largest of
// each set counts toward its length.
pub spec fn is_fair(
  refusal: Refusal,
  limits: IndexLimits,
  operations: [Operation],
  options: Options,
  is_wanted: pure fn(Reflection) -> Bool,
) -> Bool {
  absence.is_fair(
    refusal,
    limits,
    operations,
    options,
    hkl => is_wanted(hkl) and is_largest(hkl, limits, operations, is_wanted),
  )
}

// Returns what `absence.list` would, but with only the largest of each set of equivalents. The
// others are passed over in the search, so they take no memory and don't count toward
// `max_absences`.
pub fn merged_list(
  limits: IndexLimits,
  symmetry: Group,
  options: Options,
  is_wanted: pure fn(Reflection) -> Bool,
) -> List<Absence> fails Refusal {
  spec operations = symmetry.operations

  claim if succeeds { absence.are_wanted(result, limits, operations, is_wanted) }
  claim if succeeds {
    every each in result { absence.find(each.reflection, operations) == each }
  }

  claim if succeeds { are_distinct(result, operations) }
  claim if succeeds {
    every hkl: Reflection {
      if absence.is_within(hkl, limits) and is_wanted(hkl) and absence.is_forced(hkl, operations) {
        stands_for(result, hkl, operations)
      }
    }
  }

  claim if succeeds {
    absence.search_size(limits) <= options.max_reflections and result.size <= options.max_absences
  }

  claim if fails refusal { is_fair(refusal, limits, operations, options, is_wanted) }

  rotations = symmetry.rotations()
  prove every hkl: Reflection {
    is_largest_under(hkl, rotations, limits, is_wanted)
      == is_largest(hkl, limits, operations, is_wanted)
  }

  merged = absence.list(
    limits,
    symmetry.operations,
    options,
    hkl => is_wanted(hkl) and is_largest_under(hkl, rotations, limits, is_wanted),
  )

  proof largest_are_distinct(merged, limits, symmetry, is_wanted)
  prove every hkl: Reflection {
    if absence.is_within(hkl, limits) and is_wanted(hkl) and absence.is_forced(hkl, operations) {
      stands_for(merged, hkl, operations)
    }
  } by {
    largest_stand_for_all(merged, hkl, limits, symmetry, is_wanted)
  }

  merged
}

// Whether a reflection is the largest of its set that's wanted and within the limits. This is what
// `is_largest` says, worked out a rotation at a time.
fn is_largest_under(
  hkl: Reflection,
  rotations: [Rotation],
  limits: IndexLimits,
  is_wanted: pure fn(Reflection) -> Bool,
) -> Bool {
  claim result == every rotation in rotations {
    every other: Reflection {
      not (is_rival(other, hkl, limits, is_wanted) and carries(rotation, hkl, other))
    }
  }

  not rotations.any(rotation => is_replaced(hkl, rotation, limits, is_wanted))
}

// Whether the reflection's image under a rotation, or that image's opposite, takes its place.
fn is_replaced(
  hkl: Reflection,
  rotation: Rotation,
  limits: IndexLimits,
  is_wanted: pure fn(Reflection) -> Bool,
) -> Bool {
  claim result == any other: Reflection {
    is_rival(other, hkl, limits, is_wanted) and carries(rotation, hkl, other)
  }

  image = matrix.row_times(hkl, rotation)
  reversed = matrix.scaled(image, -1)
  prove if matrix.is_small_vector(image) {
    carries(rotation, hkl, image) and carries(rotation, hkl, reversed)
  }

  replaces(image, hkl, limits, is_wanted) or replaces(reversed, hkl, limits, is_wanted)
}

// Whether an equivalent is larger than the reflection, and was asked for too. A set can reach past
// the request, and would be lost if one that's outside could stand for it.
fn replaces(
  other: Vector,
  hkl: Reflection,
  limits: IndexLimits,
  is_wanted: pure fn(Reflection) -> Bool,
) -> Bool {
  [h, k, l] = other
  (h, k, l) > (hkl[0], hkl[1], hkl[2])
    and h.abs() <= limits[0]
    and k.abs() <= limits[1]
    and l.abs() <= limits[2]
    and is_wanted(other)
}
