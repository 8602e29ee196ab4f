// Finds the reflections that symmetry forces to be absent, and the operation that's responsible.
//
// An operation (R, t) gives F(hR) = F(h) exp(-2πi h·t), whatever the atoms are. If it leaves h as
// it is and h·t isn't whole, F(h) equals itself with another phase, and only zero does that.

import ./matrix { Vector }
import ./notation
import ./operation { Operation, steps_per_edge }
import ./options { Options }
import ./refusal { Refusal }

// The Miller indices h, k and l, each from -100,000 to 100,000.
pub type Reflection = Vector where matrix.is_small_vector(it)

// The largest size of h, of k and of l.
pub type IndexLimits = [IndexLimit; 3]
pub type IndexLimit = Int where 0 <= it <= matrix.max_entry

pub table Cause | words: Str {
  centering     | "centering translation"
  screw_axis    | "screw axis"
  glide_plane   | "glide plane"
}

// Returns the kind of an operation that forces some absence.
pub fn cause_of(op: Operation) -> Cause {
  if op.is_translation() { return :centering }

  // Of the operations that change hand, only a mirror leaves any reflection as it is.
  if matrix.determinant(op.rotation) > 0 { :screw_axis } else { :glide_plane }
}

// A reflection that must be missing, and why.
pub data Absence {
  reflection: Reflection,
  // An operation of the group that forces it.
  operation: Operation,
  // What kind of operation that is.
  cause: Cause,
}

Absence is Shown {
  fn text(self) -> Text {
    [h, k, l] = @reflection
    steps = scattered_phase(@reflection, @operation.shift)
    "({h} {k} {l}) is absent: the {@cause.words} ({@operation}) puts each atom's copy {notation.fraction(steps)} of a wave out of phase, so their waves cancel"
  }
}

// Returns the phase of a wave that's scattered from a point, in steps of a whole wave.
fn scattered_phase(reflection: Reflection, point: operation.Point) -> Int {
  matrix.dot(reflection, point).floor_mod(steps_per_edge)
}

fn forces(op: Operation, reflection: Reflection) -> Bool {
  claim result == is_forced_by(op, reflection)

  matrix.row_times(reflection, op.rotation) == reflection
    and scattered_phase(reflection, op.shift) != 0
}

// The rule for an absence, as a textbook has it: hR = h, and h·t isn't a whole number.
pub spec fn is_forced_by(op: Operation, hkl: Vector) -> Bool {
  (r, t) = (op.rotation, op.shift)
  (every j in 0..3 {
    hkl[0] * r[0][j] + hkl[1] * r[1][j] + hkl[2] * r[2][j] == hkl[j]
  }) and (hkl[0] * t[0] + hkl[1] * t[1] + hkl[2] * t[2]) % steps_per_edge != 0
}

pub spec fn is_forced(hkl: Vector, operations: [Operation]) -> Bool {
  any op in operations { is_forced_by(op, hkl) }
}

// Whether an absence names one of these operations, and that one does force it. It has to blame
// centering if any pure translation forces it, and a glide plane only if the hand changes.
pub spec fn Absence.is_justified(self, operations: [Operation]) -> Bool {
  operations.has(@operation)
    and is_forced_by(@operation, @reflection)
    and (@cause == :centering) == (@operation.rotation == matrix.identity)
    and (@cause == :glide_plane) == (matrix.volume_of(@operation.rotation) <= 0)
    and (@cause == :centering or every op in operations {
      op.rotation != matrix.identity or not is_forced_by(op, @reflection)
    })
}

// Whether the list is in order of h, then k, then l, and has no reflection twice.
pub spec fn is_in_order(absences: [Absence]) -> Bool {
  every j in 0..absences.size {
    [h, k, l] = absences[j].reflection
    every i in 0..j { is_before(absences[i].reflection, h, k, l) }
  }
}

pub spec fn is_before(hkl: Reflection, h: Int, k: Int, l: Int) -> Bool {
  hkl[0] < h or (hkl[0] == h and (hkl[1] < k or (hkl[1] == k and hkl[2] < l)))
}

pub spec fn is_within(hkl: Reflection, limits: IndexLimits) -> Bool {
  hkl[0].abs() <= limits[0] and hkl[1].abs() <= limits[1] and hkl[2].abs() <= limits[2]
}

// The number of reflections that are within the limits.
pub spec fn search_size(limits: IndexLimits) -> Int {
  (2 * limits[0] + 1) * (2 * limits[1] + 1) * (2 * limits[2] + 1)
}

// Whether these are true absences that are wanted and within the limits, each once and in order.
pub spec fn are_wanted(
  found: [Absence],
  limits: IndexLimits,
  operations: [Operation],
  is_wanted: pure fn(Reflection) -> Bool,
) -> Bool {
  is_in_order(found) and every each in found {
    each.is_justified(operations)
      and is_within(each.reflection, limits)
      and is_wanted(each.reflection)
  }
}

// Whether a list of the wanted absences really is too large, in the way that a refusal says. The
// list's own length is blamed only if the search is within its limit.
pub spec fn is_fair(
  refusal: Refusal,
  limits: IndexLimits,
  operations: [Operation],
  options: Options,
  is_wanted: pure fn(Reflection) -> Bool,
) -> Bool {
  match refusal {
    :too_many_reflections(size, limit) =>
      size == search_size(limits) and limit == options.max_reflections and size > limit
    :too_many_absences(limit) => search_size(limits) <= options.max_reflections
      and limit == options.max_absences
      and any found: List<Absence> {
        found.size > limit and are_wanted(found, limits, operations, is_wanted)
      }
    else => false
  }
}

// Returns why a reflection is absent, or none if symmetry allows it.
pub fn find(reflection: Reflection, operations: [Operation]) -> Absence? {
  claim (result is not none) == is_forced(reflection, operations)
  claim if result is some(found) {
    found.reflection == reflection and found.is_justified(operations)
  }

  // Centering comes first. A plain rotation or mirror that's combined with it can force the same
  // absence, and would then be called a screw axis or a glide plane that isn't there.
  if operations.first_where(op => op.is_translation() and forces(op, reflection)) is some(op) {
    return Absence { reflection, operation: op, cause: cause_of(op) }
  }

  op = try operations.first_where(op => forces(op, reflection))
  Absence { reflection, operation: op, cause: cause_of(op) }
}

// Returns the wanted absences within the limits, in order of h, then k, then l. It's all of them or
// a refusal, since a reflection that was left off would look allowed.
pub fn list(
  limits: IndexLimits,
  operations: [Operation],
  options: Options,
  is_wanted: pure fn(Reflection) -> Bool,
) -> List<Absence> fails Refusal {
  claim if succeeds { are_wanted(result, limits, operations, is_wanted) }
  claim if succeeds {
    every each in result { find(each.reflection, operations) == each }
  }

  claim if succeeds {
    every hkl: Reflection {
      if is_within(hkl, limits) and is_wanted(hkl) and is_forced(hkl, operations) {
        any each in result { each.reflection == hkl }
      }
    }
  }

  claim if succeeds {
    search_size(limits) <= options.max_reflections and result.size <= options.max_absences
  }

  claim if fails refusal { is_fair(refusal, limits, operations, options, is_wanted) }

  // A search that's too large isn't begun.
  claim if search_size(limits) > options.max_reflections { find never called }

  size = (2 * limits[0] + 1) * (2 * limits[1] + 1) * (2 * limits[2] + 1)
  if size > options.max_reflections {
    fail Refusal.too_many_reflections(size, options.max_reflections)
  }

  var found = List<Absence>()
  for h in -limits[0]..limits[0] + 1 {
    invariant lists_before(found, h, -limits[1], -limits[2], limits, operations, is_wanted)

    for k in -limits[1]..limits[1] + 1 {
      invariant lists_before(found, h, k, -limits[2], limits, operations, is_wanted)

      for l in -limits[2]..limits[2] + 1 {
        invariant lists_before(found, h, k, l, limits, operations, is_wanted)
        invariant are_wanted(found, limits, operations, is_wanted)
        invariant every each in found { is_before(each.reflection, h, k, l) }
        invariant every each in found { find(each.reflection, operations) == each }

        // This is what bounds the memory of a call that's refused.
        invariant found.size <= options.max_absences

        if is_wanted([h, k, l]) and find([h, k, l], operations) is some(absence) {
          found.push(absence)
          if found.size > options.max_absences {
            prove are_wanted(found, limits, operations, is_wanted)
            fail Refusal.too_many_absences(options.max_absences)
          }
        }
      }
    }
  }

  found
}

// Whether the list has every wanted absence that comes before (h k l).
spec fn lists_before(
  found: [Absence],
  h: Int,
  k: Int,
  l: Int,
  limits: IndexLimits,
  operations: [Operation],
  is_wanted: pure fn(Reflection) -> Bool,
) -> Bool {
  every hkl: Reflection {
    if is_before(hkl, h, k, l)
        and is_within(hkl, limits)
        and is_wanted(hkl)
        and is_forced(hkl, operations) {
      any each in found { each.reflection == hkl }
    }
  }
}

// Why the rule is right. Wherever an atom is, the operation's copy of it scatters with one and the
// same change of phase, and that change isn't a whole wave. So no structure can give the
// reflection.
pub proof fn every_copy_is_out_of_phase(op: Operation, hkl: Reflection, atom: operation.Point) {
  require is_forced_by(op, hkl)

  claim scattered_phase(hkl, op.apply(atom))
    == (scattered_phase(hkl, atom) + scattered_phase(hkl, op.shift)) % steps_per_edge
  claim scattered_phase(hkl, op.apply(atom)) != scattered_phase(hkl, atom)

  unwrapped = matrix.add(matrix.times_column(op.rotation, atom), op.shift)
  operation.wrapping_keeps_phase(hkl, unwrapped)
  prove matrix.dot(hkl, unwrapped) == matrix.dot(hkl, atom) + matrix.dot(hkl, op.shift)
}
