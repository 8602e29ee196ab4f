// Finds the reflections that symmetry forces to be absent, and the operation that's responsible.
//
// An operation (R, t) gives F(hR) = F(h) exp(-2πi h·t), whatever the atoms are. If it leaves h as
// it is and h·t isn't whole, F(h) equals itself with another phase, and only zero does that.

import ./matrix { Vector }
import ./notation
import ./operation { Operation, steps_per_edge }

// The Miller indices h, k and l, each from -100,000 to 100,000.
pub type Reflection = Vector where matrix.is_small_vector(it)

// The largest size of h, of k and of l.
pub type IndexLimits = [IndexLimit; 3]
pub type IndexLimit = Int where 0 <= it <= matrix.max_entry

pub table Cause | words: Str {
  centering     | "centering translation"
  screw_axis    | "screw axis"
  glide_plane   | "glide plane"
}

// A reflection that must be missing, and why.
pub data Absence {
  reflection: Reflection,
  // An operation of the group that forces it.
  operation: Operation,
  // What kind of operation that is.
  cause: Cause,
}

Absence is Shown {
  fn text(self) -> Text {
    [h, k, l] = @reflection
    steps = phase(@reflection, @operation.shift)
    "({h} {k} {l}) is absent: the {@cause.words} ({@operation}) puts each atom's copy {notation.fraction(steps)} of a wave out of phase, so their waves cancel"
  }
}

// Returns the phase of a wave that's scattered from a point, in steps of a whole wave.
fn phase(reflection: Reflection, point: operation.Point) -> Int {
  matrix.dot(reflection, point).floor_mod(steps_per_edge)
}

fn forces(op: Operation, reflection: Reflection) -> Bool {
  matrix.row_times(reflection, op.rotation) == reflection and phase(reflection, op.shift) != 0
}

// Returns why a reflection is absent, or none if symmetry allows it.
pub fn find(reflection: Reflection, operations: [Operation]) -> Absence? {
  // Centering comes first. A plain rotation or mirror that's combined with it can force the same
  // absence, and would then be called a screw axis or a glide plane that isn't there.
  if operations.first_where(op => op.is_translation() and forces(op, reflection)) is some(op) {
    return Absence { reflection, operation: op, cause: :centering }
  }

  // Of the operations that change hand, only a mirror leaves any reflection as it is.
  op = try operations.first_where(op => forces(op, reflection))
  cause = if matrix.determinant(op.rotation) > 0 { Cause.screw_axis } else { Cause.glide_plane }
  Absence { reflection, operation: op, cause }
}

// Returns the wanted absences within the limits, in order of h, then k, then l.
pub fn list(
  limits: IndexLimits,
  operations: [Operation],
  is_wanted: pure fn(Reflection) -> Bool,
) -> List<Absence> {
  var found = List<Absence>()
  for h in -limits[0]..limits[0] + 1 {
    for k in -limits[1]..limits[1] + 1 {
      for l in -limits[2]..limits[2] + 1 {
        if is_wanted([h, k, l]) and find([h, k, l], operations) is some(absence) {
          found.push(absence)
        }
      }
    }
  }

  found
}
