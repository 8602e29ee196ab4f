// The classes of reflections that conditions are about, and their names.

part proofs/class

import ./matrix { Axis, Matrix, Vector, are_parallel, exact_dot }
import ./notation

// The reflections whose indices some operation leaves alone. An axis or a first reflection has no
// common factor, and its first nonzero number is positive.
pub type ReflectionClass =
  // Every reflection.
  | all
  // Those with hu + kv + lw = 0, for the axis [u v w].
  | zone(axis: Vector)
  // The multiples of this reflection.
  | row(first: Vector)

// Whether a reflection is of this class, however high its indices are.
pub spec fn ReflectionClass.contains(self, hkl: Vector) -> Bool {
  opaque

  match self {
    :all => true
    :zone(axis) => exact_dot(hkl, axis) == 0
    :row(first) => are_parallel(hkl, first)
  }
}

// Whether hR = h.
pub spec fn leaves_alone(r: Matrix, hkl: Vector) -> Bool {
  every j in 0..3 {
    hkl[0] * r[0][j] + hkl[1] * r[1][j] + hkl[2] * r[2][j] == hkl[j]
  }
}

// Whether the rotation leaves just these reflections alone.
pub spec fn is_fixed_by(fixed: ReflectionClass?, rotation: Matrix) -> Bool {
  every hkl: Vector {
    leaves_alone(rotation, hkl)
      == if fixed is some(found) { found.contains(hkl) } else { hkl == [0, 0, 0] }
  }
}

// Returns the reflections whose indices a rotation leaves alone, or none if that's only (0 0 0).
pub fn fixed_by(rotation: Matrix) -> ReflectionClass? {
  claim is_fixed_by(result, rotation)

  // They're the ones at right angles to each column of the rotation less the identity.
  columns = matrix.transposed(rotation)
  [a, b, c] =
    matrix.map([0, 1, 2], i => matrix.add(columns[i], matrix.scaled(matrix.identity[i], -1)))
  normal_to(a, b, c)
}

fn normal_to(a: Vector, b: Vector, c: Vector) -> ReflectionClass? {
  claim every hkl: Vector {
    is_normal(hkl, a, b, c)
      == if result is some(found) { found.contains(hkl) } else { hkl == [0, 0, 0] }
  }

  if matrix.determinant([a, b, c]) != 0 {
    prove every hkl: Vector { is_normal(hkl, a, b, c) == (hkl == [0, 0, 0]) } by {
      normal_of_solid(hkl, a, b, c)
    }

    return none
  }

  crosses = [matrix.cross(a, b), matrix.cross(a, c), matrix.cross(b, c)]
  if crosses.first_where(v => v != [0, 0, 0]) is some(v) {
    prove every hkl: Vector { is_normal(hkl, a, b, c) == are_parallel(hkl, v) } by {
      normal_of_plane(hkl, a, b, c, v)
    }

    return :row(primitive(v))
  }

  if [a, b, c].first_where(v => v != [0, 0, 0]) is some(v) {
    prove every hkl: Vector { is_normal(hkl, a, b, c) == (exact_dot(hkl, v) == 0) } by {
      normal_of_line(hkl, a, b, c, v)
    }

    return :zone(primitive(v))
  }

  ReflectionClass.all
}

// Returns the shortest whole vector on the same line whose first nonzero number is positive.
fn primitive(v: Vector) -> Vector {
  require v != [0, 0, 0]

  claim every hkl: Vector { is_same_line(hkl, v, result) }

  factor = v[0].gcd(v[1]).gcd(v[2]) * v[first_nonzero(v)].sign()
  shortest = matrix.divided_vector(v, factor)
  prove every hkl: Vector { is_same_line(hkl, v, shortest) } by {
    scaling_keeps_line(hkl, v, shortest, factor)
  }

  shortest
}

fn first_nonzero(v: Vector) -> Axis {
  if v[0] != 0 { 0 } else if v[1] != 0 { 1 } else { 2 }
}

pub fn ReflectionClass.has(self, hkl: Vector) -> Bool {
  claim result == @contains(hkl)

  match self {
    :all => true
    :zone(axis) => matrix.dot(hkl, axis) == 0
    :row(first) => matrix.cross(hkl, first) == [0, 0, 0]
  }
}

// Returns the class that a rotation carries this one into.
pub fn ReflectionClass.carried_by(self, rotation: Matrix) -> ReflectionClass {
  match self {
    :all => :all
    :zone(axis) => :zone(primitive(matrix.times_column(rotation, axis)))
    :row(first) => :row(primitive(matrix.row_times(first, rotation)))
  }
}

// Returns what classes are listed by. `hkl` comes first, then zones, then rows. Among those,
// shorter names come first, and then ASCII order.
pub fn ReflectionClass.place(self) -> (Int, Int, Text) {
  name = "{self}"
  kind = match self {
    :all => 0
    :zone(_) => 1
    :row(_) => 2
  }

  (kind, name.size, name)
}

// Returns the index that a zone's name gives in terms of the other two, if there is one.
pub fn dependent_index(axis: Vector) -> Axis? { axis.find_last_where(n => n.abs() == 1) }

// Returns the index that a row's name uses. It's the earliest that gives the others by whole
// coefficients, or else by fractions.
pub fn free_index(first: Vector) -> Axis {
  first.find_where(n => n.abs() == 1) else first_nonzero(first)
}

const letters = "hkl"

ReflectionClass is Shown {
  fn text(self) -> Text {
    match self {
      :all => letters
      :zone(axis) => zone_name(axis)
      :row(first) => row_name(first)
    }
  }
}

fn zone_name(axis: Vector) -> Text {
  dependent = dependent_index(axis) else return "{letters} with {format_sum(axis)}=0"
  var parts = matrix.identity
  parts[dependent] = matrix.add(parts[dependent], matrix.scaled(axis, -axis[dependent]))
  joined(parts.map(part => format_sum(part)))
}

fn row_name(first: Vector) -> Text {
  free = free_index(first)
  joined(first.map(n => {
    common = n.gcd(first[free]) * first[free].sign()
    numerator = format_sum(matrix.scaled(matrix.identity[free], n / common))
    if common == first[free] { numerator } else { "{numerator}/{first[free] / common}" }
  }))
}

// Writes a sum of indices, such as `2h+l`.
pub fn format_sum(coefficients: Vector) -> Text {
  if coefficients == [0, 0, 0] { "0" } else { notation.combination(coefficients, letters) }
}

fn joined(parts: [Text]) -> Text {
  if parts.all(part => part.size == 1) { parts.join("") } else { "({parts.join(", ")})" }
}
