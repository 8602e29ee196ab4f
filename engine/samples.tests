// Space groups for the tests, with generators and orders from International Tables, volume A.

import ./cell { Cell }
import ./group { Group }
import ./matrix { Matrix, Vector }
import ./notation
import ./operation { Operation }

pub table Sample | order: Int | generators: Str {
  p1             | 1          | ""
  p_1            | 2          | "-x,-y,-z"
  p21_c          | 4          | "-x,y+1/2,-z+1/2; -x,-y,-z"
  c2_m           | 8          | "-x,y,-z; -x,-y,-z; x+1/2,y+1/2,z"
  p212121        | 4          | "-x+1/2,-y,z+1/2; -x,y+1/2,-z+1/2"
  pnma           | 8          | "-x+1/2,-y,z+1/2; -x,y+1/2,-z; -x,-y,-z"
  fdd2           | 16         | "-x,-y,z; x+1/4,-y+1/4,z+1/4; x+1/2,y+1/2,z"
  p42_mnm        | 16         | "-y+1/2,x+1/2,z+1/2; -x+1/2,y+1/2,-z+1/2; -x,-y,-z"
  i41_amd        | 32         | "-y+1/4,x+3/4,z+1/4; -x+1/2,y,-z+1/2; -x,-y,-z; x+1/2,y+1/2,z+1/2"
  r_3c           | 36         | "-y,x-y,z; y,x,-z+1/2; -x,-y,-z; x+2/3,y+1/3,z+1/3"
  p61            | 6          | "x-y,x,z+1/6"
  p63_mmc        | 24         | "x-y,x,z+1/2; y,x,-z; -x,-y,-z"
  pa_3           | 24         | "-x+1/2,-y,z+1/2; z,x,y; -x,-y,-z"
  fm_3m          | 192        | "-y,x,z; z,x,y; -x,-y,-z; x,y+1/2,z+1/2"
  fd_3m          | 192        | "-x+3/4,-y+1/4,z+1/2; z,x,y; y+3/4,x+1/4,-z+1/2; -x,-y,-z; x,y+1/2,z+1/2"
  ia_3d          | 96         | "-x+1/2,-y,z+1/2; z,x,y; y+3/4,x+1/4,-z+1/4; -x,-y,-z"
}

// The symmetry of any site is a subgroup of m-3m or of 6/mmm. The first is here on the primitive
// axes of each cubic lattice.
pub table Lattice | angle: F64 | gamma: F64 | subgroup_count: Int | generators: Str {
  cubic           | 90.0       | 90.0       | 98                  | "-y,x,z; z,x,y; -x,-y,-z"
  face_centered   | 60.0       | 60.0       | 98                  | "y,z,-x-y-z; y,x,z; -x,-y,-z"
  body_centered   | 109.471221 | 109.471221 | 98                  | "y-x,z-x,-x; y,x,z; -x,-y,-z"
  hexagonal       | 90.0       | 120.0      | 54                  | "x-y,x,z; y,x,z; -x,-y,-z"
}

pub fn cell_of(
  a: F64,
  b: F64,
  c: F64,
  alpha: F64 = 90.0,
  beta: F64 = 90.0,
  gamma: F64 = 90.0,
) -> Cell {
  Cell { a, b, c, alpha, beta, gamma }
}

// Returns a cell of the sample's crystal system.
pub fn Sample.cell(self) -> Cell {
  match self {
    :p1 | :p_1 => cell_of(7.1, 8.3, 9.7, 81.0, 102.0, 113.0)
    :p21_c | :c2_m => cell_of(11.2, 8.3, 9.7, beta: 124.0)
    :p212121 | :pnma | :fdd2 => cell_of(11.2, 8.3, 9.7)
    :p42_mnm | :i41_amd => cell_of(8.3, 8.3, 11.2)
    :r_3c | :p61 | :p63_mmc => cell_of(8.3, 8.3, 13.1, gamma: 120.0)
    :pa_3 | :fm_3m | :fd_3m | :ia_3d => cell_of(11.2, 11.2, 11.2)
  }
}

// Splits operations that have semicolons between them.
pub fn texts(generators: Str) -> List<Text> {
  generators.split(';').filter(text => not text.is_blank()).map(text => copy text)
}

pub fn parsed(generators: Str) -> List<Operation> {
  texts(generators).map(text => notation.parse(text))
}

pub fn closed(generators: Str) -> Group { group.close(parsed(generators), 512) }

pub fn has_shape(cell: Cell, expected: Cell, tolerance: F64 = 1e-6) -> Bool {
  cell.a.is_near(expected.a, tolerance)
    and cell.b.is_near(expected.b, tolerance)
    and cell.c.is_near(expected.c, tolerance)
    and cell.alpha.is_near(expected.alpha, tolerance)
    and cell.beta.is_near(expected.beta, tolerance)
    and cell.gamma.is_near(expected.gamma, tolerance)
}

// Adds one edge to another, or with `to` equal to `from`, cycles the three.
pub data Slant { from: Axis, to: Axis, times: Few }
pub type Axis = Int where 0 <= it <= 2
pub type Few = Int where -2 <= it <= 2
pub type Slants = List<Slant> where it.size <= 4

// Returns other edges for the same lattice, with the same hand.
pub fn slanted_edges(slants: [Slant]) -> Matrix {
  var edges = matrix.identity
  for slant in slants {
    if slant.from == slant.to {
      edges = [edges[1], edges[2], edges[0]]
    } else {
      edges[slant.to] = matrix.add(edges[slant.to], matrix.scaled(edges[slant.from], slant.times))
    }
  }

  edges
}

// Returns the operation with this rotation and shift on other edges, which may be a supercell's.
// That's none if it doesn't map their lattice onto itself, or if a coefficient would be too large.
pub fn on_edges(rotation: Matrix, shift: Vector, edges: Matrix) -> Operation? {
  to_old = matrix.transposed(edges)
  (to_new, size) = (matrix.adjugate(to_old), matrix.determinant(to_old))
  turned = matrix.product(to_new, matrix.product(rotation, to_old))
  if turned.any(row => row.any(n => n % size != 0)) { return none }

  carried = matrix.divided(turned, size)
  if not matrix.is_small(carried) { return none }
  Operation {
    rotation: carried,
    shift: operation.wrapped(matrix.divided_vector(matrix.times_column(to_new, shift), size)),
  }
}
