// Grows a few symmetry operations and atoms into a full unit cell, and explains which diffraction
// reflections must be missing.

import arrays
import ./engine/basis { Basis }
import ./engine/cell { Cell, Metric }
import ./engine/fit
import ./engine/group { Group }
import ./engine/matrix
import ./engine/niggli
import ./engine/notation
import ./engine/operation { Operation }
import ./engine/options { Options }
import ./engine/refusal { Refusal }

// A cell with its symmetry. It never changes once it's made.
pub type Crystal {
  cell: Cell,
  // The cell's metric, with whatever misfit the tolerances allowed averaged out.
  metric: Metric,
  group: Group,
  reduction: Basis,
}

// The primitive cell with the shortest edges, in Niggli's setting.
pub data ReducedCell {
  cell: Cell,
  // Each row is a reduced edge, in terms of the crystal's own a, b and c.
  edges: [[F64; 3]; 3],
  // Each row is one of the crystal's own edges, in terms of the reduced ones.
  given_edges: [[Int; 3]; 3],
  // How many reduced cells the crystal's own cell holds.
  lattice_points: Int,
}

// Makes a crystal from its cell and a few generating operations, written like `-x, y+1/2, -z`. The
// identity and the translations by whole edges are implied. Centering is a generator like any
// other, such as `x+1/2, y+1/2, z`.
export fn Crystal.new(cell: Cell, generators: [Text], options: Options) -> Crystal fails Refusal {
  given_metric = Metric.of(cell)
  symmetry = group.close(generators.map(text => parse_operation(text)), options.max_lattice_points)
  short_edges = basis.shortened(matrix.identity, given_metric)

  // Each generator can be within the tolerance while a product isn't, so all are tested.
  for op in symmetry.operations {
    if fit.distortion(op, short_edges, given_metric, options) is some(distortion) {
      fail Refusal.misfit(op, distortion)
    }
  }

  metric = given_metric.averaged_over(symmetry.rotations())
  reduction = niggli.reduce(symmetry.lattice_points(), metric)
  Crystal { cell, metric, group: symmetry, reduction }
}

// Reads one operation, written like `-x, y+1/2, -z`.
export fn parse_operation(text: Str) -> Operation fails Refusal {
  notation.parse(text) catch flaw { fail Refusal.unreadable(text, flaw) }
}

// Returns the cell's lengths and angles, as they were given.
export fn Crystal.cell(self) -> Cell { @cell }

// Returns every operation of the group, centering included. The identity comes first, and then the
// generators.
export fn Crystal.operations(self) -> List<Operation> { @group.operations }

// Returns the Niggli cell of the lattice that the cell's edges and the group's centering span.
export fn Crystal.reduced_cell(self) -> ReducedCell {
  denominator = @reduction.denominator
  ReducedCell {
    cell: @metric.cell_with(@reduction.edges, denominator),
    edges: arrays.map(@reduction.edges, edge => arrays.map(edge, n => F64(n) / F64(denominator))),
    given_edges: @reduction.inverse,
    lattice_points: denominator,
  }
}
