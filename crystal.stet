// Grows a few symmetry operations and atoms into a full unit cell, and explains which diffraction
// reflections must be missing.

import ./engine/basis
import ./engine/cell { Cell, Metric }
import ./engine/fit
import ./engine/group { Group }
import ./engine/matrix
import ./engine/notation
import ./engine/operation { Operation }
import ./engine/options { Options }
import ./engine/refusal { Refusal }

// A cell with its symmetry. It never changes once it's made.
pub type Crystal { cell: Cell, group: Group }

// Makes a crystal from its cell and a few generating operations, written like `-x, y+1/2, -z`. The
// identity and the translations by whole edges are implied. Centering is a generator like any
// other, such as `x+1/2, y+1/2, z`.
export fn Crystal.new(cell: Cell, generators: [Text], options: Options) -> Crystal fails Refusal {
  metric = Metric.of(cell)
  symmetry = group.close(generators.map(text => parse_operation(text)), options.max_lattice_points)
  short_edges = basis.shortened(matrix.identity, metric)

  // Each generator can be within the tolerance while a product isn't, so all are tested.
  for op in symmetry.operations {
    if fit.distortion(op, short_edges, metric, options) is some(distortion) {
      fail Refusal.misfit(op, distortion)
    }
  }

  Crystal { cell, group: symmetry }
}

// Reads one operation, written like `-x, y+1/2, -z`.
export fn parse_operation(text: Str) -> Operation fails Refusal {
  notation.parse(text) catch flaw { fail Refusal.unreadable(text, flaw) }
}

// Returns the cell's lengths and angles, as they were given.
export fn Crystal.cell(self) -> Cell { @cell }

// Returns every operation of the group, centering included. The identity comes first, and then the
// generators.
export fn Crystal.operations(self) -> List<Operation> { @group.operations }
