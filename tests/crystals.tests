// Crystals and helpers that the whole library's tests share.

import /crystal { Crystal }
import /engine/absence { Absence }
import /engine/cell { Cell }
import /engine/matrix { Vector }
import /engine/options { Options }
import /engine/samples { Sample, cell_of, texts }

// Returns a crystal with no atoms. The generators have semicolons between them.
pub fn grown(cell: Cell, generators: Str, options: Options = Options {}) -> Crystal {
  Crystal.new(cell, texts(generators), [], options)
}

pub fn monoclinic(generators: Str, options: Options = Options {}) -> Crystal {
  grown(cell_of(5.1, 6.2, 7.3, beta: 104.0), generators, options)
}

pub fn spinel(options: Options = Options {}, generators: Str = Sample.fd_3m.generators) -> Crystal {
  grown(cell_of(8.08, 8.08, 8.08), generators, options)
}

pub fn indices(absences: [Absence]) -> List<Vector> {
  absences.map(absence => matrix.map(absence.reflection, index => index))
}
