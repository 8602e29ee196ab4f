// Lists of absences that are too large to ask for. The Rust tests have the cases that take long.

import /crystal { Crystal }
import /engine/cell { Cell }
import /engine/options { Options }
import /engine/samples { Sample, cell_of, texts }

fn grown(cell: Cell, generators: Str, options: Options = Options {}) -> Crystal {
  Crystal.new(cell, texts(generators), [], options)
}

fn rock_salt(options: Options = Options {}) -> Crystal {
  grown(cell_of(5.64, 5.64, 5.64), Sample.fm_3m.generators, options)
}

test "a slipped decimal point doesn't start a search that would take minutes" {
  protein = grown(cell_of(150.0, 150.0, 300.0, gamma: 120.0), "x-y,x,z+1/6; y,x,-z+1/3")
  expect protein.absences_to_resolution(0.15) fails _
}

test "a slipped decimal point doesn't start a list that would fill the memory" {
  expect rock_salt().absences_to_resolution(0.01) fails _
}
