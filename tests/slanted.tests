// On very slanted axes, a crystal has to get the answers that it gets on ordinary ones.

import /crystal { Crystal }
import /engine/absence { Absence }
import /engine/cell { Cell }
import /engine/matrix { Vector }
import /engine/options { Options }
import /engine/samples { cell_of, has_shape, texts }

fn grown(cell: Cell, generators: Str) -> Crystal {
  Crystal.new(cell, texts(generators), [], Options {})
}

fn indices(absences: [Absence]) -> List<Vector> {
  absences.map(absence => matrix.map(absence.reflection, index => index))
}

// A rhombohedron of 20 Å and 80°, and R-3c on the same axes.
const needle = cell_of(
  1013.6183399247383,
  4240.336534026915,
  764.1905754585387,
  1.4659256114719894,
  1.4546736296624163,
  0.012417553260950157,
)

const needle_generators = "2134x+8937y+1431z,-511x-2140y-343z,6x+25y+6z; -x,-y,-z; -2186x-9153y-1539z,513x+2148y+361z+1/2,54x+226y+39z+1/2"

test "operations don't change the reduced cell of a slanted rhombohedron" {
  (generators, order) = each(("", 1), (needle_generators, 12))
  crystal = grown(needle, generators)
  expect crystal.operations().size == order
  expect has_shape(crystal.reduced_cell().cell, cell_of(20.0, 20.0, 20.0, 80.0, 80.0, 80.0))
}

test "a slanted rhombohedron has all six of its first absences" {
  (crystal, spacing) = (grown(needle, needle_generators), each(19.0, 18.0))
  expect indices(crystal.absences_to_resolution(spacing))
    == [[-38, -159, -28], [-22, -92, -17], [-11, -46, -9], [11, 46, 9], [22, 92, 17], [38, 159, 28]]
  expect indices(crystal.merged_absences_to_resolution(spacing)) == [[38, 159, 28]]
}

test "a slanted rhombohedron has no absence before those, and eight more to 10 Å" {
  set_time_limit(120s)
  (spacing, count) = each((19.6, 0), (10.0, 14))
  expect grown(needle, needle_generators).absences_to_resolution(spacing).size == count
}

test "an absence that's just within the resolution is listed, and one just outside it isn't" {
  cell = cell_of(
    232.68863315598378,
    114.82160075525859,
    65.96969000988257,
    142.58146665460316,
    147.37244617057323,
    4.799453262554463,
  )

  crystal = grown(cell, "26x+15y,-45x-26y,18x+10y-z; x,y,z+1/2")
  (spacing, sizes, is_within) = each((6.822422923, (32, 10), true), (6.8224231, (28, 8), false))
  whole = indices(crystal.absences_to_resolution(spacing))
  merged = indices(crystal.merged_absences_to_resolution(spacing))
  expect (whole.size, merged.size) == sizes
  expect whole.has([7, 3, -3]) == is_within and merged.has([7, 3, -3]) == is_within
}
