// Lists of absences with their equivalents merged.

import /crystal { Crystal }
import /engine/absence { Absence, Cause }
import /engine/options { Options }
import /engine/samples { Sample, cell_of }
import ./crystals { grown, indices, monoclinic, spinel }

fn pyrite(options: Options = Options {}) -> Crystal {
  grown(cell_of(5.42, 5.42, 5.42), Sample.pa_3.generators, options)
}

fn lysozyme() -> Crystal {
  grown(cell_of(79.1, 79.1, 37.9), "-y+1/2,x+1/2,z+3/4; y,x,-z")
}

fn calcite() -> Crystal {
  grown(cell_of(4.99, 4.99, 17.06, gamma: 120.0), Sample.r_3c.generators)
}

// Writes the absences' indices on one line, as in `(0 0 1) (0 1 0)`.
fn written(absences: [Absence]) -> Text {
  indices(absences).map(hkl => "({hkl[0]} {hkl[1]} {hkl[2]})").join(" ")
}

test "each absence that's kept names its own screw axis or glide plane" {
  crystal = monoclinic("-x,y+1/2,-z+1/2; -x,-y,-z")
  merged = crystal.merged_absences([1, 1, 1])
  expect crystal.absences([1, 1, 1]).size == 8
  expect written(merged) == "(0 0 1) (0 1 0) (1 0 -1) (1 0 1)"
  expect merged.map(absence => "{absence.cause.name} {absence.operation}") == [
    "glide_plane x, -y+1/2, z+1/2",
    "screw_axis -x, y+1/2, -z+1/2",
    "glide_plane x, -y+1/2, z+1/2",
    "glide_plane x, -y+1/2, z+1/2",
  ]
}

test "a crystal with no absences has an empty merged list" {
  expect monoclinic("-x,-y,-z").merged_absences([1, 1, 1]).is_empty()
}

test "opposites are merged without a center of symmetry, and the cell's shape merges nothing" {
  crystal = monoclinic("x+1/2,y+1/2,z")
  expect crystal.absences([1, 1, 1]).size == 12
  expect written(crystal.merged_absences([1, 1, 1]))
    == "(0 1 -1) (0 1 0) (0 1 1) (1 0 -1) (1 0 0) (1 0 1)"
}

test "pyrite's 30 absences merge into three" {
  expect pyrite().absences([2, 2, 2]).size == 30
  expect written(pyrite().merged_absences([2, 2, 2])) == "(1 0 0) (1 1 0) (2 0 1)"
}

test "a set that reaches past the indices keeps its largest that's within them" {
  expect written(pyrite().merged_absences([0, 2, 2])) == "(0 1 0) (0 1 1) (0 1 2)"
  expect written(pyrite().merged_absences([0, 0, 3])) == "(0 0 1) (0 0 3)"

  // On hexagonal axes that happens with equal limits too: (1 1 1) is equivalent to (2 -1 1).
  expect written(calcite().merged_absences([1, 1, 1])) == "(0 0 1) (1 0 -1) (1 0 0) (1 0 1) (1 1 1)"
}

test "an equivalent may be past the largest index that there is" {
  crystal = grown(cell_of(5.0, 5.0, 7.0, gamma: 120.0), "x-y,x,z; x+1/3,y+2/3,z")
  expect crystal.merged_absences([100_000, 1, 0]).last()?.reflection == [100_000, 0, 0]
}

test "a merged list by indices is counted after merging, and its search is counted whole" {
  at_limits = pyrite(Options { max_reflections: 125, max_absences: 3 })
  expect at_limits.merged_absences([2, 2, 2]).size == 3
  expect at_limits.absences([2, 2, 2]) fails :too_many_absences(3)
  expect pyrite(Options { max_absences: 2 }).merged_absences([2, 2, 2]) fails :too_many_absences(2)
  expect pyrite(Options { max_reflections: 124, max_absences: each(2, 3) })
    .merged_absences([2, 2, 2]) fails :too_many_reflections(125, 124)
}

test "spinel's (3 0 0) and (2 2 1) stay apart, though they have the same spacing" {
  merged = spinel().merged_absences_to_resolution(2.5)
  expect spinel().absences_to_resolution(2.5).size == 126
  expect written(merged) == "(1 0 0) (1 1 0) (2 0 0) (2 1 0) (2 1 1) (2 2 1) (3 0 0) (3 1 0)"
  expect merged.all(
    absence => absence.cause
      == if absence.reflection == [2, 0, 0] { Cause.glide_plane } else { Cause.centering }
  )
}

test "spinel's 3,432 absences to 0.8 Å merge into 109" {
  merged = spinel().merged_absences_to_resolution(0.8)
  expect spinel().absences_to_resolution(0.8).size == 3432
  expect merged.size == 109
  expect written([merged[0], merged[108]]) == "(1 0 0) (10 1 1)"
}

test "calcite's absences merge on its hexagonal axes" {
  merged = calcite().merged_absences_to_resolution(3.5)
  expect calcite().absences_to_resolution(3.5).size == 32
  expect written(merged) == "(0 0 1) (0 0 2) (0 0 3) (0 0 4) (1 0 -1) (1 0 0) (1 0 1) (1 0 2)"
  expect written(merged.filter(absence => absence.cause == :glide_plane)) == "(0 0 3) (1 0 1)"
}

test "a reduced crystal merges in its own indices" {
  reduced = calcite().reduced()
  expect reduced.absences_to_resolution(3.5).size == 8
  expect written(reduced.merged_absences_to_resolution(3.5)) == "(0 0 1) (1 1 1)"
}

test "lysozyme's 18 absences merge into six" {
  expect lysozyme().absences_to_resolution(12.0).size == 18
  expect written(lysozyme().merged_absences_to_resolution(12.0))
    == "(0 0 1) (0 0 2) (0 0 3) (1 0 0) (3 0 0) (5 0 0)"
}

test "a merged list to a resolution that makes no sense is refused" {
  expect lysozyme()
    .merged_absences_to_resolution(each(0.0, -1.0, 1e-300, F64.nan())) fails :bad_resolution(_)
}

test "a merged list by resolution is counted after merging, and its search is counted whole" {
  at_limits = spinel(Options { max_reflections: 9261, max_absences: 109 })
  expect at_limits.merged_absences_to_resolution(0.8).size == 109
  expect spinel(Options { max_absences: 108 })
    .merged_absences_to_resolution(0.8) fails :too_many_absences(108)
  expect spinel(Options { max_reflections: 9260, max_absences: each(108, 109) })
    .merged_absences_to_resolution(0.8) fails :too_many_reflections(9261, 9260)
}
