// On very slanted axes, a crystal has to get the answers that it gets on ordinary ones.

import random
import /crystal { Atom, Crystal }
import /engine/cell { Cell }
import /engine/matrix { Matrix, Vector }
import /engine/operation { Operation }
import /engine/options { Options }
import /engine/samples {
  Sample, Slant, Slants, cell_of, closed, has_shape, on_edges, slanted_edges, texts,
}
import ./crystals { grown, indices }

// A rhombohedron of 20 Å and 80°, and R-3c on the same axes.
const needle = cell_of(
  1013.6183399247383,
  4240.336534026915,
  764.1905754585387,
  1.4659256114719894,
  1.4546736296624163,
  0.012417553260950157,
)

const needle_generators = "2134x+8937y+1431z,-511x-2140y-343z,6x+25y+6z; -x,-y,-z; -2186x-9153y-1539z,513x+2148y+361z+1/2,54x+226y+39z+1/2"

test "operations don't change the reduced cell of a slanted rhombohedron" {
  (generators, order) = each(("", 1), (needle_generators, 12))
  crystal = grown(needle, generators)
  expect crystal.operations().size == order
  expect has_shape(crystal.reduced_cell().cell, cell_of(20.0, 20.0, 20.0, 80.0, 80.0, 80.0))
}

test "a slanted rhombohedron has all six of its first absences" {
  (crystal, spacing) = (grown(needle, needle_generators), each(19.0, 18.0))
  expect indices(crystal.absences_to_resolution(spacing))
    == [[-38, -159, -28], [-22, -92, -17], [-11, -46, -9], [11, 46, 9], [22, 92, 17], [38, 159, 28]]
  expect indices(crystal.merged_absences_to_resolution(spacing)) == [[38, 159, 28]]
}

test "a slanted rhombohedron has no absence before those, and eight more to 10 Å" {
  set_time_limit(120s)
  (spacing, count) = each((19.6, 0), (10.0, 14))
  expect grown(needle, needle_generators).absences_to_resolution(spacing).size == count
}

test "an atom settles on a slanted rhombohedron's center or on its threefold axis" {
  atoms = [0.0001, 0.0002].map(x => Atom { label: "X", position: [x, 0.0, 0.0] })
  [on_center, on_axis] = Crystal.new(needle, texts(needle_generators), atoms, Options {}).fill()
    else panic("there are two")
  expect on_center.moved.is_near(0.1014, 5e-5)
  expect on_center.sites.map(site => site.position) == [[0.0, 0.0, 0.0], [0.0, 0.5, 0.5]]
  expect on_axis.moved.is_near(0.0698, 5e-5)
  expect on_axis.sites.size == 4
}

test "a slanted rhombohedron's reduced crystal has ordinary absences and conditions" {
  reduced = grown(needle, needle_generators).reduced()
  expect indices(reduced.absences_to_resolution(19.0))
    == [[-1, 0, 0], [0, -1, 0], [0, 0, -1], [0, 0, 1], [0, 1, 0], [1, 0, 0]]
  expect indices(reduced.merged_absences_to_resolution(19.0)) == [[1, 0, 0]]
  expect reduced.conditions().map(family => family.members.map(member => "{member}"))
    == [["hhl: l=2n", "hkh: k=2n", "hkk: h=2n"]]
}

test "an absence that's just within the resolution is listed, and one just outside it isn't" {
  cell = cell_of(
    232.68863315598378,
    114.82160075525859,
    65.96969000988257,
    142.58146665460316,
    147.37244617057323,
    4.799453262554463,
  )

  crystal = grown(cell, "26x+15y,-45x-26y,18x+10y-z; x,y,z+1/2")
  (spacing, sizes, is_within) = each((6.822422923, (32, 10), true), (6.8224231, (28, 8), false))
  whole = indices(crystal.absences_to_resolution(spacing))
  merged = indices(crystal.merged_absences_to_resolution(spacing))
  expect (whole.size, merged.size) == sizes
  expect whole.has([7, 3, -3]) == is_within and merged.has([7, 3, -3]) == is_within
}

// Returns the dot products of ordinary edges that the sample fits. They're whole, so the lengths
// and spacings that are expected below have no rounding until their last step.
fn products_of(sample: Sample) -> Matrix {
  match sample {
    :p1 | :p_1 => [[50, -23, -14], [-23, 69, 13], [-14, 13, 94]]
    :p21_c | :c2_m => [[125, 0, -61], [0, 69, 0], [-61, 0, 94]]
    :p212121 | :pnma | :fdd2 => [[125, 0, 0], [0, 69, 0], [0, 0, 94]]
    :p42_mnm | :i41_amd => [[69, 0, 0], [0, 69, 0], [0, 0, 125]]
    :r_3c | :p61 | :p63_mmc => [[68, -34, 0], [-34, 68, 0], [0, 0, 171]]
    :pa_3 | :fm_3m | :fd_3m | :ia_3d => matrix.diagonal(125)
  }
}

// A sample on other edges, which are given in terms of its ordinary ones.
data SlantedSample { sample: Sample, edges: Matrix }

fn ordinary(sample: Sample) -> SlantedSample { SlantedSample { sample, edges: matrix.identity } }

fn SlantedSample.cell(self) -> Cell {
  g = matrix.product(@edges, matrix.product(products_of(@sample), matrix.transposed(@edges)))
  [a, b, c] = matrix.map([0, 1, 2], i => F64(g[i][i]).sqrt())
  [alpha, beta, gamma] = matrix.map(
    [(1, 2), (0, 2), (0, 1)],
    ((i, j)) => F64(g[i][i] * g[j][j] - g[i][j] * g[i][j]).sqrt().atan2(F64(g[i][j])).to_degrees(),
  )
  Cell { a, b, c, alpha, beta, gamma }
}

// Returns a·b·c over the volume. A cell counts as flat if that's over a million.
fn SlantedSample.slant(self) -> F64 {
  cell = @cell()
  cell.a * cell.b * cell.c / F64(matrix.determinant(products_of(@sample))).sqrt()
}

// Returns the sample's operations, apart from any whose coefficients are too large on these edges.
fn SlantedSample.operations(self) -> List<Operation> {
  closed(@sample.generators).operations.filter_map(op => on_edges(op.rotation, op.shift, @edges))
}

fn SlantedSample.crystal(self) -> Crystal {
  Crystal.new(@cell(), @operations().map(op => "{op}"), [], Options {})
}

// Returns the share by which rounding the cell's own six numbers may have changed a length.
fn SlantedSample.doubt(self) -> F64 {
  cell = @cell()
  [x, y, z] = matrix.map([cell.alpha, cell.beta, cell.gamma], angle => angle.to_radians().sin())
  4e-15 * @slant() * (1.0 + x * y * z * @slant())
}

// Returns the sample with a slant of anything up to the most that's accepted.
fn drawn(sample: Sample, seed: u32) -> SlantedSample {
  var rng = random.new(seed), slants = List<Slant>()
  most = 10.0.pow(5.99 * rng.float().sqrt())
  var slanted = ordinary(sample)
  while slanted.slant() <= most {
    slants.push(Slant { from: rng.below(3), to: rng.below(3), times: rng.below(5) - 2 })
    slanted.edges = slanted_edges(slants)
  }

  while slants.pop() is not none {
    slanted.edges = slanted_edges(slants)
    if slanted.operations().size == sample.order { break }
  }

  slanted
}

test "the reduced edges are as long on any axes as on ordinary ones" (sample: Sample, seed: u32) {
  slanted = drawn(sample, seed)
  found = slanted.crystal().reduced_cell().cell
  expected = ordinary(sample).crystal().reduced_cell().cell
  for share in [found.a / expected.a, found.b / expected.b, found.c / expected.c] {
    expect share.is_near(1.0, slanted.doubt() + 1e-12)
  }
}

fn spacing_of(hkl: Vector, sample: Sample) -> F64 {
  g = products_of(sample)
  (
    F64(matrix.determinant(g)) / F64(matrix.dot(hkl, matrix.row_times(hkl, matrix.adjugate(g))))
  ).sqrt()
}

test "on any axes, the first absences are listed at their spacing, and not just over it" (
  sample: Sample,
  seed: u32,
) {
  set_time_limit(120s)
  absent = indices(ordinary(sample).crystal().absences([2, 2, 2]))
  widest = absent.map(hkl => spacing_of(hkl, sample)).max() else return
  slanted = drawn(sample, seed)
  expected = absent
    .filter(hkl => spacing_of(hkl, sample) == widest)
    .map(hkl => matrix.times_column(slanted.edges, hkl))
    .sorted_by(hkl => (hkl[0], hkl[1], hkl[2]))

  crystal = slanted.crystal()
  expect indices(crystal.absences_to_resolution(widest * (1.0 - slanted.doubt()))) == expected
  expect crystal.absences_to_resolution(widest * (1.0 + 1.1e-9 + slanted.doubt())).is_empty()
}

test "a set of equivalents is whole or missing, even at the float where it drops out" (
  sample: Sample,
  slants: Slants,
  pick: u8,
) {
  set_time_limit(120s)
  absent = indices(ordinary(sample).crystal().absences([2, 2, 2]))
  if absent.is_empty() { return }
  own = absent[pick % absent.size]
  slanted = SlantedSample { sample, edges: each(matrix.identity, slanted_edges(slants)) }
  (crystal, hkl) = (slanted.crystal(), matrix.times_column(slanted.edges, own))

  // This closes in on the last resolution at which the reflection is listed.
  var with_it = spacing_of(own, sample), without_it = with_it * (1.0 + 1.1e-9)
  while without_it.bits() - with_it.bits() > 1 {
    middle = (with_it + without_it) / 2.0
    is_listed = indices(crystal.absences_to_resolution(middle)).has(hkl)
    if is_listed { with_it = middle } else { without_it = middle }
  }

  operations = crystal.operations()
  for spacing in [spacing_of(own, sample), with_it, without_it] {
    listed = Set.of(indices(crystal.absences_to_resolution(spacing)))
    expect listed.has(hkl) == (spacing != without_it)
    expect listed.all(one => operations.all(op => listed.has(matrix.row_times(one, op.rotation))))
  }
}
