import ./engine/samples { Sample, cell_of, has_shape, texts }
import ./tests/crystals { grown }

fn refusal_to_grow(cell: Cell, generators: Str, options: Options = Options {}) -> Text {
  _ = grown(cell, generators, options) catch refusal { return "{refusal}" }
  "accepted"
}

test "each sample fits a cell of its own system" {
  sample = each(Sample.all)
  expect grown(sample.cell(), sample.generators).operations().size == sample.order
}

test "no sample with a rotation fits a triclinic cell" {
  sample = each(Sample.all.filter(sample => sample.order > 2))
  expect grown(Sample.p1.cell(), sample.generators) fails :misfit(_, _)
}

test "a misfit names the operation, and the length or angle that it would change" {
  expect refusal_to_grow(cell_of(5.0, 5.2, 7.0), "-y,x,z")
    == "(-y, x, z) doesn't fit the cell: it would change the length of a from 5 Å to 5.2 Å"
  expect refusal_to_grow(cell_of(5.0, 6.0, 7.0, beta: 95.0), "-x,-y,z+1/2")
    == "(-x, -y, z+1/2) doesn't fit the cell: it would change the angle between a and c from 95° to 85°"
}

test "a misfit that's finer than the usual rounding still shows two different numbers" {
  strict = Options { length_tolerance: 1e-6, angle_tolerance: 1e-4 }
  expect refusal_to_grow(cell_of(5.43102, 5.43104, 7.0), "-y,x,z", strict)
    .ends_with("the length of a from 5.43102 Å to 5.43104 Å")
  expect refusal_to_grow(cell_of(5.0, 6.0, 7.0, 90.0002), "-x,y,-z", strict)
    .ends_with("the angle between b and c from 90.0002° to 89.9998°")
}

// Returns the two numbers in words such as "from 5 Å to 5.2 Å".
fn change_in(words: Str) -> List<F64> {
  words.words().filter_map(word => word.trim_suffix("°").to_float())
}

test "a misfit of any size is worded as a change, the right way and of about the right size" {
  (edge, share) = (each(0.001, 5.43102, 1234.5), 10.0.powi(-each(2..13)) * each(1.0, 3.7, -6.1))
  strict = Options { merge_distance: 0.0, length_tolerance: 1e-13, angle_tolerance: 1e-12 }
  (cell, generator) = each(
    (cell_of(edge, edge * (1.0 + share), 2.0 * edge), "-y,x,z"),
    (cell_of(edge, edge, edge, 90.0 * (1.0 + share)), "-x,y,-z"),
  )

  _ = grown(cell, generator, strict) catch :misfit(_, distortion) {
    (:length(_, before, after) | :angle(_, _, before, after)) = distortion
    [from, to] = change_in("{distortion}") else panic("it names two numbers")
    expect 0.5 < (to - from) / (after - before) < 2.0
    return
  }

  panic("it doesn't fit")
}

test "a cell that's typed with rounding fits, and the tolerances can be changed" {
  expect grown(cell_of(5.431, 5.43, 5.432, 90.01, 89.99), Sample.fm_3m.generators) succeeds
  expect grown(cell_of(5.0, 5.01, 7.0), "-y,x,z") fails :misfit(_, _)
  expect grown(cell_of(5.0, 5.01, 7.0), "-y,x,z", Options { length_tolerance: 0.01 }) succeeds
  expect grown(cell_of(5.0, 6.0, 7.0, 90.1), "-x,y,-z") fails :misfit(_, _)
  expect grown(cell_of(5.0, 6.0, 7.0, 90.1), "-x,y,-z", Options { angle_tolerance: 0.3 }) succeeds
}

test "the default tolerances are a thousandth of a length and a tenth of a degree" {
  expect grown(cell_of(10.0, 10.0099, 7.0), "-y,x,z") succeeds
  expect grown(cell_of(10.0, 10.0101, 7.0), "-y,x,z") fails :misfit(_, _)

  // The axis changes the angle by twice its distance from 90°.
  expect grown(cell_of(5.0, 6.0, 7.0, 90.049), "-x,y,-z") succeeds
  expect grown(cell_of(5.0, 6.0, 7.0, 90.051), "-x,y,-z") fails :misfit(_, _)
}

test "the cell comes back as it was given, with its misfit" {
  cell = cell_of(5.431, 5.43, 5.432, 90.01, 89.99)
  expect grown(cell, Sample.fm_3m.generators).cell() == cell
}

test "a product that doesn't fit is refused, though each generator fits" {
  cell = cell_of(10.0, 10.008, 10.016)
  expect grown(cell, each("y,x,z", "x,z,y")) succeeds
  expect grown(cell, "y,x,z; x,z,y") fails :misfit(_, _)
}

test "slanted edges don't hide a misfit" {
  // With a at 90° to b - 40a, the mirror would fit. Here that angle is 89.5°.
  cell = cell_of(5.0, 200.1423, 7.0, gamma: 1.7178)
  expect grown(cell, "-x-80y,y,z") fails :misfit(_, _)
}

test "each refusal explains itself" {
  cube = cell_of(5.0, 5.0, 5.0)
  expect refusal_to_grow(cube, "x,y,w")
    == `can't read the operation "x,y,w": "w" isn't expected here`
  expect refusal_to_grow(cube, "2x,y,z")
    == "(2x, y, z) can't be in a crystal's group: it multiplies volumes by 2"
  expect refusal_to_grow(cube, "-y,x,z; -y,x-y,z")
    == "the operations never close into a crystal's group: (-y, x, z) followed by (-y, x-y, z) is (-x, -x-y, z), and it shears or stretches the crystal further each time that it's repeated"
  expect refusal_to_grow(cube, "x+0.001,y,z").contains("more than 512 lattice points")
  expect refusal_to_grow(cell_of(5.0, -1.0, 5.0), "").starts_with("the edge b is -1 Å")
}

test "a face-centered cube reduces to a rhombohedron, even if it's typed with rounding" {
  cell = each(cell_of(4.0, 4.0, 4.0), cell_of(4.0, 4.001, 3.999, 90.02))
  reduced = grown(cell, Sample.fm_3m.generators).reduced_cell()
  edge = 8.0.sqrt()
  expect has_shape(reduced.cell, cell_of(edge, edge, edge, 60.0, 60.0, 60.0))
  expect reduced.lattice_points == 4
  expect reduced.edges.all(row => row.count(entry => entry.abs() == 0.5) == 2)
}

test "diamond's reduced cell has two atoms, and no absence from centering" {
  atoms = [Atom { label: "C", position: [0.125, 0.125, 0.125] }]
  diamond =
    Crystal.new(cell_of(3.567, 3.567, 3.567), texts(Sample.fd_3m.generators), atoms, Options {})
  reduced = diamond.reduced()
  expect reduced.cell() == diamond.reduced_cell().cell
  expect reduced.operations().size == 48
  expect reduced.fill()[0].sites.size == 2
  expect reduced.absences([3, 3, 3]).all(absence => absence.cause != :centering)
}

test "a screw axis keeps its hand when the axes are reordered" {
  crystal = grown(cell_of(9.0, 9.0, 5.0), "-y,x,z+1/4").reduced()
  expect has_shape(crystal.cell(), cell_of(5.0, 9.0, 9.0))
  expect crystal.operations().has(parse_operation("x+1/4, -z, y"))
}

test "reducing twice changes nothing" {
  sample = each(Sample.all)
  once = grown(sample.cell(), sample.generators).reduced()
  expect has_shape(once.reduced().cell(), once.cell())
  expect once.reduced().operations() == once.operations()

  // The same goes for a caller who starts again from the reduced cell.
  again = Crystal.new(once.cell(), once.operations().map(op => "{op}"), [], Options {})
  expect again.reduced_cell().given_edges == matrix.identity
}

test "a cell that's already reduced keeps its edges, coordinates and operations" {
  cell = each(
    cell_of(5.812, 11.622, 11.622, 82.82, 75.52, 75.52),
    cell_of(9.6097, 9.6098, 11.0964, 73.222, 64.341, 70.529),
  )

  atoms = [Atom { label: "C", position: [0.1, 0.2, 0.3] }]
  crystal = Crystal.new(cell, texts(each("", "-x+1/2,-y,-z+1/4")), atoms, Options {})
  expect crystal.reduced_cell().given_edges == matrix.identity
  expect has_shape(crystal.reduced_cell().cell, cell, 1e-12)
  expect crystal.reduced().fill()[0].sites[0].position == [0.1, 0.2, 0.3]
  expect crystal.reduced().operations() == crystal.operations()
}

test "a cell that's Niggli's exactly keeps its edges only if it's so to the tolerance too" {
  (b, edges, position) = each(
    (10.00004, [[0.0, -1.0, 0.0], [-1.0, 0.0, 0.0], [0.0, 0.0, -1.0]], [0.8, 0.9, 0.7]),
    (10.0001, [[1.0, 0.0, 0.0], [0.0, 1.0, 0.0], [0.0, 0.0, 1.0]], [0.1, 0.2, 0.3]),
  )

  atoms = [Atom { label: "C", position: [0.1, 0.2, 0.3] }]
  crystal = Crystal.new(cell_of(10.0, b, 12.0, 80.0, 85.0, 70.0), [], atoms, Options {})
  expect crystal.reduced_cell().edges == edges
  expect crystal.reduced().fill()[0].sites.map(site => site.position) == [position]
}

test "a repeat that only the atoms have doesn't make the reduced cell smaller" {
  cell = cell_of(5.0, 6.0, 7.0)
  atoms = [0.0, 0.5].map(x => Atom { label: "X", position: [x, x, x] })
  reduced = Crystal.new(cell, [], atoms, Options {}).reduced_cell()
  expect reduced.cell == cell
  expect reduced.given_edges == matrix.identity
  expect reduced.lattice_points == 1
}

// Returns the refusal for a cell of 5 by 6 Å with an atom that has no place.
fn first_fault(c: F64, gamma: F64, generators: Str) -> Text {
  atoms = [Atom { label: "X", position: [F64.nan(), 0.0, 0.0] }]
  cell = cell_of(5.0, 6.0, c, gamma: gamma)
  _ = Crystal.new(cell, texts(generators), atoms, Options {}) catch refusal { return "{refusal}" }
  "accepted"
}

test "faults are refused in the order of cell, text, group, fit, lattice and atoms" {
  expect first_fault(0.5, 180.0, "-y,x,z; x+y,y,z;x,y,w")
    == "the angle gamma is 180°, and has to be between 0° and 180°"
  expect first_fault(0.5, 90.0, "-y,x,z; x+y,y,z;x,y,w")
    == `can't read the operation "x,y,w": "w" isn't expected here`
  expect first_fault(0.5, 90.0, "-y,x,z; x+y,y,z")
    == "(x+y, y, z) can't be in a crystal's group: it shears or stretches the crystal further each time that it's repeated"
  expect first_fault(0.5, 90.0, "-y,x,z").starts_with("(-y, x, z) doesn't fit the cell")
  expect first_fault(0.5, 90.0, "")
    .starts_with("the lattice repeats every 0.5 Å, which is too fine")
  expect first_fault(7.0, 90.0, "") == "the atom X has a coordinate that isn't a finite number"
}
