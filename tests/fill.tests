import /crystal { Atom, Crystal, Orbit }
import /engine/cell { Cell }
import /engine/matrix
import /engine/options { Options }
import /engine/samples { Sample, cell_of, texts }

fn orbit_of(
  cell: Cell,
  generators: Str,
  position: [F64; 3],
  options: Options = Options {},
) -> Orbit {
  Crystal.new(cell, texts(generators), [Atom { label: "X", position }], options).fill()[0]
}

fn multiplicity(sample: Sample, position: [F64; 3]) -> Int {
  orbit_of(sample.cell(), sample.generators, position).sites.size
}

// These are Wyckoff positions from International Tables, most of them typed with rounding.
test multiplicity {
  :p1, [0.0, 0.0, 0.0]            => 1
  :p_1, [0.5, 0.9999, 0.0001]     => 1
  :p21_c, [0.5, 0.0, 0.501]       => 2
  :p21_c, [0.0, 0.25, 0.25]       => 4
  :c2_m, [0.25, 0.25, 0.0]        => 4
  :pnma, [0.13, 0.2499, 0.41]     => 4
  :p42_mnm, [0.305, 0.3048, 0.0]  => 4
  :i41_amd, [0.0, 0.75, 0.12]     => 4
  :r_3c, [0.333, 0.667, 0.019]    => 12
  :r_3c, [0.306, 0.0, 0.25]       => 18
  :p61, [0.0, 0.0, 0.0]           => 6
  :p63_mmc, [0.33, 0.67, 0.25]    => 2
  :p63_mmc, [0.333, 0.666, 0.062] => 4
  :p63_mmc, [0.167, 0.333, 0.25]  => 6
  :pa_3, [0.385, 0.384, 0.385]    => 8
  :fm_3m, [-0.0001, 1.0, 2.0001]  => 4
  :fm_3m, [0.05, 0.12, 0.21]      => 192
  :fd_3m, [0.13, 0.125, 0.12]     => 8
  :fd_3m, [0.262, 0.262, 0.263]   => 32
  :ia_3d, [0.375, 0.0, 0.25]      => 24
}

test "a rounded atom is put exactly on its axis, and only moved across it" {
  orbit = orbit_of(Sample.p63_mmc.cell(), "-y,x-y,z; -x,-y,-z", [0.333, 0.667, 0.123])
  expect orbit.sites.map(site => site.position)
    == [[1.0 / 3.0, 2.0 / 3.0, 0.123], [2.0 / 3.0, 1.0 / 3.0, 0.877]]
  expect orbit.moved.is_near(8.3 * 3.0.sqrt() / 3000.0, 1e-9)
}

test "a threefold axis allows for rounding in a larger cell than every site does" {
  (edge, position) =
    each((25.0, [0.33, 0.67, 0.0]), (250.0, [0.333, 0.667, 0.0]), (250.0, [0.333, 0.666, 0.0]))
  expect orbit_of(cell_of(edge, edge, 9.0, gamma: 120.0), "-y,x-y,z", position).sites.size == 1
}

test "an atom that's clear of a mirror keeps both copies, and isn't moved" {
  cell = cell_of(10.0, 10.0, 10.0)
  orbit = orbit_of(cell, "-x,y,z", [0.016, 0.2, 0.3])
  expect orbit.sites.map(site => site.position) == [[0.016, 0.2, 0.3], [0.984, 0.2, 0.3]]
  expect orbit.moved == 0.0
  expect orbit_of(cell, "-x,y,z", [0.014, 0.2, 0.3]).sites.size == 1
  expect orbit_of(cell, "-x,y,z", [0.014, 0.2, 0.3], Options { merge_distance: 0.1 }).sites.size
    == 2
}

test "a ring of copies merges whole, though only its neighbors are within the distance" {
  orbit = orbit_of(cell_of(10.0, 10.0, 10.0, gamma: 120.0), "x-y,x,z", [0.025, 0.0, 0.3])
  expect orbit.sites.map(site => site.position) == [[0.0, 0.0, 0.3]]
}

test "a ring that's wider than half a small cell merges too" {
  beryllium = cell_of(2.29, 2.29, 3.58, gamma: 120.0)
  orbit = orbit_of(beryllium, "x-y,x,z; y,x,z", [0.807, 0.737, 0.144])
  expect orbit.sites.map(site => site.position) == [[0.0, 0.0, 0.144]]
}

test "an atom that's just within reach of three cubic mirrors moves almost 0.7 Å, to where they meet" {
  orbit = orbit_of(cell_of(10.0, 10.0, 10.0), Sample.fm_3m.generators, [0.0573, 0.0361, 0.0149])
  expect orbit.sites.size == 4
  expect orbit.moved.is_near(0.6934, 1e-4)
}

test "a long move in a small cell is measured the short way round" {
  angle = (-1.0 / 3.0).acos().to_degrees()
  cell = cell_of(2.73, 2.73, 2.73, angle, angle, angle)
  options = Options { merge_distance: 0.75 }
  orbit = orbit_of(cell, "y-x,z-x,-x; y,x,z; -x,-y,-z", [0.16, 0.51, 0.3], options)
  expect orbit.sites.map(site => site.position) == [[0.0, 0.0, 0.0]]

  // Between these edges, each cosine is -1/3.
  squares = 0.16 * 0.16 + 0.51 * 0.51 + 0.3 * 0.3
  products = 0.16 * 0.51 + 0.16 * 0.3 + 0.51 * 0.3
  expect orbit.moved.is_near(2.73 * (squares - 2.0 / 3.0 * products).sqrt(), 1e-9)
}

// With edges of 2 Å, any mirrors that one atom is near do meet.
test "no atom is refused among the mirrors of a small cell" {
  (gamma, generators) = each((90.0, "-y,x,z; z,x,y; -x,-y,-z"), (120.0, "x-y,x,z; y,x,z; x,y,-z"))
  atoms = List.filled_by(17 * 17 * 17, n => Atom {
    label: "X",
    position: [F64(n / 289) / 34.0, F64(n / 17 % 17) / 34.0, F64(n % 17) / 34.0],
  })

  expect Crystal.new(
    cell_of(2.0, 2.0, 2.0, gamma: gamma),
    texts(generators),
    atoms,
    Options {},
  ) succeeds
}

test "nearness is measured the short way round in a slanted cell" {
  // b - 300a is 6 Å long, and at right angles to a.
  cell = cell_of(5.0, 1500.0.hypot(6.0), 7.0, gamma: 6.0.atan2(1500.0).to_degrees())
  orbit = orbit_of(cell, "-x,-y,-z", [-1.5, 0.005, 0.0])
  expect orbit.sites.map(site => site.position) == [[0.0, 0.0, 0.0]]
}

test "an atom on a mirror appears once when the origin's shift is written with trailing zeros" {
  orbit = orbit_of(cell_of(50.0, 6.0, 7.0), "-x+0.160000,y,z", [0.08, 0.2, 0.3])
  expect orbit.sites.map(site => site.position) == [[0.08, 0.2, 0.3]]
}

test "atoms that share a site both appear" {
  atoms = ["Fe", "Mg"].map(label => Atom { label, position: [0.0, 0.0, 0.0] })
  filled =
    Crystal.new(Sample.fm_3m.cell(), texts(Sample.fm_3m.generators), atoms, Options {}).fill()
  expect filled.map(orbit => "{orbit.sites.size} {orbit.label}") == ["4 Fe", "4 Mg"]
}

test "coordinates are below 1, even for an atom just under a face" {
  orbit = orbit_of(Sample.p1.cell(), "", [-1e-17, 1.0 - 1e-16, 1e300])
  expect orbit.sites[0].position == [0.0, 0.0, 0.0]
}

test "a coordinate that isn't a number is refused" {
  expect orbit_of(Sample.p1.cell(), "", [
    0.0,
    each(F64.nan(), F64.infinity()),
    0.0,
  ]) fails :bad_position(0, "X")
}

test "a mistyped shift that makes the lattice finer than an atom is refused" {
  expect orbit_of(cell_of(5.0, 6.0, 7.0), "-x,y+0.51,-z", [0.1, 0.2, 0.3]) fails :lattice_too_fine(
    _
  )
}

test "an atom that overlaps its copies around a screw axis is refused" {
  expect orbit_of(cell_of(5.0, 5.0, 1.5, gamma: 120.0), "x-y,x,z+1/6", [
    0.0, 0.0, 0.0,
  ]) fails :no_common_site(0, "X")
}

test "a lattice is too fine just when it repeats within three merge distances" {
  expect orbit_of(cell_of(5.0, 0.901, 7.0), "", [0.1, 0.2, 0.3]) succeeds
  expect orbit_of(cell_of(5.0, 0.899, 7.0), "", [0.1, 0.2, 0.3]) fails :lattice_too_fine(_)
}

test "a refusal names the atom at fault, and not one before or after it" {
  cell = cell_of(5.0, 5.0, 1.5, gamma: 120.0)
  (good, screw) = (Atom { label: "good", position: [0.3, 0.1, 0.0] }, texts("x-y,x,z+1/6"))
  on_axis = Atom { label: "bad", position: [0.0, 0.0, 0.0] }
  nowhere = Atom { label: "bad", position: [0.0, 0.0, F64.nan()] }
  expect Crystal.new(cell, screw, [good, on_axis, good], Options {}) fails :no_common_site(1, "bad")
  expect Crystal.new(cell, screw, [good, nowhere, good], Options {}) fails :bad_position(1, "bad")
}

test "copies that are exactly the merge distance apart are one atom, wherever it's typed" {
  generators = each("-x,y,z; z,x,y", "-x,y,z; z,x,y; y,x,z", "-x,y,z")
  (x, mirror) = each((0.03, 0.0), (0.97, 0.0), (0.53, 0.5))
  orbit = orbit_of(cell_of(5.0, 5.0, 5.0), generators, [x, 0.2, 0.35])
  expect orbit.sites.size == samples.closed(generators).operations.size / 2
  expect orbit.sites[0].position == [mirror, 0.2, 0.35]
  expect orbit.moved.is_near(0.15, 1e-12)
}

test "copies that are just over the merge distance apart stay apart" {
  orbit = orbit_of(cell_of(5.0, 5.0, 5.0), "-x,y,z; z,x,y", [0.030001, 0.2, 0.35])
  expect (orbit.sites.size, orbit.moved) == (24, 0.0)
}

// Each has the mirror y,x,z, and no other near the atoms below.
table Mirrored | gamma: F64 | generators: Str {
  plain        | 90.0       | "y,x,z"
  trigonal     | 90.0       | "y,x,z; z,x,y"
  tetragonal   | 90.0       | "y,x,z; -y,x,z; x,y,-z"
  tetrahedral  | 90.0       | "y,x,z; z,x,y; -x,-y,z"
  cubic        | 90.0       | "-y,x,z; z,x,y; -x,-y,-z"
  threefold    | 120.0      | "y,x,z; -y,x-y,z"
  hexagonal    | 120.0      | "y,x,z; x-y,x,z; x,y,-z"
}

test "copies merge up to the distance and no further, in any group and from any of their places" (
  group: Mirrored,
  size: u8,
  reach: u8,
) {
  (edge, merge_distance) = (8.0 + F64(size) / 10.0, F64(1 + reach % 6) * 0.05)
  (cell, options) = (cell_of(edge, edge, edge, gamma: group.gamma), Options { merge_distance })
  operations = samples.closed(group.generators).operations

  // The mirror moves the atom along a-b. Most of these coordinates need more than six places.
  (share, copies) = each((1.0, 2), (1.0 + 1.1e-9, 1))
  across = share * merge_distance / (2.0 * edge * (group.gamma / 2.0).to_radians().sin())

  // The second height is nearly on x,y,-z too, which is a mirror of the groups that have a center.
  z = each(0.37, 0.001 / 17.0)
  is_on_floor = z < 0.1 and group is :tetragonal | :cubic | :hexagonal
  position = [0.19 + across, 0.19, z]
  for op in operations {
    typed = matrix.map(op.rotation, row => [0, 1, 2].sum(i => F64(row[i]) * position[i]))
    expect orbit_of(cell, group.generators, typed, options).sites.size
      == operations.size / copies / if is_on_floor { 2 } else { 1 }
  }
}

test "a lattice that repeats in exactly three merge distances is accepted, in any group" (
  group: Mirrored,
  reach: u8,
) {
  hundredths = F64(reach) + 1.0
  (edge, options) = (3.0 * hundredths / 100.0, Options { merge_distance: hundredths / 100.0 })
  cell = cell_of(edge, edge, edge, gamma: group.gamma)
  expect orbit_of(cell, group.generators, [0.0, 0.0, 0.0], options) succeeds
}

fn in_thin_cell(options: Options) -> Orbit {
  orbit_of(cell_of(120.0, 120.0, 4.8, gamma: 120.0), "-y,x-y,z", [0.33, 0.67, 0.25], options)
}

test "the merge distance can be raised for coarse rounding, up to a third of the shortest repeat" {
  apart = in_thin_cell(Options {})
  expect (apart.sites.size, apart.moved) == (3, 0.0)

  merged = in_thin_cell(Options { merge_distance: 1.6 })
  expect merged.sites.map(site => site.position) == [[1.0 / 3.0, 2.0 / 3.0, 0.25]]
  expect merged.moved.is_near(0.6928, 5e-5)

  expect in_thin_cell(Options { merge_distance: 1.61 }) fails refusal
    and "{refusal}"
      == "the lattice repeats every 4.8 Å, which is too fine to tell one atom from the next; check the edges and the shifts, or lower merge_distance"
}

test "atoms at equivalent places both appear, each with its own site first" {
  (here, there) = ([0.1, 0.2, 0.3], [0.9, 0.8, 0.7])
  atoms = [here, there].map(position => Atom { label: "X", position })
  filled = Crystal.new(cell_of(5.0, 6.0, 7.0), texts("-x,-y,-z"), atoms, Options {}).fill()
  expect filled.map(orbit => orbit.sites.map(site => site.position))
    == [[here, there], [there, here]]
}
