// Checks what the comment on `merge_distance` promises about rounding, on every kind of site, in
// the largest cell that it allows, and with the largest error that rounding can make.

import /crystal { Atom, Crystal, Orbit }
import /engine/cell { Cell }
import /engine/group
import /engine/matrix { Vector }
import /engine/operation { Operation, steps_per_edge }
import /engine/options { Options }
import /engine/samples { Lattice, Sample, cell_of, closed, texts }

// `halfway` is a position that's as far as any can be from those with so many decimal places.
table Rounding | error: F64 | diagonal: F64 | halfway: [F64; 3] {
  two_places   | 0.005      | 29.999        | [0.125, 0.375, 0.625]
  three_places | 0.0005     | 299.99        | [0.0625, 0.1875, 0.3125]
}

const corners = List.filled_by(8, n => [n / 4, n / 2 % 2, n % 2].map(bit => F64(2 * bit - 1)))

// Returns the position with the whole error in each coordinate, in all eight directions.
fn Rounding.worst_cases(self, exact: [F64; 3]) -> List<Atom> {
  corners.map(corner => Atom {
    label: "X",
    position: matrix.map([0, 1, 2], i => exact[i] + corner[i] * @error),
  })
}

// Returns the cell with these angles and equal edges whose longest diagonal is just short enough.
fn Rounding.largest_cell(self, alpha: F64, beta: F64, gamma: F64) -> Cell {
  cosines = [alpha, beta, gamma].map(angle => angle.to_radians().cos())
  squares = corners.map(
    s => 3.0
      + 2.0 * (s[1] * s[2] * cosines[0] + s[0] * s[2] * cosines[1] + s[0] * s[1] * cosines[2])
  )
  edge = @diagonal / (squares.max() else panic("there are eight")).sqrt()
  cell_of(edge, edge, edge, alpha, beta, gamma)
}

// Returns generators for each subgroup of the lattice's point group.
fn subgroups_of(lattice: Lattice) -> List<List<Operation>> {
  all = closed(lattice.generators).operations
  var found: List<List<Operation>> = [[]], done = 0
  var seen = Set.of([all.map(op => op == operation.identity)])
  while done < found.size {
    for extra in all {
      generators = found[done] + [extra]
      subgroup = Set.of(group.close(generators, 1).operations)
      members = all.map(op => subgroup.has(op))
      if seen.has(members) { continue }
      seen.add(members)
      found.push(generators)
    }

    done += 1
  }

  found
}

// Writes the same rotation about another point, whose coordinates are sixteenths.
fn written_about(op: Operation, center: [F64; 3]) -> Text {
  point = matrix.map(center, x => (x * 16.0).to_int_clamped(0, 15) * (steps_per_edge / 16))
  shift = operation.wrapped(matrix.add(point, matrix.scaled(op.apply(point), -1)))
  "{Operation { rotation: op.rotation, shift }}"
}

test "the sites that are tried have all 32 point groups" {
  var kinds = Set<List<(Int, Int)>>()
  for lattice in Lattice.all {
    subgroups = subgroups_of(lattice)
    expect subgroups.size == lattice.subgroup_count
    for generators in subgroups {
      rotations = group.close(generators, 1).rotations()
      kinds.add(rotations.map(r => (matrix.determinant(r), matrix.trace_of(r))).sorted())
    }
  }

  expect kinds.size == 32
}

test "a rounded atom appears once, on a site of any symmetry in any orientation" {
  lattice = each(Lattice.all)
  for subgroup in subgroups_of(lattice) {
    for rounding in Rounding.all {
      cell = rounding.largest_cell(lattice.angle, lattice.angle, lattice.gamma)
      generators = subgroup.map(op => written_about(op, rounding.halfway))
      orbits =
        Crystal.new(cell, generators, rounding.worst_cases(rounding.halfway), Options {}).fill()
      expect orbits.map(orbit => orbit.sites.size) == List.filled(8, 1)
      expect orbits.all(orbit => orbit.moved < 0.15)
    }
  }
}

// Returns a point from each orbit of special positions whose coordinates are 24ths, and its
// multiplicity.
fn special_positions(operations: [Operation]) -> List<([F64; 3], Int)> {
  var found = List<([F64; 3], Int)>(), seen = Set<Vector>()
  for n in 0..24 * 24 * 24 {
    point = [n / 576, n / 24 % 24, n % 24]
    if seen.has(point) { continue }
    before = seen.size
    for op in operations {
      seen.add(matrix.map([0, 1, 2], i => {
        (matrix.dot(op.rotation[i], point) + op.shift[i] * 24 / steps_per_edge).floor_mod(24)
      }))
    }

    count = seen.size - before
    if count < operations.size { found.push((matrix.map(point, x => F64(x) / 24.0), count)) }
  }

  found
}

test "a rounded atom has its multiplicity, on each special position of each sample" {
  sample = each(Sample.all)
  positions = special_positions(closed(sample.generators).operations)
  expect positions.is_empty() == (sample is :p1 | :p212121 | :p61)
  for rounding in Rounding.all {
    cell = rounding.largest_cell(sample.cell().alpha, sample.cell().beta, sample.cell().gamma)
    atoms = positions.flat_map(((exact, _)) => rounding.worst_cases(exact))
    for at, orbit in Crystal.new(cell, texts(sample.generators), atoms, Options {}).fill() {
      expect orbit.sites.size == positions[at / 8].1
      expect orbit.moved < 0.15
    }
  }
}

fn in_fd_3m(edge: F64, x: F64, options: Options = Options {}) -> Orbit {
  atoms = [Atom { label: "X", position: [x, x, x] }]
  Crystal.new(cell_of(edge, edge, edge), texts(Sample.fd_3m.generators), atoms, options).fill()[0]
}

test "a larger cell needs a third place, or a hundredth of its diagonal as the distance" {
  typed = each(0.12, 0.13)
  expect in_fd_3m(17.0, typed).sites.size == 8
  expect in_fd_3m(24.3, 0.125).sites.size == 8
  expect in_fd_3m(24.3, typed, Options { merge_distance: 0.43 }).sites[0].position == [0.125; 3]

  // These copies are 0.34 Å apart, as those of a split site might be.
  expect in_fd_3m(24.3, typed).sites.size == 32
}

test "no longer diagonal could be promised" {
  generators = texts("-x+1/4,-y+1/4,-z+1/4")
  atoms = [Atom { label: "X", position: [0.13; 3] }]
  (edge, count) = each((17.32, 1), (17.33, 2))
  expect Crystal.new(cell_of(edge, edge, edge), generators, atoms, Options {}).fill()[0].sites.size
    == count
}
