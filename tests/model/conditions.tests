// Compares the conditions with a model that follows their rules word for word, by trying every
// congruence on a box of reflections. The crystals are subgroups in slanted supercells.

import /crystal { Crystal }
import /engine/absence { Cause }
import /engine/cell { Metric }
import /engine/class { ReflectionClass }
import /engine/condition { Condition, Family, Test }
import /engine/matrix { Matrix, Vector, dot }
import /engine/operation { Operation, steps_per_edge }
import /engine/options { Options }
import /engine/samples { Sample, Slant, Slants, closed, on_edges, slanted_edges }

// A subgroup of a sample, on edges that are slanted, stretched and slanted again.
data Supercell { sample: Sample, picks: [u8; 3], first_slant: Slant, stretch: u8, slants: Slants }

const stretches: List<Vector> = [
  [1, 1, 1],
  [1, 1, 1],
  [1, 1, 2],
  [1, 3, 1],
  [1, 1, 4],
  [5, 1, 1],
  [1, 1, 6],
  [2, 2, 1],
  [3, 3, 1],
]

fn Supercell.edges(self) -> Matrix {
  [a, b, c] = stretches[@stretch % stretches.size]
  stretched = matrix.product([[a, 0, 0], [0, b, 0], [0, 0, c]], slanted_edges([@first_slant]))
  matrix.product(slanted_edges(@slants), stretched)
}

// Returns one of the sample's operations on these edges, with the origin moved by twelfths, or none
// if it doesn't map the supercell's lattice onto itself.
fn Supercell.carried(self, rotation: Matrix, shift: Vector, origin: [u8; 3]) -> Operation? {
  place = matrix.map(origin, n => Int(n) % 12 * (steps_per_edge / 12))
  moved =
    matrix.add(matrix.add(shift, matrix.times_column(rotation, place)), matrix.scaled(place, -1))
  on_edges(rotation, moved, @edges())
}

fn Supercell.generators(self, origin: [u8; 3] = [0, 0, 0]) -> List<Operation> {
  all = closed(@sample.generators).operations
    .filter_map(op => @carried(op.rotation, op.shift, origin))
  old_edges =
    matrix.diagonal(steps_per_edge).filter_map(edge => @carried(matrix.identity, edge, origin))
  @picks.map(pick => all[pick % all.size]) + old_edges
}

fn Supercell.crystal(self, generators: [Operation]) -> Crystal {
  cell = Metric.of(@sample.cell()).cell_with(@edges(), 1)
  Crystal.new(cell, generators.map(op => "{op}"), [], Options {})
}

fn leaves_alone(op: Operation, hkl: Vector) -> Bool { matrix.row_times(hkl, op.rotation) == hkl }

fn forces(op: Operation, hkl: Vector) -> Bool {
  leaves_alone(op, hkl) and dot(hkl, op.shift) % steps_per_edge != 0
}

fn is_centering(op: Operation) -> Bool { op.rotation == matrix.identity }

// Returns a basis for the reflections that an operation leaves alone, by Euclid's algorithm.
fn basis_for(op: Operation) -> List<Vector> {
  var basis = copy matrix.identity[..]
  for i in 0..3 {
    while basis.count(hkl => change(op, hkl, i) != 0) > 1 {
      basis.sort_by(hkl => -change(op, hkl, i).abs())
      times = change(op, basis[0], i) / change(op, basis[1], i)
      basis[0] = matrix.add(basis[0], matrix.scaled(basis[1], -times))
    }

    basis.retain(hkl => change(op, hkl, i) == 0)
  }

  basis
}

fn change(op: Operation, hkl: Vector, i: Int) -> Int {
  matrix.row_times(hkl, op.rotation)[i] - hkl[i]
}

fn class_with(basis: [Vector]) -> ReflectionClass {
  match basis {
    [first] => :row(positive(first))
    [u, v] => :zone(positive(matrix.cross(u, v)))
    else => :all
  }
}

fn positive(v: Vector) -> Vector {
  if (v[0], v[1], v[2]) < (0, 0, 0) { matrix.scaled(v, -1) } else { v }
}

// Returns every sum of these vectors, with each taken from `low` to `high` times.
fn box_of(basis: [Vector], low: Int, high: Int) -> List<Vector> {
  var box: List<Vector> = [[0, 0, 0]]
  for v in basis {
    box = box.flat_map(
      sum => List.filled_by(high - low + 1, n => matrix.add(sum, matrix.scaled(v, low + n)))
    )
  }

  box
}

data Sum { coefficients: Vector, divisor: Int }

fn Sum.passes(self, hkl: Vector) -> Bool { dot(@coefficients, hkl) % @divisor == 0 }

fn Sum.preference(self) -> List<Int> {
  sizes = @coefficients.map(n => n.abs())
  terms = @coefficients.filter(n => n != 0)
  [sizes.max() else 0, sizes.sum(), terms.size, terms.count(n => n < 0)]
    + terms.map(n => -n.sign())
    + sizes.map(n => -n.sign())
    + sizes
    + [-@divisor]
}

// Returns every test that may be written for a class, if what it allows repeats after this period.
fn possible_sums(basis: [Vector], period: Int) -> List<Sum> {
  name = "{class_with(basis)}"
  letters = [0, 1, 2].filter(i => name.has("hkl"[i])).map(i => matrix.identity[i])
  if basis is [first] {
    return [Sum { coefficients: letters[0], divisor: period * dot(letters[0], first).abs() }]
  }

  var sums = List<Sum>()
  for divisor in 2..=period {
    if period % divisor != 0 { continue }
    for coefficients in box_of(letters, -divisor / 2, divisor / 2) {
      var common = divisor
      for hkl in basis { common = common.gcd(dot(coefficients, hkl)) }
      if common == 1 { sums.push(Sum { coefficients, divisor }) }
    }
  }

  sums
}

// Drops the least preferred first, for as long as each reflection that it rules out fails another.
fn needed_sums(sums: [Sum], box: [Vector]) -> List<Sum> {
  var failures = box.map(hkl => sums.count(sum => not sum.passes(hkl))), needed = List<Sum>()
  for _, sum in reverse sums.sorted_by(sum => sum.preference()) {
    failing = List.filled_by(box.size, at => at).filter(at => not sum.passes(box[at]))
    if failing.any(at => failures[at] == 1) {
      needed.push(sum)
    } else {
      for at in failing { failures[at] -= 1 }
    }
  }

  needed.sorted_by(sum => (-sum.divisor, sum.preference()))
}

fn model_condition(basis: [Vector], operations: [Operation]) -> Condition? {
  keeping = operations.filter(op => basis.all(hkl => leaves_alone(op, hkl)))
  centering = keeping.filter(op => is_centering(op))
  own = keeping.filter(op => basis_for(op).size == basis.size)
  var period = 1
  while basis.any(hkl => keeping.any(op => forces(op, matrix.scaled(hkl, period)))) { period += 1 }

  box = box_of(basis, 0, period)
  is_listed = if basis.size == 3 {
    centering.size > 1
  } else {
    box.any(hkl => own.any(op => forces(op, hkl)) and not centering.any(op => forces(op, hkl)))
  }

  if not is_listed { return none }

  allowed = box.filter(hkl => not keeping.any(op => forces(op, hkl)))
  sums = possible_sums(basis, period).filter(sum => allowed.all(hkl => sum.passes(hkl)))
  tests = needed_sums(sums, box).map(sum => {
    op = (centering + own).first_where(op => box.all(hkl => sum.passes(hkl) or forces(op, hkl)))
      else panic("no one operation forces all that fails")
    cause = if is_centering(op) {
      Cause.centering
    } else if basis.size == 2 {
      Cause.glide_plane
    } else {
      Cause.screw_axis
    }

    Test { coefficients: sum.coefficients, divisor: sum.divisor, operation: op, cause }
  })

  Condition { class: class_with(basis), tests }
}

fn failed_tests(found: Condition, hkl: Vector) -> List<Test> {
  is_member = match found.class {
    :all => true
    :zone(axis) => dot(hkl, axis) == 0
    :row(first) => dot(hkl, first) * dot(hkl, first) == dot(hkl, hkl) * dot(first, first)
  }

  found.tests.filter(each => is_member and dot(each.coefficients, hkl) % each.divisor != 0)
}

fn model_families(operations: [Operation]) -> List<Family> {
  bases = Map.of(
    operations.map(op => basis_for(op)).filter(basis => basis.size > 0),
    basis => (class_with(basis), basis),
  )
  conditions = bases.values()
    .filter_map(basis => model_condition(basis, operations))
    .sorted_by(found => (-bases[found.class].size, "{found.class}".size, "{found.class}"))
  wider = conditions.filter(found => bases[found.class].size > 1)
  var families = List<Family>()
  for found in conditions {
    basis = bases[found.class]
    relatives =
      operations.map(op => class_with(basis.map(hkl => matrix.row_times(hkl, op.rotation))))
    members = conditions.filter(other => relatives.has(other.class))
    if members[0] != found { continue }

    is_implied = basis.size == 1
      and box_of(basis, 0, 2 * found.tests[0].divisor).all(
        hkl => failed_tests(found, hkl).is_empty()
          or wider.any(other => not failed_tests(other, hkl).is_empty())
      )
    families.push(Family { members, is_implied })
  }

  families
}

test "the conditions are those that the rules give, word for word" (
  supercell: Supercell,
  origin: [u8; 3],
) {
  crystal = supercell.crystal(supercell.generators(origin))
  expect crystal.conditions() == model_families(crystal.operations())
}

test "a reflection breaks a condition exactly when it's absent, and is given the first" (
  supercell: Supercell,
  steps: [i16; 3],
) {
  crystal = supercell.crystal(supercell.generators())
  conditions = crystal.conditions().flat_map(family => family.members)
  for op in Map.of(crystal.operations(), op => (op.rotation, op)).values() {
    // A multiple of the number of lattice points gets past centering.
    scale = [1, crystal.reduced_cell().lattice_points][Int(steps[2]).floor_mod(2)]
    var hkl = [0, 0, 0]
    for at, v in basis_for(op) {
      hkl = matrix.add(hkl, matrix.scaled(v, scale * (steps[at] / 16)))
    }

    if not matrix.is_small_vector(hkl) { continue }

    broken = conditions.first_where(found => not failed_tests(found, hkl).is_empty())
    expect (broken is none) == (crystal.absence(hkl) is none)
    expect crystal.broken_condition(hkl).map(breach => (breach.condition, breach.failed_test))
      == broken.map(found => (found, failed_tests(found, hkl)[0]))
  }
}

fn words(crystal: Crystal) -> List<(List<Text>, Bool)> {
  crystal.conditions().map(family => (family.members.map(member => "{member}"), family.is_implied))
}

test "another origin and other generators give the same words" (
  supercell: Supercell,
  origin: [u8; 3],
) {
  every_operation = supercell.crystal(supercell.generators(origin)).operations()
  expect words(supercell.crystal(every_operation.reversed()))
    == words(supercell.crystal(supercell.generators()))
}
