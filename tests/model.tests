// Compares the library with plain floating-point crystallography, on generated crystals in odd
// settings. Nothing here shares the library's arithmetic.

import math { tau }
import random
import /crystal { Atom, Crystal }
import /engine/absence { Absence }
import /engine/cell { Cell }
import /engine/operation { Operation, steps_per_edge }
import /engine/options { Options }
import /engine/samples { Lattice, Sample, Slants, cell_of, closed, slanted_edges, texts }

type Triple = [F64; 3]
type Rows = [Triple; 3]

fn map3<A, B>(items: [A; 3], f: fn(A) -> B) -> [B; 3] { [f(items[0]), f(items[1]), f(items[2])] }
fn dot(u: Triple, v: Triple) -> F64 { u[0] * v[0] + u[1] * v[1] + u[2] * v[2] }
fn norm(v: Triple) -> F64 { dot(v, v).sqrt() }
fn plus(u: Triple, v: Triple) -> Triple { [u[0] + v[0], u[1] + v[1], u[2] + v[2]] }
fn minus(u: Triple, v: Triple) -> Triple { [u[0] - v[0], u[1] - v[1], u[2] - v[2]] }
fn floats(v: [Int; 3]) -> Triple { map3(v, n => F64(n)) }

fn cross(u: Triple, v: Triple) -> Triple {
  [u[1] * v[2] - u[2] * v[1], u[2] * v[0] - u[0] * v[2], u[0] * v[1] - u[1] * v[0]]
}

fn volume(edges: Rows) -> F64 { dot(edges[0], cross(edges[1], edges[2])) }

// Returns the vector that has these coordinates along the edges.
fn along(edges: Rows, x: Triple) -> Triple {
  map3([0, 1, 2], i => x[0] * edges[0][i] + x[1] * edges[1][i] + x[2] * edges[2][i])
}

// Returns a vector's coordinates along the edges.
fn coordinates(edges: Rows, v: Triple) -> Triple {
  map3([0, 1, 2], i => dot(v, cross(edges[(i + 1) % 3], edges[(i + 2) % 3])) / volume(edges))
}

fn cartesian_edges(cell: Cell) -> Rows {
  [cos_a, cos_b, cos_g] = [cell.alpha, cell.beta, cell.gamma].map(angle => angle.to_radians().cos())
    else panic("there are three")
  sin_g = cell.gamma.to_radians().sin()
  y = (cos_a - cos_b * cos_g) / sin_g
  z = (1.0 - cos_b * cos_b - y * y).sqrt()
  [
    [cell.a, 0.0, 0.0],
    [cell.b * cos_g, cell.b * sin_g, 0.0],
    [cell.c * cos_b, cell.c * y, cell.c * z],
  ]
}

fn shape(edges: Rows) -> Cell {
  angles = [(1, 2), (0, 2), (0, 1)].map(
    ((i, j)) => (dot(edges[i], edges[j]) / (norm(edges[i]) * norm(edges[j]))).acos().to_degrees()
  )
  cell_of(norm(edges[0]), norm(edges[1]), norm(edges[2]), angles[0], angles[1], angles[2])
}

fn image(op: Operation, x: Triple) -> Triple {
  map3([0, 1, 2], i => dot(floats(op.rotation[i]), x) + F64(op.shift[i]) / F64(steps_per_edge))
}

fn is_same_place(x: Triple, y: Triple) -> Bool {
  minus(x, y).all(d => (d - d.round()).abs() < 1e-7)
}

// A subgroup of a sample, with its origin moved by twelfths and its edges slanted.
data Subgroup { sample: Sample, picks: [u8; 3], origin: [u8; 3], slants: Slants }

fn Subgroup.edges(self) -> Rows { map3(slanted_edges(@slants), edge => floats(edge)) }

// Takes a position in the sample's own setting to the subgroup's.
fn Subgroup.carried(self, x: Triple) -> Triple {
  coordinates(@edges(), minus(x, map3(@origin, n => F64(n) / 12.0)))
}

fn Subgroup.restored(self, x: Triple) -> Triple {
  plus(along(@edges(), x), map3(@origin, n => F64(n) / 12.0))
}

fn Subgroup.written(self, op: Operation) -> Text {
  [shift, x, y, z] = [[0, 0, 0], [1, 0, 0], [0, 1, 0], [0, 0, 1]].map(
    corner => @carried(image(op, @restored(floats(corner))))
  ) else panic("there are four")
  [0, 1, 2]
    .map(i => {
      terms = [
        signed(x[i] - shift[i], "x"),
        signed(y[i] - shift[i], "y"),
        signed(z[i] - shift[i], "z"),
      ]
      terms.join("") + signed(shift[i] * 24.0, "/24")
    })
    .join(",")
}

fn signed(whole: F64, suffix: Str) -> Text {
  "{if whole < 0.0 { "-" } else { "+" }}{whole.abs().to_fixed(0)}{suffix}"
}

fn Subgroup.generators(self) -> List<Text> {
  all = closed(@sample.generators).operations
  @picks.map(pick => @written(all[pick % all.size]))
}

// Returns the subgroup's cell, given the sample's own edges in ångströms.
fn Subgroup.cell(self, own: Rows) -> Cell { shape(map3(@edges(), edge => along(own, edge))) }

fn Subgroup.crystal(self, positions: [Triple], options: Options = Options {}) -> Crystal {
  cell = @cell(cartesian_edges(@sample.cell()))
  Crystal.new(
    cell,
    @generators(),
    positions.map(position => Atom { label: "X", position }),
    options,
  )
}

// Returns the shortest of the vectors that differ from this one by whole edges, which mustn't be
// slanted.
fn shortest_way(edges: Rows, x: Triple) -> Triple {
  near = map3(x, d => d - d.round())
  ways = List.filled_by(27, n => plus(near, floats([n / 9 - 1, n / 3 % 3 - 1, n % 3 - 1])))
  ways.min_by(way => norm(along(edges, way))) else panic("there are 27")
}

// Returns the distance in ångströms between two places, trying each nearby cell of the sample's.
fn Subgroup.distance(self, x: Triple, y: Triple) -> F64 {
  edges = cartesian_edges(@sample.cell())
  norm(along(edges, shortest_way(edges, along(@edges(), minus(x, y)))))
}

fn distinct_images(crystal: Crystal, x: Triple) -> List<Triple> {
  var places = List<Triple>()
  for op in crystal.operations() {
    if not places.any(place => is_same_place(place, image(op, x))) { places.push(image(op, x)) }
  }

  places
}

fn random_positions(seed: u32, count: Size) -> List<Triple> {
  var rng = random.new(seed)
  List.filled_by(count, _ => [rng.float(), rng.float(), rng.float()])
}

// Returns how far an operation is from a rigid motion, as the most that it changes a dot product of
// the Cartesian axes.
fn strain(op: Operation, edges: Rows) -> F64 {
  axes: Rows = [[1.0, 0.0, 0.0], [0.0, 1.0, 0.0], [0.0, 0.0, 1.0]]
  images =
    axes.map(axis => along(edges, minus(image(op, coordinates(edges, axis)), image(op, [0.0; 3]))))
  List.filled_by(9, n => (dot(images[n / 3], images[n % 3]) - axes[n / 3][n % 3]).abs()).max()
    else panic("there are nine")
}

test "a rigid group is accepted and a straining one is refused, however slanted the edges are" (
  subgroup: Subgroup,
  seed: u32,
) {
  [x, y, z, [size, _, _]] = random_positions(seed, 4) else panic("there are four")
  errors = [x, y, z].map(error => map3(error, e => (e - 0.5) * 10.0.pow(-4.0 * size)))
  own = map3([0, 1, 2], i => plus(cartesian_edges(subgroup.sample.cell())[i], errors[i]))
  edges = map3(subgroup.edges(), edge => along(own, edge))
  worst = subgroup.crystal([]).operations().map(op => strain(op, edges)).max()
    else panic("there's the identity")
  _ = Crystal.new(subgroup.cell(own), subgroup.generators(), [], Options {}) catch refusal {
    expect refusal is :misfit(op, _) and strain(op, edges) > 0.0005
    return
  }

  expect worst < 0.01
}

test "an atom that's typed with rounding has the sites of the exact one" (
  subgroup: Subgroup,
  grid: [u8; 3],
  seed: u32,
) {
  // Eighths in a cubic or tetragonal cell, and sixths in a hexagonal one, are mostly special
  // positions.
  parts = if subgroup.sample.cell().gamma == 120.0 { 6.0 } else { 8.0 }
  exact = map3(grid, n => F64(n) / parts)
  error = map3(random_positions(seed, 1)[0], x => (x - 0.5) / 1000.0)
  crystal = subgroup.crystal([subgroup.carried(plus(exact, error))])
  expected = distinct_images(crystal, subgroup.carried(exact))
  sites = crystal.fill()[0].sites
  expect sites.size == expected.size
  expect expected.all(
    place => sites.count(site => subgroup.distance(site.position, place) < 0.02) == 1
  )
}

test "any atom's sites are its images, each once and well apart" (subgroup: Subgroup, seed: u32) {
  positions = random_positions(seed, 10)
  crystal = subgroup.crystal(positions)
  for at, orbit in crystal.fill() {
    first = orbit.sites[0].position
    expect orbit.moved.is_near(subgroup.distance(first, positions[at]), 1e-5)

    // The longest move is from 0.15 Å off each of three cubic mirrors, to where they meet.
    expect orbit.moved < 0.696
    expect orbit.sites.size == distinct_images(crystal, first).size
    expect orbit.sites.all(site => is_same_place(site.position, image(site.operation, first)))
    expect orbit.sites.all(site => site.position.all(x => 0.0 <= x < 1.0))
    expect orbit.sites[1..].all(site => subgroup.distance(site.position, first) > 0.3)
  }
}

// The smallest edge here is just over three merge distances, so a move can cross half the cell.
test "an atom goes straight to its mirror or axis, and its move is reported, in a cell of any size" (
  lattice: Lattice,
  picks: [u8; 3],
  seed: u32,
) {
  edge = each(0.91, 1.1, 4.0)
  cell = cell_of(edge, edge, edge, lattice.angle, lattice.angle, lattice.gamma)
  edges = cartesian_edges(cell)
  all = closed(lattice.generators).operations
  generators = each(texts(lattice.generators), picks.map(pick => "{all[pick % all.size]}"))
  for random_place in random_positions(seed, 100) {
    // This is within half an ångström of the origin each way, where the mirrors and axes meet.
    position = coordinates(edges, minus(random_place, [0.5; 3]))
    atoms = [Atom { label: "X", position }]
    crystal = Crystal.new(cell, generators, atoms, Options {}) catch :no_common_site(_, _) {
      continue
    }

    orbit = crystal.fill()[0]
    place = orbit.sites[0].position
    way = shortest_way(edges, minus(position, place))
    expect orbit.moved.is_near(norm(along(edges, way)), 1e-6)

    // If no part of the way lies along the mirror or axis, its images there add up to nothing.
    fixing = crystal.operations().filter(op => is_same_place(image(op, place), place))
    expect [0, 1, 2].all(i => fixing.sum(op => dot(floats(op.rotation[i]), way)).abs() < 1e-6)
  }
}

fn amplitude(reflection: [Int; 3], positions: [Triple]) -> F64 {
  phases = positions.map(position => tau * dot(floats(reflection), position))
  phases.sum(phase => phase.cos()).hypot(phases.sum(phase => phase.sin()))
}

test "a reflection is listed exactly when the filled cell's waves cancel" (
  subgroup: Subgroup,
  seed: u32,
) {
  crystal = subgroup.crystal(random_positions(seed, 3), Options { merge_distance: 0.0 })
  orbits = crystal.fill().map(orbit => orbit.sites.map(site => site.position))
  listed = crystal.absences([3, 3, 3]).map(absence => floats(absence.reflection))
  for n in 0..343 {
    reflection = [n / 49 - 3, n / 7 % 7 - 3, n % 7 - 3]
    expect listed.has(floats(reflection))
      == orbits.all(orbit => amplitude(reflection, orbit) < 1e-8)
  }
}

fn cancels(op: Operation, reflection: [Int; 3]) -> Bool {
  random_positions(1, 3).all(x => {
    turns = dot(floats(reflection), minus(image(op, x), x))
    from_origin = dot(floats(reflection), image(op, [0.0; 3]))
    turns.is_near(from_origin, 1e-7) and not turns.is_near(turns.round(), 1e-7)
  })
}

test "the earliest centering is blamed, or else the earliest operation" (subgroup: Subgroup) {
  crystal = subgroup.crystal([])
  operations = crystal.operations()
  for absence in crystal.absences([2, 2, 2]) {
    guilty = operations.filter(op => cancels(op, absence.reflection))
    centering = guilty.filter(op => op.rotation == [[1, 0, 0], [0, 1, 0], [0, 0, 1]])
    expect absence.operation == (centering + guilty)[0]
  }
}

// The spacings are worked out on the sample's own edges, where no index within reach is above 5.
test "a list by resolution has every absence within it, however slanted the edges are" (
  subgroup: Subgroup,
  seed: u32,
) {
  crystal = subgroup.crystal([])
  min_spacing = 2.5 + 2.0 * random_positions(seed, 1)[0][0]
  edges = cartesian_edges(subgroup.sample.cell())
  reciprocal = map3([0, 1, 2], i => cross(edges[(i + 1) % 3], edges[(i + 2) % 3]))
  var expected = List<[Int; 3]>()
  for n in 0..13 * 13 * 13 {
    own = [n / 169 - 6, n / 13 % 13 - 6, n % 13 - 6]
    if norm(along(reciprocal, floats(own))) * min_spacing > volume(edges) { continue }
    reflection = reindexed(own, slanted_edges(subgroup.slants))
    if crystal.absence(reflection) is not none { expected.push(reflection) }
  }

  expect crystal.absences_to_resolution(min_spacing).map(absence => floats(absence.reflection))
    == expected.sorted_by(hkl => (hkl[0], hkl[1], hkl[2])).map(hkl => floats(hkl))

  // The reduced crystal has the same ones under its own indices, apart from those of centering.
  given_edges = crystal.reduced_cell().given_edges
  in_reduced = crystal.reduced().absences_to_resolution(min_spacing)
  expect Set.of(in_reduced.map(absence => reindexed(absence.reflection, given_edges)))
    == Set.of(expected.filter(hkl => crystal.absence(hkl)?.cause != :centering))
}

// Returns a reflection's indices for other edges, which are given in terms of its own.
fn reindexed(reflection: [Int; 3], edges: [[Int; 3]; 3]) -> [Int; 3] {
  map3(edges, edge => [0, 1, 2].sum(i => edge[i] * reflection[i]))
}

test "the reduced cell holds the same crystal" (subgroup: Subgroup, seed: u32) {
  crystal = subgroup.crystal(random_positions(seed, 2) + [subgroup.carried([0.0, 0.0, 0.0])])
  (found, reduced) = (crystal.reduced_cell(), crystal.reduced())

  // Its edges are right-handed lattice vectors that have the shape it reports.
  centering = crystal.operations().filter(op => op.rotation == [[1, 0, 0], [0, 1, 0], [0, 0, 1]])
  expect found.lattice_points == centering.size
  expect volume(found.edges).is_near(1.0 / F64(centering.size), 1e-9)
  expect found.edges.all(edge => centering.any(op => is_same_place(image(op, [0.0; 3]), edge)))
  edges = map3(found.edges, edge => along(cartesian_edges(crystal.cell()), edge))
  expect samples.has_shape(shape(edges), reduced.cell(), 1e-4)

  // Each of its atoms stands for one at every lattice point, and no atom is left over.
  for at, orbit in reduced.fill() {
    given = crystal.fill()[at].sites.map(site => coordinates(found.edges, site.position))
    expect orbit.moved == crystal.fill()[at].moved
    expect given.size == orbit.sites.size * centering.size
    expect orbit.sites.all(
      site => given.count(x => is_same_place(x, site.position)) == centering.size
    )
  }

  // Its absences are the same reflections under their new indices, apart from those of centering.
  expect reduced.operations().size * centering.size == crystal.operations().size
  for n in 0..125 {
    reflection = [n / 25 - 2, n / 5 % 5 - 2, n % 5 - 2]
    given = reindexed(reflection, found.given_edges)
    expect reduced.absence(reflection)?.cause == crystal.absence(given)?.cause
  }
}

type Request = by_indices([Int; 3]) | by_resolution(F64)

fn Request.answer(self, crystal: Crystal, is_merged: Bool) -> List<Absence> {
  match self {
    :by_indices([h, k, l]) if is_merged => crystal.merged_absences([h, k, l])
    :by_resolution(spacing) if is_merged => crystal.merged_absences_to_resolution(spacing)
    :by_indices([h, k, l]) => crystal.absences([h, k, l])
    :by_resolution(spacing) => crystal.absences_to_resolution(spacing)
  }
}

fn Request.search_size(self, cell: Cell) -> Int {
  [h, k, l] = match self {
    :by_indices(indices) => indices
    :by_resolution(spacing) => map3(
      [cell.a, cell.b, cell.c],
      edge => (edge / spacing).floor().to_int() else panic("it fits"),
    )
  }

  (2 * h + 1) * (2 * k + 1) * (2 * l + 1)
}

// Returns the limits that are just too low for a job, just high enough, and as high as can be.
fn limits_around(needed: Int) -> List<Int> {
  [needed - 1, needed, Int.max_value()].filter(limit => limit >= 1)
}

test "a list is whole if it's within both limits, or else refused for the first that it's over" (
  subgroup: Subgroup,
  is_reduced: Bool,
  seed: u32,
) {
  var rng = random.new(seed)
  request = each(
    Request.by_indices([rng.below(4), rng.below(4), rng.below(4)]),
    Request.by_resolution(3.0 + 6.0 * rng.float()),
  )

  is_merged = each(false, true)
  usual = if is_reduced { subgroup.crystal([]).reduced() } else { subgroup.crystal([]) }
  (size, whole) = (request.search_size(usual.cell()), request.answer(usual, is_merged))
  for max_reflections in limits_around(size) {
    for max_absences in limits_around(whole.size) {
      crystal = subgroup.crystal([], Options { max_reflections, max_absences })
      limited = if is_reduced { crystal.reduced() } else { crystal }
      if size > max_reflections {
        expect request.answer(limited, is_merged) fails :too_many_reflections(count, limit)
          and (count, limit) == (size, max_reflections)
      } else if whole.size > max_absences {
        expect request.answer(limited, is_merged) fails :too_many_absences(limit)
          and limit == max_absences
      } else {
        expect request.answer(limited, is_merged) == whole
      }
    }
  }
}

// Returns the reflection whose planes the operation takes to this one's. Each of its indices is the
// number of this one's planes that an edge's image crosses.
fn turned(op: Operation, reflection: [Int; 3]) -> [Int; 3] {
  edges: [[Int; 3]; 3] = [[1, 0, 0], [0, 1, 0], [0, 0, 1]]
  map3(edges, edge => {
    crossed = dot(floats(reflection), minus(image(op, floats(edge)), image(op, [0.0; 3])))
    crossed.round().to_int() else panic("it fits")
  })
}

// Weeds a list as she would by hand. It takes the largest that's left, strikes out all of its
// equivalents, and asks about that one reflection.
fn weeded(absences: [Absence], crystal: Crystal) -> List<Absence> {
  var left = absences.map(absence => absence.reflection), kept = List<Absence>()
  while left.max_by(hkl => (hkl[0], hkl[1], hkl[2])) is some(found) {
    largest = copy found
    images = Set.of(crystal.operations().map(op => turned(op, largest)))
    left.retain(hkl => not images.has(hkl) and not images.has([-hkl[0], -hkl[1], -hkl[2]]))
    kept.insert(0, crystal.absence(largest) else panic("it's listed"))
  }

  kept
}

test "a merged list is the whole one weeded by hand, however slanted the edges are" (
  subgroup: Subgroup,
  is_reduced: Bool,
  seed: u32,
) {
  var rng = random.new(seed)
  request = each(
    Request.by_indices([rng.below(5), rng.below(5), rng.below(5)]),
    Request.by_resolution(2.5 + 3.0 * rng.float()),
  )

  crystal = if is_reduced { subgroup.crystal([]).reduced() } else { subgroup.crystal([]) }
  expect request.answer(crystal, is_merged: true)
    == weeded(request.answer(crystal, is_merged: false), crystal)
}

test "each whole sample group's merged list is the whole one weeded by hand" {
  sample = each(Sample.all)
  request =
    each(Request.by_indices([4, 4, 4]), Request.by_indices([1, 5, 3]), Request.by_resolution(1.6))
  crystal = Crystal.new(sample.cell(), texts(sample.generators), [], Options {})
  expect request.answer(crystal, is_merged: true)
    == weeded(request.answer(crystal, is_merged: false), crystal)
}

test "a set drops out of both lists at once, where rounding decides whether it's listed" {
  cell = Sample.r_3c.cell()
  crystal = Crystal.new(cell, texts(Sample.r_3c.generators), [], Options {})
  var sizes = Set<Int>()

  // These are the floats around the resolution at which (h 1 0) and its equivalents drop out.
  h = each(2.0, 5.0)
  edge = cell.a * (0.75 / (h * h + h + 1.0)).sqrt() * (1.0 + 1e-9)
  for step in 0..16 {
    spacing = F64.from_bits(edge.bits() - 8 + u64(step))
    whole = crystal.absences_to_resolution(spacing)
    sizes.add(whole.size)
    expect crystal.merged_absences_to_resolution(spacing) == weeded(whole, crystal)
  }

  // Some lists have the whole set, and the others have none of it.
  expect sizes.size == 2
}
