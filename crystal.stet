// Grows a few symmetry operations and atoms into a full unit cell, and explains which diffraction
// reflections must be missing.

import ./engine/absence { Absence, IndexLimits, Reflection }
import ./engine/basis { Basis }
import ./engine/cell { Cell, Metric }
import ./engine/condition { Breach, Family }
import ./engine/equivalence
import ./engine/fit
import ./engine/group { Group }
import ./engine/matrix
import ./engine/niggli
import ./engine/notation
import ./engine/operation { Operation, Point }
import ./engine/options { Options }
import ./engine/order
import ./engine/refusal { Refusal }
import ./engine/resolution { Resolution }
import ./engine/ruler { Ruler }
import ./engine/settling
import ./engine/sites
import ./engine/spot

// A cell with its symmetry and its atoms. It never changes once it's made.
pub type Crystal {
  cell: Cell,
  // The cell's metric, with whatever misfit the tolerances allowed averaged out.
  metric: Metric,
  group: Group,
  reduction: Basis,
  atoms: List<SettledAtom>,
  options: Options,
}
  // The reduced edges span the crystal's own lattice, and have the same hand as the cell's.
  claim @reduction.is_same_lattice(@group.translations())
  claim @reduction.denominator == @group.translations().size
  claim matrix.volume_of(@reduction.edges) > 0

type SettledAtom { label: Text, point: Point, moved: F64 }

// One of the unique atoms, with its position in fractional coordinates.
pub data Atom { label: Text, position: [F64; 3] }

// All the copies of one unique atom.
pub data Orbit {
  label: Text,
  // How far the atom was moved to put it exactly on its mirrors and axes, in ångströms.
  moved: F64,
  // Each equivalent place once, beginning with the atom's own. Their number is its multiplicity.
  sites: List<Site>,
}

pub data Site {
  // Fractional coordinates, each at least 0 and less than 1.
  position: [F64; 3],
  // An operation that takes the orbit's first site here.
  operation: Operation,
}

// The primitive cell with the shortest edges, in Niggli's setting.
pub data ReducedCell {
  cell: Cell,
  // Each row is a reduced edge, in terms of the crystal's own a, b and c.
  edges: [[F64; 3]; 3],
  // Each row is one of the crystal's own edges, in terms of the reduced ones.
  given_edges: [[Int; 3]; 3],
  // How many reduced cells the crystal's own cell holds.
  lattice_points: Int,
}

// Makes a crystal from its cell, its unique atoms and a few generating operations, written like
// `-x, y+1/2, -z`. The identity and the translations by whole edges are implied. Centering is a
// generator like any other, such as `x+1/2, y+1/2, z`.
export fn Crystal.new(cell: Cell, generators: [Text], atoms: [Atom], options: Options) -> Crystal
    fails Refusal {
  claim if succeeds {
    every generator in parse_all(generators) { result.operations().has(generator) }
  }

  claim if succeeds {
    group.is_generated(result.operations(), parse_all(generators))
  }

  // Each operation has finite order, and keeps the cell's shortest edges and their angles.
  claim if succeeds {
    every op in result.operations() {
      order.is_periodic(op.rotation)
        and fit.fits(
          op,
          basis.shortened(matrix.identity, Metric.of(cell)),
          Metric.of(cell),
          options,
        )
    }
  }

  // An operation that's blamed comes from the generators, and does what it's blamed for.
  claim if fails :misfit(op, distortion) {
    group.is_product_of(op, parse_all(generators))
      and distortion.is_made_by(op, Metric.of(cell), options)
  }

  claim if fails refusal
      and refusal is :endless_generator(_)
        | :endless_product(_, _, _)
        | :too_many_lattice_points(_) {
    group.is_fair(refusal, parse_all(generators), options.max_lattice_points)
  }

  // Each atom is kept, in its order, and is put on the mirrors and axes that it's nearly on.
  claim if succeeds {
    are_settled(
      atoms,
      result.atoms,
      result.operations(),
      Ruler.new(result.metric, basis.shortened(matrix.identity, Metric.of(cell))),
      options.merge_distance,
    )
  }

  claim if succeeds { identical(result.options, options) }

  given_metric = Metric.of(cell)
  symmetry = group.close(parse_all(generators), options.max_lattice_points)

  // Fit is judged on the shortest edges of the cell as it was given, misfit and all. Each generator
  // can be within the tolerance while a product isn't, so all are tested.
  given_short_edges = basis.shortened(matrix.identity, given_metric)
  for at, op in symmetry.operations {
    invariant every i in 0..at {
      fit.fits(symmetry.operations[i], given_short_edges, given_metric, options)
    }

    if fit.distortion(op, given_short_edges, given_metric, options) is some(distortion) {
      fail Refusal.misfit(op, distortion)
    }
  }

  metric = given_metric.averaged_over(symmetry.rotations())
  reduction = niggli.reduce(symmetry.lattice_points(), metric)
  repeat = metric.cell_with(reduction.edges, reduction.denominator).a
  if settling.is_too_fine(repeat, options.merge_distance) { fail Refusal.lattice_too_fine(repeat) }

  ruler = Ruler.new(metric, given_short_edges)
  settled = settle_all(atoms, symmetry, ruler, options.merge_distance)
  Crystal { cell, metric, group: symmetry, reduction, atoms: settled, options }
}

fn parse_all(texts: [Text]) -> List<Operation> fails Refusal {
  claim if succeeds {
    result.size == texts.size and every at, text in texts { result[at] == parse_operation(text) }
  }

  claim if fails refusal { refusal is :unreadable(_, _) }

  texts.map(text => parse_operation(text))
}

fn settle_all(
  atoms: [Atom],
  symmetry: Group,
  ruler: Ruler,
  merge_distance: F64,
) -> List<SettledAtom> fails Refusal {
  claim if succeeds {
    are_settled(atoms, result, symmetry.operations, ruler, merge_distance)
  }

  claim if fails refusal { refusal is :bad_position(_, _) | :no_common_site(_, _) }

  var settled = List<SettledAtom>()
  for at, atom in atoms {
    typed = spot.spot_at(atom.position) else fail Refusal.bad_position(at, atom.label)
    point = settling.settle(typed, symmetry, ruler, merge_distance)
      else fail Refusal.no_common_site(at, atom.label)
    moved = ruler.distance_at_any_range(typed.point, point)
    settled.push(SettledAtom { label: atom.label, point, moved })
  }

  settled
}

spec fn are_settled(
  atoms: [Atom],
  settled: [SettledAtom],
  operations: [Operation],
  ruler: Ruler,
  merge_distance: F64,
) -> Bool {
  settled.size == atoms.size and every at, atom in atoms {
    settled[at].label == atom.label
      and spot.spot_at(atom.position) is some(typed)
      and settling.is_settled(typed, settled[at].point, operations, ruler, merge_distance)
  }
}

// Reads one operation, written like `-x, y+1/2, -z`.
export fn parse_operation(text: Str) -> Operation fails Refusal {
  notation.parse(text) catch flaw { fail Refusal.unreadable(text, flaw) }
}

// Returns the cell's lengths and angles, as they were given.
export fn Crystal.cell(self) -> Cell { @cell }

// Returns every operation of the group, centering included. The identity comes first, and then the
// generators.
export fn Crystal.operations(self) -> List<Operation> {
  claim result == @group.operations

  @group.operations
}

// Returns the whole cell's contents, as an orbit for each unique atom, in the order that they were
// given.
export fn Crystal.fill(self) -> List<Orbit> {
  claim result.size == @atoms.size
  claim every at, orbit in result {
    orbit.label == @atoms[at].label
      and identical(orbit.moved, @atoms[at].moved)
      and are_copies(orbit.sites, @atoms[at].point, @operations())
  }

  @atoms.map(atom => Orbit {
    label: atom.label,
    moved: atom.moved,
    sites: sites_of(atom.point, @group),
  })
}

fn sites_of(point: Point, symmetry: Group) -> List<Site> {
  claim are_copies(result, point, symmetry.operations)

  images = sites.images_of(point, symmetry.operations)
  found = images.map(image => Site {
    position: sites.position_of(image.point),
    operation: image.operation,
  })

  prove every j in 0..found.size {
    every i in 0..j { found[i].position != found[j].position }
  } by {
    sites.positions_differ(found[i].position, found[j].position, images[i].point, images[j].point)
  }

  found
}

// Whether these are all the images of a point, each once, beginning with the point itself.
spec fn are_copies(found: [Site], point: Point, operations: [Operation]) -> Bool {
  opaque

  found.size > 0
    and found[0].operation == operation.identity
    and (every site in found {
      operations.has(site.operation) and site.is_image(site.operation, point)
    })
    and (every op in operations {
      any site in found { site.is_image(op, point) }
    })
    and every j in 0..found.size {
      every i in 0..j { found[i].position != found[j].position }
    }
}

spec fn Site.is_image(self, op: Operation, point: Point) -> Bool {
  any place: Point { op.takes(point, place) and sites.is_at(@position, place) }
}

// Returns the Niggli cell of the lattice that the cell's edges and the group's centering span. A
// primitive cell that already meets Niggli's conditions, to the tolerance, keeps its edges.
export fn Crystal.reduced_cell(self) -> ReducedCell {
  claim result.given_edges == @reduction.inverse and matrix.volume_of(result.given_edges) > 0
  claim result.lattice_points == @group.translations().size

  proof basis.inverse_keeps_hand(@reduction)
  denominator = @reduction.denominator
  ReducedCell {
    cell: @metric.cell_with(@reduction.edges, denominator),
    edges: matrix.map(@reduction.edges, edge => matrix.map(edge, n => F64(n) / F64(denominator))),
    given_edges: @reduction.inverse,
    lattice_points: denominator,
  }
}

// Returns the same crystal in its reduced cell, with the same origin. Its operations, atoms and
// reflections are all in terms of the reduced edges.
export fn Crystal.reduced(self) -> Crystal {
  claim @reduction.is_same_symmetry(@operations(), result.operations())
  claim result.atoms.size == @atoms.size
  claim every at, atom in result.atoms {
    atom.label == @atoms[at].label and @reduction.is_same_place(@atoms[at].point, atom.point)
  }

  claim identical(result.options, @options)

  Crystal {
    cell: @reduced_cell().cell,
    metric: @metric.with_edges(@reduction.edges, @reduction.denominator),
    group: @reduction.carry_group(@group),
    reduction: basis.unchanged,
    atoms: @atoms.map(atom => SettledAtom { ..atom, point: @reduction.carry_point(atom.point) }),
    options: @options,
  }
}

// Returns why the reflection (h k l) must be missing, or none if symmetry allows it.
export fn Crystal.absence(self, reflection: Reflection) -> Absence? {
  claim (result is not none) == absence.is_forced(reflection, @operations())
  claim if result is some(found) {
    found.reflection == reflection and found.is_justified(@operations())
  }

  absence.find(reflection, @group.operations)
}

// Returns every systematic absence whose h, k and l are within plus or minus these limits, in order
// of h, then k, then l. It's refused if the search is over `max_reflections`, or the list is over
// `max_absences`.
export fn Crystal.absences(self, limits: IndexLimits) -> List<Absence> fails Refusal {
  claim if succeeds {
    every found in result {
      found.is_justified(@operations()) and absence.is_within(found.reflection, limits)
    }
  }

  claim if succeeds {
    every hkl: Reflection {
      if absence.is_within(hkl, limits) and absence.is_forced(hkl, @operations()) {
        any found in result { found.reflection == hkl }
      }
    }
  }

  claim if succeeds { absence.is_in_order(result) }
  claim if succeeds { @is_within_limits(result, :by_indices(limits)) }
  claim if fails refusal {
    @is_over_limit(refusal, :by_indices(limits), is_merged: false)
  }

  absence.list(limits, @group.operations, @options, _ => true)
}

// Returns `absences(limits)` with equivalents merged. Two reflections are equivalent if an
// operation carries one into the other or into its opposite. Of those that are within the limits,
// the one that's kept has the largest h, then k, then l. `max_absences` counts only the ones that
// are kept.
export fn Crystal.merged_absences(self, limits: IndexLimits) -> List<Absence> fails Refusal {
  claim if succeeds {
    every found in result {
      found.is_justified(@operations())
        and absence.is_within(found.reflection, limits)
        and @absence(found.reflection) == found
    }
  }

  claim if succeeds {
    absence.is_in_order(result) and equivalence.are_distinct(result, @operations())
  }

  // No absence is lost: each is listed, or else a larger equivalent is.
  claim if succeeds {
    every hkl: Reflection {
      if absence.is_within(hkl, limits) and absence.is_forced(hkl, @operations()) {
        equivalence.stands_for(result, hkl, @operations())
      }
    }
  }

  claim if succeeds { @is_within_limits(result, :by_indices(limits)) }
  claim if fails refusal {
    @is_over_limit(refusal, :by_indices(limits), is_merged: true)
  }

  equivalence.merged_list(limits, @group, @options, _ => true)
}

// Returns every systematic absence whose planes are at least `min_spacing` ångströms apart, in
// order of h, then k, then l. The work grows as a * b * c divided by `min_spacing` cubed, so a
// very slanted cell takes longer than its reduced one. It's refused if the search is over
// `max_reflections`, or the list is over `max_absences`.
export fn Crystal.absences_to_resolution(self, min_spacing: F64) -> List<Absence> fails Refusal {
  claim if succeeds {
    every found in result {
      found.is_justified(@operations())
        and resolution.is_resolved(found.reflection, min_spacing, @metric, @operations())
    }
  }

  claim if succeeds {
    every hkl: Reflection {
      if resolution.is_resolved(hkl, min_spacing, @metric, @operations())
          and resolution.is_in_bounds(hkl, min_spacing, @metric)
          and absence.is_forced(hkl, @operations()) {
        any found in result { found.reflection == hkl }
      }
    }
  }

  claim if succeeds { absence.is_in_order(result) }
  claim if succeeds { @is_within_limits(result, :by_resolution(min_spacing)) }
  claim if fails refusal and refusal is not :bad_resolution(_) {
    @is_over_limit(refusal, :by_resolution(min_spacing), is_merged: false)
  }

  wanted = Resolution(min_spacing, @metric)
  limits = wanted.index_limits()
  prove every hkl: Reflection {
    wanted.includes(hkl, @group.operations)
      == resolution.is_resolved(hkl, min_spacing, @metric, @operations())
  }

  absence.list(
    limits,
    @group.operations,
    @options,
    reflection => wanted.includes(reflection, @group.operations),
  )
}

// Returns `absences_to_resolution(min_spacing)` with equivalents merged, as in `merged_absences`.
// Reflections that merely have the same spacing stay apart.
export fn Crystal.merged_absences_to_resolution(self, min_spacing: F64) -> List<Absence>
    fails Refusal {
  claim if succeeds {
    every found in result {
      found.is_justified(@operations())
        and resolution.is_resolved(found.reflection, min_spacing, @metric, @operations())
        and @absence(found.reflection) == found
    }
  }

  claim if succeeds {
    absence.is_in_order(result) and equivalence.are_distinct(result, @operations())
  }

  // No absence is lost: each is listed, or else a larger equivalent is.
  claim if succeeds {
    every hkl: Reflection {
      if resolution.is_resolved(hkl, min_spacing, @metric, @operations())
          and resolution.is_in_bounds(hkl, min_spacing, @metric)
          and absence.is_forced(hkl, @operations()) {
        equivalence.stands_for(result, hkl, @operations())
      }
    }
  }

  claim if succeeds { @is_within_limits(result, :by_resolution(min_spacing)) }
  claim if fails refusal and refusal is not :bad_resolution(_) {
    @is_over_limit(refusal, :by_resolution(min_spacing), is_merged: true)
  }

  wanted = Resolution(min_spacing, @metric)
  limits = wanted.index_limits()
  prove every hkl: Reflection {
    wanted.includes(hkl, @group.operations)
      == resolution.is_resolved(hkl, min_spacing, @metric, @operations())
  }

  proof merged_refusals_are_fair(
    self,
    :by_resolution(min_spacing),
    limits,
    hkl => wanted.includes(hkl, @group.operations),
  )

  equivalence.merged_list(
    limits,
    @group,
    @options,
    reflection => wanted.includes(reflection, @group.operations),
  )
}

// What a list of absences was asked for by.
spec type Request = by_indices(IndexLimits) | by_resolution(F64)

// Whether a list that's given is within `max_absences`, and its search within `max_reflections`.
// With `is_over_limit`, this says that a list is given exactly when both hold.
spec fn Crystal.is_within_limits(self, found: [Absence], request: Request) -> Bool {
  found.size <= @options.max_absences and any limits: IndexLimits {
    @searches(request, limits) and absence.search_size(limits) <= @options.max_reflections
  }
}

// Whether a list that's refused really is over a limit, in the way that the refusal says.
spec fn Crystal.is_over_limit(self, refusal: Refusal, request: Request, is_merged: Bool) -> Bool {
  any limits: IndexLimits {
    @searches(request, limits)
      and if is_merged {
        equivalence.is_fair(refusal, limits, @operations(), @options, hkl => @wants(request, hkl))
      } else {
        absence.is_fair(refusal, limits, @operations(), @options, hkl => @wants(request, hkl))
      }
  }
}

// Whether these are the indices that a request searches up to.
spec fn Crystal.searches(self, request: Request, limits: IndexLimits) -> Bool {
  match request {
    :by_indices(given) => limits == given
    :by_resolution(spacing) => resolution.are_limits_for(limits, spacing, @metric)
  }
}

// Whether a request is about a reflection that's in its search.
spec fn Crystal.wants(self, request: Request, hkl: Reflection) -> Bool {
  match request {
    :by_indices(_) => true
    :by_resolution(spacing) => resolution.is_resolved(hkl, spacing, @metric, @operations())
  }
}

// A merged list may test what's wanted in its own way, so long as that agrees with the request.
proof fn merged_refusals_are_fair(
  crystal: Crystal,
  request: Request,
  limits: IndexLimits,
  is_wanted: pure fn(Reflection) -> Bool,
) {
  require crystal.searches(request, limits)
  require every hkl: Reflection { is_wanted(hkl) == crystal.wants(request, hkl) }

  claim every refusal: Refusal {
    if equivalence.is_fair(refusal, limits, crystal.operations(), crystal.options, is_wanted) {
      crystal.is_over_limit(refusal, request, is_merged: true)
    }
  }

  equivalence.fairness_carries_over(
    limits,
    crystal.operations(),
    crystal.options,
    is_wanted,
    hkl => crystal.wants(request, hkl),
  )
}

// Returns the reflection conditions, such as `0kl: k+l=4n, k=2n`, in families of classes that the
// group carries into one another. `hkl` comes first, then zones, then rows. There's no search, so
// the limits on absences don't apply.
export fn Crystal.conditions(self) -> List<Family> {
  // A reflection, however high its indices, breaks a condition exactly when it's absent.
  claim every hkl: matrix.Vector {
    condition.breaks_any(hkl, result) == absence.is_forced(hkl, @operations())
  }

  // Each test's operation is in the group, and forces every reflection of the class that fails it.
  claim every family in result {
    every member in family.members { member.is_justified(@operations()) }
  }

  condition.list(@group)
}

// Returns the first of `conditions()` that the reflection (h k l) breaks, and the first test there
// that it fails, or none if symmetry allows it. This may name another operation than `absence`
// does.
export fn Crystal.broken_condition(self, reflection: Reflection) -> Breach? {
  claim (result is not none) == absence.is_forced(reflection, @operations())
  claim if result is some(breach) { breach.is_first(reflection, @conditions()) }
  claim if result is some(breach) {
    @operations().has(breach.failed_test.operation)
      and absence.is_forced_by(breach.failed_test.operation, reflection)
  }

  condition.first_breach(reflection, @conditions())
}
