// Derives the reflection conditions from the operations, with no search of the reflections.
//
// An operation that leaves a class alone allows just the reflections that its shift leaves in
// phase, which is a congruence. A condition keeps a few of those, from which all the rest follow.

import ./absence { Cause, Reflection, is_forced, is_forced_by }
import ./class { ReflectionClass }
import ./congruence { Congruence }
import ./group { Group }
import ./matrix { Matrix, Vector }
import ./operation { Operation, Point }
import ./phase { is_in_phase }

// The conditions of classes that the group carries into one another.
pub data Family {
  // There's at least one. Shorter names come first, and then ASCII order.
  members: List<Condition>,
  // Whether these are rows, and `hkl` and the zones already rule out all that they do.
  is_implied: Bool,
}

// What a reflection of a class needs in order to be allowed. It prints as `0kl: k+l=4n, k=2n`.
pub data Condition {
  class: ReflectionClass,
  // It has to pass them all. Larger divisors come first.
  tests: List<Test>,
}

Condition is Shown {
  fn text(self) -> Text { "{@class}: {@tests.map(each => "{each}").join(", ")}" }
}

// A reflection passes if its h, k and l, times the coefficients, add up to a multiple of the
// divisor. It prints as `k+l=4n`.
pub data Test {
  coefficients: Vector,
  divisor: Int,
  // An operation of the group that forces every reflection of the class that fails.
  operation: Operation,
  // What kind of operation that is.
  cause: Cause,
} where divisor > 0

Test is Shown {
  fn text(self) -> Text { "{@congruence()}" }
}

// A condition that a reflection breaks, and the first of its tests that the reflection fails.
pub data Breach { condition: Condition, failed_test: Test }

pub spec fn Test.is_failed_by(self, hkl: Vector) -> Bool {
  opaque

  matrix.exact_dot(@coefficients, hkl) % @divisor != 0
}

pub spec fn Condition.is_broken_by(self, hkl: Vector) -> Bool {
  @class.contains(hkl) and any each in @tests { each.is_failed_by(hkl) }
}

pub spec fn breaks_any(hkl: Vector, families: [Family]) -> Bool {
  any family in families {
    any member in family.members { member.is_broken_by(hkl) }
  }
}

// Whether the test's operation is of the kind that it says, and forces every reflection of the
// class that fails.
pub spec fn Test.is_justified(self, reflections: ReflectionClass) -> Bool {
  (@cause == :centering) == (@operation.rotation == matrix.identity)
    and (@cause == :glide_plane) == (matrix.volume_of(@operation.rotation) <= 0)
    and every hkl: Vector {
      if reflections.contains(hkl) and @is_failed_by(hkl) { is_forced_by(@operation, hkl) }
    }
}

pub spec fn Condition.is_justified(self, operations: [Operation]) -> Bool {
  every each in @tests { operations.has(each.operation) and each.is_justified(@class) }
}

// Whether this is the first test in the condition that the reflection fails.
spec fn Condition.first_fails(self, hkl: Vector, failed: Test) -> Bool {
  @class.contains(hkl) and any at, each in @tests {
    each == failed
      and each.is_failed_by(hkl)
      and every i in 0..at { not @tests[i].is_failed_by(hkl) }
  }
}

// Whether this is the first condition in the list that the reflection breaks, and its first test.
pub spec fn Breach.is_first(self, hkl: Vector, families: [Family]) -> Bool {
  @condition.first_fails(hkl, @failed_test) and any f, family in families {
    not breaks_any(hkl, families[..f]) and any m, member in family.members {
      member == @condition and every i in 0..m { not family.members[i].is_broken_by(hkl) }
    }
  }
}

fn Test.congruence(self) -> Congruence {
  Congruence { coefficients: @coefficients, divisor: @divisor }
}

// Returns the first test that a reflection fails, or none if it passes them or is of another class.
fn Condition.failed_test(self, hkl: Vector) -> Test? {
  claim (result is not none) == @is_broken_by(hkl)
  claim if result is some(failed) { @first_fails(hkl, failed) }

  if not @class.has(hkl) { return none }
  try @tests.first_where(each => not each.congruence().allows(hkl))
}

// Returns the first condition in the list that a reflection breaks, or none if it's allowed.
pub fn first_breach(hkl: Reflection, families: [Family]) -> Breach? {
  claim (result is not none) == breaks_any(hkl, families)
  claim if result is some(breach) { breach.is_first(hkl, families) }

  for at, family in families {
    invariant not breaks_any(hkl, families[..at])

    for member in family.members {
      if member.failed_test(hkl) is some(failed_test) {
        return Breach { condition: member, failed_test }
      }
    }
  }

  none
}

// Returns every condition, in families that are in the order of their first members.
pub fn list(symmetry: Group) -> List<Family> {
  claim every hkl: Vector {
    breaks_any(hkl, result) == is_forced(hkl, symmetry.operations)
  }

  claim every family in result {
    every member in family.members { member.is_justified(symmetry.operations) }
  }

  in_families(derive(symmetry.operations), symmetry.rotations())
}

fn in_families(conditions: [Condition], rotations: [Matrix]) -> List<Family> {
  claim every found in conditions {
    any family in result { family.members.has(found) }
  }

  claim every family in result {
    every member in family.members { conditions.has(member) }
  }

  wider = conditions.filter(found => found.class is not :row(_))
  sorted = conditions.sorted_by(found => found.class.place())
  by_family = sorted.group_by(found => first_relative(found.class, rotations))
  prove every found in sorted {
    by_family.get(first_relative(found.class, rotations)) is some(members) and members.has(found)
  }

  groups = by_family.values()
  prove every found in sorted {
    any members in groups { members.has(found) }
  }

  prove every members in groups {
    every member in members { sorted.has(member) }
  }

  groups.map(members => Family { members, is_implied: is_implied_row(members[0], wider) })
}

fn first_relative(reflections: ReflectionClass, rotations: [Matrix]) -> ReflectionClass {
  relatives = rotations.map(rotation => reflections.carried_by(rotation))
  relatives.min_by(relative => relative.place()) else panic("there's the identity")
}

fn is_implied_row(row: Condition, wider: [Condition]) -> Bool {
  :row(first) = row.class else return false

  // What the wider conditions allow of the row also comes at even steps, so it's enough that they
  // rule out every reflection before the first that the row allows.
  var hkl = first
  while row.failed_test(hkl) is not none {
    if wider.all(other => other.failed_test(hkl) is none) { return false }
    hkl = matrix.add(hkl, first)
  }

  true
}

// Returns the condition of each class that has one, in no particular order.
fn derive(operations: [Operation]) -> List<Condition> {
  claim every found in result { found.is_justified(operations) }
  claim covers(result, operations)

  centering = operations.filter(op => op.is_translation())
  var conditions = List<Condition>()
  if condition_for(:all, [], centering) is some(found) { conditions.push(found) }

  classes = by_class(operations).entry_list()
  for at, each in classes {
    invariant every found in conditions { found.is_justified(operations) }
    invariant covers(conditions, centering)
    invariant every i in 0..at { covers(conditions, classes[i].value) }

    if condition_for(each.key, centering, each.value) is some(found) { conditions.push(found) }
  }

  conditions
}

// Whether each reflection that these operations force breaks one of the conditions.
spec fn covers(conditions: [Condition], operations: [Operation]) -> Bool {
  every hkl: Vector {
    if is_forced(hkl, operations) {
      any found in conditions { found.is_broken_by(hkl) }
    }
  }
}

// Returns each class, with the operations that leave just its reflections alone.
fn by_class(operations: [Operation]) -> Map<ReflectionClass, List<Operation>> {
  claim are_by_class(result, operations)

  var classes = Map<ReflectionClass, List<Operation>>()
  for at, op in operations {
    invariant are_by_class(classes, operations[..at])

    if class.fixed_by(op.rotation) is some(reflections) {
      classes.get_or_insert(reflections, []).push(op)
    }
  }

  classes
}

spec fn are_by_class(
  classes: Map<ReflectionClass, List<Operation>>,
  operations: [Operation],
) -> Bool {
  (every reflections, own in classes {
    every op in own {
      operations.has(op) and class.is_fixed_by(reflections, op.rotation)
    }
  })
    and every op in operations {
      class.is_fixed_by(none, op.rotation) or any _, own in classes { own.has(op) }
    }
}

// Returns a class's condition, or none if its own operations force nothing that the inherited ones
// don't.
//
// A row is also left alone by the glide planes that contain it. Those can at most halve what
// centering allows, and where they're there, that's also all that a screw axis can do. So they add
// nothing to a row that's listed.
fn condition_for(
  reflections: ReflectionClass,
  inherited: [Operation],
  own: [Operation],
) -> Condition? {
  proved require all_leave_alone(inherited, reflections), all_leave_alone(own, reflections)

  claim if result is some(found) { found.is_justified(inherited + own) }
  claim every hkl: Vector {
    if reflections.contains(hkl) and is_forced(hkl, own) {
      if result is some(found) { found.is_broken_by(hkl) } else { is_forced(hkl, inherited) }
    }
  }

  operations = inherited + own
  shifts = visible_shifts(operations, reflections)
  known = phase.sums_of(shifts[..inherited.size])
  if shifts.all(shift => known.has(shift)) { return none }

  Condition { class: reflections, tests: tests_for(reflections, operations, shifts) }
}

spec fn all_leave_alone(operations: [Operation], reflections: ReflectionClass) -> Bool {
  every op in operations {
    every hkl: Vector {
      if reflections.contains(hkl) { class.leaves_alone(op.rotation, hkl) }
    }
  }
}

// Whether each operation forces just the reflections of the class that its shift puts out of phase.
spec fn are_shifts_of(
  shifts: [Point],
  operations: [Operation],
  reflections: ReflectionClass,
) -> Bool {
  shifts.size == operations.size and every at, op in operations {
    every hkl: Vector {
      if reflections.contains(hkl) { is_forced_by(op, hkl) != is_in_phase(hkl, shifts[at]) }
    }
  }
}

fn visible_shifts(operations: [Operation], reflections: ReflectionClass) -> List<Point> {
  proved require all_leave_alone(operations, reflections)

  claim are_shifts_of(result, operations, reflections)

  operations.map(op => phase.visible_part(op.shift, reflections))
}

fn tests_for(reflections: ReflectionClass, operations: [Operation], shifts: [Point]) -> List<Test> {
  proved require are_shifts_of(shifts, operations, reflections)

  claim every each in result {
    operations.has(each.operation) and each.is_justified(reflections)
  }

  claim every hkl: Vector {
    if reflections.contains(hkl) and is_forced(hkl, operations) {
      any each in result { each.is_failed_by(hkl) }
    }
  }

  preferred =
    Set.of(shifts).keys().sorted_by(shift => congruence.for_shift(shift, reflections).rank())
  needed = phase.without_sums(preferred)
  prove every shift in shifts { preferred.has(shift) and phase.follows_from(shift, needed) }
  tests = needed.map(shift => test_for(shift, reflections, operations, shifts))
  prove every hkl: Vector {
    if reflections.contains(hkl) and is_forced(hkl, operations) {
      any shift in needed { not is_in_phase(hkl, shift) }
    }
  }

  tests.sorted_by(each => -each.divisor)
}

fn test_for(
  shift: Point,
  reflections: ReflectionClass,
  operations: [Operation],
  shifts: [Point],
) -> Test {
  proved require are_shifts_of(shifts, operations, reflections)

  claim operations.has(result.operation) and result.is_justified(reflections)
  claim every hkl: Vector {
    if reflections.contains(hkl) { result.is_failed_by(hkl) != is_in_phase(hkl, shift) }
  }

  Congruence { coefficients, divisor } = congruence.for_shift(shift, reflections)
  op = operations[first_that_implies(shift, shifts)]
  Test { coefficients, divisor, operation: op, cause: absence.cause_of(op) }
}

// Returns the position of the first shift that has this one among its multiples.
fn first_that_implies(wanted: Point, shifts: [Point]) -> Size {
  claim result < shifts.size and every hkl: Vector {
    if is_in_phase(hkl, shifts[result]) { is_in_phase(hkl, wanted) }
  }

  // If a shift won't do, nor will its multiples. Skipping those keeps a long supercell quick.
  var useless = Set<Point>()
  for at, shift in shifts {
    if useless.has(shift) { continue }
    multiples = phase.sums_of([shift])
    if multiples.has(wanted) { return at }
    useless.add_all(multiples)
  }

  panic("the shift is one of them")
}
