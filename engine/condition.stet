// Derives the reflection conditions from the operations, with no search of the reflections.
//
// An operation that leaves a class alone allows just the reflections that its shift leaves in
// phase, which is a congruence. A condition keeps a few of those, from which all the rest follow.

import ./absence { Cause, Reflection }
import ./class { ReflectionClass }
import ./congruence { Congruence }
import ./group { Group }
import ./matrix { Matrix, Vector }
import ./operation { Operation, Point }
import ./phase

// The conditions of classes that the group carries into one another.
pub data Family {
  // There's at least one. Shorter names come first, and then ASCII order.
  members: List<Condition>,
  // Whether these are rows, and `hkl` and the zones already rule out all that they do.
  is_implied: Bool,
}

// What a reflection of a class needs in order to be allowed. It prints as `0kl: k+l=4n, k=2n`.
pub data Condition {
  class: ReflectionClass,
  // It has to pass them all. Larger divisors come first.
  tests: List<Test>,
}

Condition is Shown {
  fn text(self) -> Text { "{@class}: {@tests.map(each => "{each}").join(", ")}" }
}

// A reflection passes if its h, k and l, times the coefficients, add up to a multiple of the
// divisor. It prints as `k+l=4n`.
pub data Test {
  coefficients: Vector,
  divisor: Int,
  // An operation of the group that forces every reflection of the class that fails.
  operation: Operation,
  // What kind of operation that is.
  cause: Cause,
} where divisor > 0

Test is Shown {
  fn text(self) -> Text { "{@congruence()}" }
}

// A condition that a reflection breaks, and the first of its tests that the reflection fails.
pub data Breach { condition: Condition, failed_test: Test }

fn Test.congruence(self) -> Congruence {
  Congruence { coefficients: @coefficients, divisor: @divisor }
}

// Returns the first test that a reflection fails, or none if it passes them or is of another class.
fn Condition.failed_test(self, hkl: Vector) -> Test? {
  if not @class.has(hkl) { return none }
  try @tests.first_where(each => not each.congruence().allows(hkl))
}

// Returns the first condition in the list that a reflection breaks, or none if it's allowed.
pub fn first_breach(hkl: Reflection, families: [Family]) -> Breach? {
  for family in families {
    for member in family.members {
      if member.failed_test(hkl) is some(failed_test) {
        return Breach { condition: member, failed_test }
      }
    }
  }

  none
}

// Returns every condition, in families that are in the order of their first members.
pub fn list(symmetry: Group) -> List<Family> {
  conditions = derive(symmetry.operations).sorted_by(found => found.class.place())
  wider = conditions.filter(found => found.class is not :row(_))
  rotations = symmetry.rotations()
  conditions
    .group_by(found => first_relative(found.class, rotations))
    .values()
    .map(members => Family { members, is_implied: is_implied_row(members[0], wider) })
}

fn first_relative(reflections: ReflectionClass, rotations: [Matrix]) -> ReflectionClass {
  relatives = rotations.map(rotation => reflections.carried_by(rotation))
  relatives.min_by(relative => relative.place()) else panic("there's the identity")
}

fn is_implied_row(row: Condition, wider: [Condition]) -> Bool {
  :row(first) = row.class else return false

  // What the wider conditions allow of the row also comes at even steps, so it's enough that they
  // rule out every reflection before the first that the row allows.
  var hkl = first
  while row.failed_test(hkl) is not none {
    if wider.all(other => other.failed_test(hkl) is none) { return false }
    hkl = matrix.add(hkl, first)
  }

  true
}

// Returns the condition of each class that has one, in no particular order.
fn derive(operations: [Operation]) -> List<Condition> {
  centering = operations.filter(op => op.is_translation())
  var conditions = List<Condition>()
  for fixed, own in operations.group_by(op => class.fixed_by(op.rotation)) {
    reflections = fixed else continue
    inherited = if reflections == :all { centering[..0] } else { centering[..] }
    if condition_for(reflections, inherited, own) is some(found) { conditions.push(found) }
  }

  conditions
}

// Returns a class's condition, or none if its own operations force nothing that the inherited ones
// don't.
//
// A row is also left alone by the glide planes that contain it. Those can at most halve what
// centering allows, and where they're there, that's also all that a screw axis can do. So they add
// nothing to a row that's listed.
fn condition_for(
  reflections: ReflectionClass,
  inherited: [Operation],
  own: [Operation],
) -> Condition? {
  operations = inherited + own
  shifts = operations.map(op => phase.visible_part(op.shift, reflections))
  known = phase.sums_of(shifts[..inherited.size])
  if shifts.all(shift => known.has(shift)) { return none }

  preferred =
    Set.of(shifts).keys().sorted_by(shift => congruence.for_shift(shift, reflections).rank())
  tests = phase.without_sums(preferred).map(shift => {
    Congruence { coefficients, divisor } = congruence.for_shift(shift, reflections)
    op = operations[first_that_implies(shift, shifts)]
    Test { coefficients, divisor, operation: op, cause: cause_of(op) }
  })

  Condition { class: reflections, tests: tests.sorted_by(each => -each.divisor) }
}

// Returns the position of the first shift that has this one among its multiples.
fn first_that_implies(wanted: Point, shifts: [Point]) -> Size {
  // If a shift won't do, nor will its multiples. Skipping those keeps a long supercell quick.
  var useless = Set<Point>()
  for at, shift in shifts {
    if useless.has(shift) { continue }
    multiples = phase.sums_of([shift])
    if multiples.has(wanted) { return at }
    useless.add_all(multiples)
  }

  panic("the shift is one of them")
}

fn cause_of(op: Operation) -> Cause {
  if op.is_translation() { return :centering }
  if matrix.determinant(op.rotation) > 0 { :screw_axis } else { :glide_plane }
}
