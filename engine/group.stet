// Closes a few generators into a space group, whose operations are listed once for the whole cell.

part proofs/group

import ./matrix { Matrix }
import ./operation { Operation }
import ./order
import ./refusal { Refusal }

// The identity comes first, and then the generators in their order.
pub type Group { pub readonly operations: List<Operation> }
  claim @operations.size > 0 and @operations[0] == operation.identity
  claim has_no_repeats(@operations)
  claim every first in @operations {
    every second in @operations { has_product(@operations, first, second) }
  }
  claim every op in @operations { order.is_periodic(op.rotation) }

pub spec fn has_no_repeats(operations: [Operation]) -> Bool {
  every j in 0..operations.size {
    every i in 0..j { operations[i] != operations[j] }
  }
}

pub spec fn has_product(operations: [Operation], first: Operation, second: Operation) -> Bool {
  any op in operations { op.is_product(first, second) }
}

// Whether each operation after the identity is an earlier one followed by a generator.
pub spec fn is_generated(operations: [Operation], generators: [Operation]) -> Bool {
  every j in 1..operations.size {
    any i in 0..j {
      any generator in generators { operations[j].is_product(operations[i], generator) }
    }
  }
}

// Whether these are different products of the generators, beginning with the identity.
spec fn are_products(operations: [Operation], generators: [Operation]) -> Bool {
  operations.size > 0
    and operations[0] == operation.identity
    and has_no_repeats(operations)
    and is_generated(operations, generators)
}

pub spec fn is_product_of(op: Operation, generators: [Operation]) -> Bool {
  any operations: List<Operation> { are_products(operations, generators) and operations.has(op) }
}

// Whether the generators have more than `limit` products with one rotation. Those differ by pure
// translations, so there are as many lattice points.
spec fn has_too_many_shifts(generators: [Operation], limit: Int) -> Bool {
  any operations: List<Operation> {
    are_products(operations, generators)
      and any extra: Operation { is_one_too_many(extra, operations, generators, limit) }
  }
}

spec fn is_one_too_many(
  extra: Operation,
  operations: [Operation],
  generators: [Operation],
  limit: Int,
) -> Bool {
  not operations.has(extra)
    and operations.count(op => op.rotation == extra.rotation) >= limit
    and any first in operations {
      any generator in generators { extra.is_product(first, generator) }
    }
}

// Whether what a refusal says about the generators is true. Only three kinds say anything.
pub spec fn is_fair(refusal: Refusal, generators: [Operation], max_lattice_points: Int) -> Bool {
  match refusal {
    :endless_generator(generator) =>
      generators.has(generator) and order.is_endless(generator.rotation)
    :endless_product(first, second, product) => is_product_of(first, generators)
      and generators.has(second)
      and product.is_product(first, second)
      and order.is_endless(product.rotation)
    :too_many_lattice_points(limit) =>
      limit == max_lattice_points and has_too_many_shifts(generators, limit)
    else => true
  }
}

// Whether the group has the generators and only their products, and is within the limit.
spec fn is_closure(symmetry: Group, generators: [Operation], max_lattice_points: Int) -> Bool {
  (every generator in generators { symmetry.operations.has(generator) })
    and is_generated(symmetry.operations, generators)
    and symmetry.translations().size <= max(max_lattice_points, 1)
}

// Whether a refusal is of a kind that closing gives, and what it says is true.
spec fn is_reason_not_to_close(
  refusal: Refusal,
  generators: [Operation],
  max_lattice_points: Int,
) -> Bool {
  refusal is :endless_generator(_)
      | :endless_product(_, _, _)
      | :too_many_lattice_points(_)
      | :too_skewed
    and is_fair(refusal, generators, max_lattice_points)
}

// Up to this many generators, it's about as quick to try them all as to pick out those that count.
const few_generators = 48

// Returns every product of the generators.
//
// `close_in_order` decides the order and the refusals. With a long list, such as a saved group,
// most of its work would be to make sure that nothing is left. So `close_in_any_order` first finds
// out quickly what the group is, and the search stops once it has all of that.
pub fn close(generators: [Operation], max_lattice_points: Int) -> Group fails Refusal {
  // These follow from `close_in_order`'s. They're here too so that they cover the shortcut, and any
  // that's added later.
  claim if succeeds { is_closure(result, generators, max_lattice_points) }
  claim if fails refusal {
    is_reason_not_to_close(refusal, generators, max_lattice_points)
  }

  is_long = generators.size > few_generators
  expected = if is_long { close_in_any_order(generators, max_lattice_points) } else { none }
  close_in_order(generators, max_lattice_points, expected)
}

// Returns the same group as `close` in another order, or none if that would fail. It uses only the
// generators that the earlier ones don't give. Each at least doubles the group, so there are few.
fn close_in_any_order(generators: [Operation], max_lattice_points: Int) -> Group? {
  var needed = List<Operation>()
  loop {
    found = close_in_order(needed, max_lattice_points, expected: none) catch _ { return none }
    members = Set.of(found.operations)
    needed.push(generators.first_where(generator => not members.has(generator)) else return found)
  }
}

// Lists the identity, and then each listed operation followed by each generator. This always ends,
// because an infinite group of integer matrices has an element of infinite order, and the search
// stops at the first one.
//
// `expected` only saves time. The claims hold whichever group it is.
fn close_in_order(generators: [Operation], max_lattice_points: Int, expected: Group?) -> Group
    fails Refusal {
  claim if succeeds { is_closure(result, generators, max_lattice_points) }
  claim if fails refusal {
    is_reason_not_to_close(refusal, generators, max_lattice_points)
  }

  for generator in generators {
    if not order.has_finite_order(generator.rotation) { fail Refusal.endless_generator(generator) }
  }

  var search = Search(), done = 0
  proof order.identity_is_periodic()
  while done < search.operations.size {
    invariant 0 <= done <= search.operations.size
    invariant search.has_reached(done, generators, max_lattice_points)

    search.add_products(done, generators, max_lattice_points)
    done += 1

    // Once a whole group is listed, the products that are left can only repeat it.
    if expected is some(whole) and search.has_listed(whole) {
      proof whole_is_expanded(search.operations, generators, whole)
      break
    }
  }

  proof expanded_is_closed(search.operations, generators)
  proof tally_limits_translations(search.shift_counts, search.operations, max_lattice_points)
  Group { operations: search.operations }
}

// The products that have been found so far.
type Search {
  operations: List<Operation>,
  seen: Set<Operation>,
  // How many have each rotation. In the end, each rotation has one for each lattice point.
  shift_counts: Map<Matrix, Int>,
}

fn Search.new() -> Search {
  operations: List<Operation> = [operation.identity]
  Search {
    seen: Set.of(operations),
    operations,
    shift_counts: Map<Matrix, Int>.of_pairs([(matrix.identity, 1)]),
  }
}

// Follows the operation at this position by each generator, and lists the products that are new.
// It's inline since with few generators, the call would show in the time that closing takes.
inline fn Search.add_products(edit self, at: Int, generators: [Operation], max_lattice_points: Int)
    fails Refusal {
  proved require 0 <= at < @operations.size, @has_reached(at, generators, max_lattice_points)

  claim if succeeds {
    at < @operations.size and @has_reached(at + 1, generators, max_lattice_points)
  }

  claim if fails refusal {
    is_reason_not_to_close(refusal, generators, max_lattice_points)
  }

  first = @operations[at]
  for g, generator in generators {
    invariant at < @operations.size and @operations[at] == first
    invariant is_sound(@operations, @seen, generators)
    invariant is_expanded(@operations, at, generators)
      and is_tally(@shift_counts, @operations, max_lattice_points)
    invariant every i in 0..g { has_product(@operations, first, generators[i]) }

    prove is_product_of(first, generators)
    product = finite_product(first, generator)
    if @seen.has(product) { continue }

    edit shift_count = @shift_counts.get_or_insert(product.rotation, 0)
    if shift_count >= max_lattice_points {
      prove is_one_too_many(product, @operations, generators, max_lattice_points)
      fail Refusal.too_many_lattice_points(max_lattice_points)
    }

    shift_count += 1
    proof one_more_product(@operations, generators, at, g, product)
    @seen.add(product)
    @operations.push(product)
  }
}

fn Search.has_listed(self, whole: Group) -> Bool {
  whole.operations.size == @seen.size and Set.of(whole.operations) == @seen
}

fn finite_product(first: Operation, second: Operation) -> Operation fails Refusal {
  claim if succeeds {
    result.is_product(first, second) and order.is_periodic(result.rotation)
  }

  claim if fails refusal {
    refusal is :too_skewed
      or (refusal is :endless_product(a, b, product)
        and (a, b) == (first, second)
        and product.is_product(first, second)
        and order.is_endless(product.rotation))
  }

  product = second.after(first) else fail Refusal.too_skewed
  if not order.has_finite_order(product.rotation) {
    fail Refusal.endless_product(first, second, product)
  }

  product
}

// Returns the pure translations, including zero.
pub fn Group.lattice_points(self) -> List<operation.Point> {
  claim result == @translations()

  @operations.filter(op => op.is_translation()).map(op => op.shift)
}

pub spec fn Group.translations(self) -> [operation.Point] {
  @operations.filter(op => op.rotation == matrix.identity).map(op => op.shift)
}

// An operation's matrix. Its entries are small enough to multiply a reflection by.
pub type Rotation = Matrix where matrix.is_small(it)

// Returns the point group.
pub fn Group.rotations(self) -> List<Rotation> {
  claim every op in @operations { result.has(op.rotation) }
  claim every rotation in result {
    any op in @operations { op.rotation == rotation }
  }

  Set<Rotation>.of(@operations.map(op => op.rotation)).keys()
}
