// Closes a few generators into a space group, whose operations are listed once for the whole cell.

part proofs/group

import ./matrix { Matrix }
import ./operation { Operation }
import ./order
import ./refusal { Refusal }

// The identity comes first, and then the generators in their order.
pub type Group { pub readonly operations: List<Operation> }
  claim @operations.size > 0 and @operations[0] == operation.identity
  claim has_no_repeats(@operations)
  claim every first in @operations {
    every second in @operations { has_product(@operations, first, second) }
  }
  claim every op in @operations { order.is_periodic(op.rotation) }

pub spec fn has_no_repeats(operations: [Operation]) -> Bool {
  every j in 0..operations.size {
    every i in 0..j { operations[i] != operations[j] }
  }
}

pub spec fn has_product(operations: [Operation], first: Operation, second: Operation) -> Bool {
  any op in operations { op.is_product(first, second) }
}

// Whether each operation after the identity is an earlier one followed by a generator.
pub spec fn is_generated(operations: [Operation], generators: [Operation]) -> Bool {
  every j in 1..operations.size {
    any i in 0..j {
      any generator in generators { operations[j].is_product(operations[i], generator) }
    }
  }
}

// Whether these are different products of the generators, beginning with the identity.
spec fn are_products(operations: [Operation], generators: [Operation]) -> Bool {
  operations.size > 0
    and operations[0] == operation.identity
    and has_no_repeats(operations)
    and is_generated(operations, generators)
}

pub spec fn is_product_of(op: Operation, generators: [Operation]) -> Bool {
  any operations: List<Operation> { are_products(operations, generators) and operations.has(op) }
}

// Whether the generators have more than `limit` products with one rotation. Those differ by pure
// translations, so there are as many lattice points.
spec fn has_too_many_shifts(generators: [Operation], limit: Int) -> Bool {
  any operations: List<Operation> {
    are_products(operations, generators)
      and any extra: Operation { is_one_too_many(extra, operations, generators, limit) }
  }
}

spec fn is_one_too_many(
  extra: Operation,
  operations: [Operation],
  generators: [Operation],
  limit: Int,
) -> Bool {
  not operations.has(extra)
    and operations.count(op => op.rotation == extra.rotation) >= limit
    and any first in operations {
      any generator in generators { extra.is_product(first, generator) }
    }
}

// Whether what a refusal says about the generators is true. Only three kinds say anything.
pub spec fn is_fair(refusal: Refusal, generators: [Operation], max_lattice_points: Int) -> Bool {
  match refusal {
    :endless_generator(generator) =>
      generators.has(generator) and order.is_endless(generator.rotation)
    :endless_product(first, second, product) => is_product_of(first, generators)
      and generators.has(second)
      and product.is_product(first, second)
      and order.is_endless(product.rotation)
    :too_many_lattice_points(limit) =>
      limit == max_lattice_points and has_too_many_shifts(generators, limit)
    else => true
  }
}

// Up to this many generators, it's about as quick to try them all as to pick out those that count.
const few_generators = 48

// Returns every product of the generators.
pub fn close(generators: [Operation], max_lattice_points: Int) -> Group fails Refusal {
  claim if succeeds {
    every generator in generators { result.operations.has(generator) }
  }

  claim if succeeds { is_generated(result.operations, generators) }
  claim if succeeds { result.translations().size <= max(max_lattice_points, 1) }
  claim if fails refusal {
    refusal is :endless_generator(_)
        | :endless_product(_, _, _)
        | :too_many_lattice_points(_)
        | :too_skewed
      and is_fair(refusal, generators, max_lattice_points)
  }

  is_long = generators.size > few_generators
  whole = if is_long { close_by_few(generators, max_lattice_points) } else { none }
  search(generators, max_lattice_points, whole)
}

// Returns the same group as `close` in another order, or none if that would fail. It uses only the
// generators that the earlier ones don't give. Each at least doubles the group, so there are few.
fn close_by_few(generators: [Operation], max_lattice_points: Int) -> Group? {
  var needed = List<Operation>()
  loop {
    found = search(needed, max_lattice_points, none) catch _ { return none }
    members = Set.of(found.operations)
    needed.push(generators.first_where(generator => not members.has(generator)) else return found)
  }
}

// Lists each operation followed by each generator, and stops early if that comes to `whole`. This
// always ends, because an infinite group of integer matrices has an element of infinite order, and
// the search stops at the first one.
fn search(generators: [Operation], max_lattice_points: Int, whole: Group?) -> Group fails Refusal {
  claim if succeeds {
    every generator in generators { result.operations.has(generator) }
  }

  claim if succeeds { is_generated(result.operations, generators) }
  claim if succeeds { result.translations().size <= max(max_lattice_points, 1) }
  claim if fails refusal {
    refusal is :endless_generator(_)
        | :endless_product(_, _, _)
        | :too_many_lattice_points(_)
        | :too_skewed
      and is_fair(refusal, generators, max_lattice_points)
  }

  for generator in generators {
    if not order.has_finite_order(generator.rotation) { fail Refusal.endless_generator(generator) }
  }

  var operations: List<Operation> = [operation.identity], seen = Set.of(operations)

  // In the end, each rotation has one operation for each lattice point.
  var shift_counts = Map<Matrix, Int>.of_pairs([(matrix.identity, 1)])
  var done = 0
  proof order.identity_is_periodic()
  while done < operations.size {
    invariant 0 <= done <= operations.size and is_sound(operations, seen, generators)
    invariant is_expanded(operations, done, generators)
      and is_tally(shift_counts, operations, max_lattice_points)

    for at, generator in generators {
      invariant done < operations.size and is_sound(operations, seen, generators)
      invariant is_expanded(operations, done, generators)
        and is_tally(shift_counts, operations, max_lattice_points)
      invariant every g in 0..at { has_product(operations, operations[done], generators[g]) }

      prove is_product_of(operations[done], generators)
      product = finite_product(operations[done], generator)
      if seen.has(product) { continue }

      edit shift_count = shift_counts.get_or_insert(product.rotation, 0)
      if shift_count >= max_lattice_points {
        prove is_one_too_many(product, operations, generators, max_lattice_points)
        fail Refusal.too_many_lattice_points(max_lattice_points)
      }

      shift_count += 1
      proof one_more_product(operations, generators, done, at, product)
      seen.add(product)
      operations.push(product)
    }

    done += 1

    // Once the whole group is listed, the products that are left can only repeat it.
    if whole is some(known)
        and known.operations.size == seen.size
        and Set.of(known.operations) == seen {
      proof whole_is_expanded(operations, generators, known)
      done = operations.size
    }
  }

  prove every generator in generators { operations.has(generator) } by {
    has_generator(operations, generators, generator)
  }

  prove every first in operations {
    every j in 0..operations.size { has_product(operations, first, operations[j]) }
  } by {
    is_closed_at(operations, generators, first, j)
  }

  proof tally_limits_translations(shift_counts, operations, max_lattice_points)
  Group { operations }
}

fn finite_product(first: Operation, second: Operation) -> Operation fails Refusal {
  claim if succeeds {
    result.is_product(first, second) and order.is_periodic(result.rotation)
  }

  claim if fails refusal {
    refusal is :too_skewed
      or (refusal is :endless_product(a, b, product)
        and (a, b) == (first, second)
        and product.is_product(first, second)
        and order.is_endless(product.rotation))
  }

  product = second.after(first) else fail Refusal.too_skewed
  if not order.has_finite_order(product.rotation) {
    fail Refusal.endless_product(first, second, product)
  }

  product
}

// Returns the pure translations, including zero.
pub fn Group.lattice_points(self) -> List<operation.Point> {
  claim result == @translations()

  @operations.filter(op => op.is_translation()).map(op => op.shift)
}

pub spec fn Group.translations(self) -> [operation.Point] {
  @operations.filter(op => op.rotation == matrix.identity).map(op => op.shift)
}

// An operation's matrix. Its entries are small enough to multiply a reflection by.
pub type Rotation = Matrix where matrix.is_small(it)

// Returns the point group.
pub fn Group.rotations(self) -> List<Rotation> {
  claim every op in @operations { result.has(op.rotation) }
  claim every rotation in result {
    any op in @operations { op.rotation == rotation }
  }

  Set<Rotation>.of(@operations.map(op => op.rotation)).keys()
}
