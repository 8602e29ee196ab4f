// Closes a few generators into a space group, whose operations are listed once for the whole cell.

import ./matrix { Matrix }
import ./operation { Operation }
import ./order
import ./refusal { Refusal }

// The identity comes first, and then the generators in their order.
pub type Group { pub readonly operations: List<Operation> }
  claim @operations.size > 0 and @operations[0] == operation.identity
  claim has_no_repeats(@operations)
  claim every first in @operations {
    every second in @operations { has_product(@operations, first, second) }
  }
  claim every op in @operations { order.is_periodic(op.rotation) }

pub spec fn has_no_repeats(operations: [Operation]) -> Bool {
  every j in 0..operations.size {
    every i in 0..j { operations[i] != operations[j] }
  }
}

pub spec fn has_product(operations: [Operation], first: Operation, second: Operation) -> Bool {
  any op in operations { op.is_product(first, second) }
}

// Whether each operation after the identity is an earlier one followed by a generator.
pub spec fn is_generated(operations: [Operation], generators: [Operation]) -> Bool {
  every j in 1..operations.size {
    any i in 0..j {
      any generator in generators { operations[j].is_product(operations[i], generator) }
    }
  }
}

// Whether these are different products of the generators, beginning with the identity.
spec fn are_products(operations: [Operation], generators: [Operation]) -> Bool {
  operations.size > 0
    and operations[0] == operation.identity
    and has_no_repeats(operations)
    and is_generated(operations, generators)
}

pub spec fn is_product_of(op: Operation, generators: [Operation]) -> Bool {
  any operations: List<Operation> { are_products(operations, generators) and operations.has(op) }
}

// Whether the generators have more than `limit` products with one rotation. Those differ by pure
// translations, so there are as many lattice points.
spec fn has_too_many_shifts(generators: [Operation], limit: Int) -> Bool {
  any operations: List<Operation> {
    are_products(operations, generators)
      and any extra: Operation { is_one_too_many(extra, operations, generators, limit) }
  }
}

spec fn is_one_too_many(
  extra: Operation,
  operations: [Operation],
  generators: [Operation],
  limit: Int,
) -> Bool {
  not operations.has(extra)
    and operations.count(op => op.rotation == extra.rotation) >= limit
    and any first in operations {
      any generator in generators { extra.is_product(first, generator) }
    }
}

// Whether what a refusal says about the generators is true. Only three kinds say anything.
pub spec fn is_fair(refusal: Refusal, generators: [Operation], max_lattice_points: Int) -> Bool {
  match refusal {
    :endless_generator(generator) =>
      generators.has(generator) and order.is_endless(generator.rotation)
    :endless_product(first, second, product) => is_product_of(first, generators)
      and generators.has(second)
      and product.is_product(first, second)
      and order.is_endless(product.rotation)
    :too_many_lattice_points(limit) =>
      limit == max_lattice_points and has_too_many_shifts(generators, limit)
    else => true
  }
}

// Up to this many generators, it's about as quick to try them all as to pick out those that count.
const few_generators = 48

// Returns every product of the generators.
pub fn close(generators: [Operation], max_lattice_points: Int) -> Group fails Refusal {
  claim if succeeds {
    every generator in generators { result.operations.has(generator) }
  }

  claim if succeeds { is_generated(result.operations, generators) }
  claim if succeeds { result.translations().size <= max(max_lattice_points, 1) }
  claim if fails refusal {
    refusal is :endless_generator(_)
        | :endless_product(_, _, _)
        | :too_many_lattice_points(_)
        | :too_skewed
      and is_fair(refusal, generators, max_lattice_points)
  }

  is_long = generators.size > few_generators
  whole = if is_long { close_by_few(generators, max_lattice_points) } else { none }
  search(generators, max_lattice_points, whole)
}

// Returns the same group as `close` in another order, or none if that would fail. It uses only the
// generators that the earlier ones don't give. Each at least doubles the group, so there are few.
fn close_by_few(generators: [Operation], max_lattice_points: Int) -> Group? {
  var needed = List<Operation>()
  loop {
    found = search(needed, max_lattice_points, none) catch _ { return none }
    members = Set.of(found.operations)
    needed.push(generators.first_where(generator => not members.has(generator)) else return found)
  }
}

// Lists each operation followed by each generator, and stops early if that comes to `whole`. This
// always ends, because an infinite group of integer matrices has an element of infinite order, and
// the search stops at the first one.
fn search(generators: [Operation], max_lattice_points: Int, whole: Group?) -> Group fails Refusal {
  claim if succeeds {
    every generator in generators { result.operations.has(generator) }
  }

  claim if succeeds { is_generated(result.operations, generators) }
  claim if succeeds { result.translations().size <= max(max_lattice_points, 1) }
  claim if fails refusal {
    refusal is :endless_generator(_)
        | :endless_product(_, _, _)
        | :too_many_lattice_points(_)
        | :too_skewed
      and is_fair(refusal, generators, max_lattice_points)
  }

  for generator in generators {
    if not order.has_finite_order(generator.rotation) { fail Refusal.endless_generator(generator) }
  }

  var operations: List<Operation> = [operation.identity], seen = Set.of(operations)

  // In the end, each rotation has one operation for each lattice point.
  var shift_counts = Map<Matrix, Int>.of_pairs([(matrix.identity, 1)])
  var done = 0
  proof order.identity_is_periodic()
  while done < operations.size {
    invariant 0 <= done <= operations.size and is_sound(operations, seen, generators)
    invariant is_expanded(operations, done, generators)
      and is_tally(shift_counts, operations, max_lattice_points)

    for at, generator in generators {
      invariant done < operations.size and is_sound(operations, seen, generators)
      invariant is_expanded(operations, done, generators)
        and is_tally(shift_counts, operations, max_lattice_points)
      invariant every g in 0..at { has_product(operations, operations[done], generators[g]) }

      prove is_product_of(operations[done], generators)
      product = finite_product(operations[done], generator)
      if seen.has(product) { continue }

      edit shift_count = shift_counts.get_or_insert(product.rotation, 0)
      if shift_count >= max_lattice_points {
        prove is_one_too_many(product, operations, generators, max_lattice_points)
        fail Refusal.too_many_lattice_points(max_lattice_points)
      }

      shift_count += 1
      proof one_more_product(operations, generators, done, at, product)
      seen.add(product)
      operations.push(product)
    }

    done += 1

    // Once the whole group is listed, the products that are left can only repeat it.
    if whole is some(known)
        and known.operations.size == seen.size
        and Set.of(known.operations) == seen {
      proof whole_is_expanded(operations, generators, known)
      done = operations.size
    }
  }

  prove every generator in generators { operations.has(generator) } by {
    has_generator(operations, generators, generator)
  }

  prove every first in operations {
    every j in 0..operations.size { has_product(operations, first, operations[j]) }
  } by {
    is_closed_at(operations, generators, first, j)
  }

  proof tally_limits_translations(shift_counts, operations, max_lattice_points)
  Group { operations }
}

fn finite_product(first: Operation, second: Operation) -> Operation fails Refusal {
  claim if succeeds {
    result.is_product(first, second) and order.is_periodic(result.rotation)
  }

  claim if fails refusal {
    refusal is :too_skewed
      or (refusal is :endless_product(a, b, product)
        and (a, b) == (first, second)
        and product.is_product(first, second)
        and order.is_endless(product.rotation))
  }

  product = second.after(first) else fail Refusal.too_skewed
  if not order.has_finite_order(product.rotation) {
    fail Refusal.endless_product(first, second, product)
  }

  product
}

// Returns the pure translations, including zero.
pub fn Group.lattice_points(self) -> List<operation.Point> {
  claim result == @translations()

  @operations.filter(op => op.is_translation()).map(op => op.shift)
}

pub spec fn Group.translations(self) -> [operation.Point] {
  @operations.filter(op => op.rotation == matrix.identity).map(op => op.shift)
}

// An operation's matrix. Its entries are small enough to multiply a reflection by.
pub type Rotation = Matrix where matrix.is_small(it)

// Returns the point group.
pub fn Group.rotations(self) -> List<Rotation> {
  claim every op in @operations { result.has(op.rotation) }
  claim every rotation in result {
    any op in @operations { op.rotation == rotation }
  }

  Set<Rotation>.of(@operations.map(op => op.rotation)).keys()
}

// What holds of the operations at each stage of the search.
spec fn is_sound(operations: [Operation], seen: Set<Operation>, generators: [Operation]) -> Bool {
  are_products(operations, generators)
    and (every op in operations { order.is_periodic(op.rotation) })
    and every op: Operation { seen.has(op) == operations.has(op) }
}

// Whether these are the numbers of operations with each rotation, and are within the limit.
spec fn is_tally(counts: Map<Matrix, Int>, operations: [Operation], limit: Int) -> Bool {
  every rotation: Matrix {
    count = counts.get(rotation) else 0
    count == operations.count(op => op.rotation == rotation) and count <= max(limit, 1)
  }
}

// Whether the first `count` operations have each been multiplied by every generator.
spec fn is_expanded(operations: [Operation], count: Int, generators: [Operation]) -> Bool {
  every i in 0..min(count, operations.size) {
    every generator in generators { has_product(operations, operations[i], generator) }
  }
}

proof fn one_more_product(
  operations: [Operation],
  generators: [Operation],
  i: Int,
  g: Int,
  product: Operation,
) {
  require are_products(operations, generators), not operations.has(product)
  require 0 <= i < operations.size,
    0 <= g < generators.size,
    product.is_product(operations[i], generators[g])

  claim are_products(operations + [product], generators)
}

proof fn tally_limits_translations(counts: Map<Matrix, Int>, operations: [Operation], limit: Int) {
  require is_tally(counts, operations, limit)

  claim operations.filter(op => op.rotation == matrix.identity).size <= max(limit, 1)
}

proof fn has_generator(operations: [Operation], generators: [Operation], generator: Operation) {
  require operations.size > 0, operations[0] == operation.identity, generators.has(generator)
  require is_expanded(operations, 1, generators)

  claim operations.has(generator)
}

proof fn whole_is_expanded(operations: [Operation], generators: [Operation], whole: Group) {
  require operations.size > 0, operations[0] == operation.identity
  require is_expanded(operations, 1, generators)
  require every op: Operation { operations.has(op) == whole.operations.has(op) }

  claim is_expanded(operations, operations.size, generators)

  prove every first in operations {
    every generator in generators { has_product(operations, first, generator) }
  } by {
    has_generator(operations, generators, generator)
    prove operations.has(whole.product(first, generator))
  }
}

// A list that's closed under its generators is closed under all its operations, since each of those
// is an earlier one followed by a generator.
proof fn is_closed_at(operations: [Operation], generators: [Operation], first: Operation, j: Int) {
  require 0 <= j < operations.size, operations[0] == operation.identity, operations.has(first)
  require is_generated(operations, generators), is_expanded(operations, operations.size, generators)
  decreases j

  claim has_product(operations, first, operations[j])

  if j == 0 {
    prove first.is_product(first, operations[0])
    return
  }

  second = operations[j]
  i = operations[..j].find_where(earlier => any g in generators { second.is_product(earlier, g) })
    else return
  generator = generators.first_where(g => second.is_product(operations[i], g)) else return
  is_closed_at(operations, generators, first, i)
  partial = operations.first_where(op => op.is_product(first, operations[i])) else return
  prove has_product(operations, partial, generator)
  whole = operations.first_where(op => op.is_product(partial, generator)) else return
  operation.products_associate(first, operations[i], generator, partial, second, whole)
}

// The group's own operation that does `first` and then `second`.
pub spec fn Group.product(self, first: Operation, second: Operation) -> Operation {
  opaque

  require @operations.has(first), @operations.has(second)

  claim @operations.has(result) and result.is_product(first, second)

  @operations.first_where(op => op.is_product(first, second)) else operation.identity
}

// An operation of the group that undoes this one's rotation, though perhaps not its shift.
pub spec fn Group.turn_back(self, op: Operation) -> Operation {
  opaque

  require @operations.has(op)

  claim @operations.has(result) and matrix.is_product(matrix.identity, op.rotation, result.rotation)

  back = @power(op, 11)
  proof order.powers_go_on(op.rotation, 11, back.rotation, @product(back, op).rotation)
  back
}

spec fn Group.power(self, op: Operation, n: Int) -> Operation {
  opaque

  require @operations.has(op), n >= 0
  decreases n

  claim @operations.has(result) and order.is_power(result.rotation, op.rotation, n)

  proof order.powers_begin(op.rotation)

  if n == 0 { return operation.identity }
  last = @power(op, n - 1)
  next = @product(last, op)
  proof order.powers_go_on(op.rotation, n - 1, last.rotation, next.rotation)
  next
}
