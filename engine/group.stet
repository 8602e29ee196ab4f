// Closes a few generators into a space group, whose operations are listed once for the whole cell.

import ./matrix { Matrix }
import ./operation { Operation }
import ./order
import ./refusal { Refusal }

// The identity comes first, and then the generators in their order.
pub type Group { pub readonly operations: List<Operation> }
  claim @operations.size > 0 and @operations[0] == operation.identity
  claim has_no_repeats(@operations)
  claim every first in @operations {
    every second in @operations { has_product(@operations, first, second) }
  }

pub spec fn has_no_repeats(operations: [Operation]) -> Bool {
  every j in 0..operations.size {
    every i in 0..j { operations[i] != operations[j] }
  }
}

pub spec fn has_product(operations: [Operation], first: Operation, second: Operation) -> Bool {
  any op in operations { op.is_product(first, second) }
}

// Whether each operation after the identity is an earlier one followed by a generator.
pub spec fn is_generated(operations: [Operation], generators: [Operation]) -> Bool {
  every j in 1..operations.size {
    any i in 0..j {
      any generator in generators { operations[j].is_product(operations[i], generator) }
    }
  }
}

// Returns every product of the generators. This always ends, because an infinite group of integer
// matrices has an element of infinite order, and the search stops at the first one.
pub fn close(generators: [Operation], max_lattice_points: Int) -> Group fails Refusal {
  claim if succeeds {
    every generator in generators { result.operations.has(generator) }
  }

  claim if succeeds { is_generated(result.operations, generators) }

  for generator in generators {
    if not order.has_finite_order(generator.rotation) { fail Refusal.endless_generator(generator) }
  }

  var operations: List<Operation> = [operation.identity], seen = Set.of(operations)

  // In the end, each rotation has one operation for each lattice point.
  var shift_counts = Map<Matrix, Int>.of_pairs([(matrix.identity, 1)])
  var done = 0
  while done < operations.size {
    invariant 0 <= done <= operations.size and is_sound(operations, seen, generators)
    invariant is_expanded(operations, done, generators)

    for at, generator in generators {
      invariant done < operations.size and is_sound(operations, seen, generators)
      invariant is_expanded(operations, done, generators)
      invariant every g in 0..at { has_product(operations, operations[done], generators[g]) }

      product = finite_product(operations[done], generator)
      if seen.has(product) { continue }

      edit shift_count = shift_counts.get_or_insert(product.rotation, 0)
      if shift_count >= max_lattice_points {
        fail Refusal.too_many_lattice_points(max_lattice_points)
      }

      shift_count += 1
      seen.add(product)
      operations.push(product)
    }

    done += 1
  }

  prove every generator in generators { operations.has(generator) } by {
    has_generator(operations, generators, generator)
  }

  prove every first in operations {
    every j in 0..operations.size { has_product(operations, first, operations[j]) }
  } by {
    is_closed_at(operations, generators, first, j)
  }

  Group { operations }
}

fn finite_product(first: Operation, second: Operation) -> Operation fails Refusal {
  claim if succeeds { result.is_product(first, second) }

  product = second.after(first) else fail Refusal.too_skewed
  if not order.has_finite_order(product.rotation) {
    fail Refusal.endless_product(first, second, product)
  }

  product
}

// Returns the pure translations, including zero.
pub fn Group.lattice_points(self) -> List<operation.Point> {
  @operations.filter(op => op.is_translation()).map(op => op.shift)
}

// Returns the point group.
pub fn Group.rotations(self) -> List<Matrix> { Set.of(@operations.map(op => op.rotation)).keys() }

// What holds of the operations at each stage of the search.
spec fn is_sound(operations: [Operation], seen: Set<Operation>, generators: [Operation]) -> Bool {
  operations.size > 0
    and operations[0] == operation.identity
    and has_no_repeats(operations)
    and is_generated(operations, generators)
    and every op: Operation { seen.has(op) == operations.has(op) }
}

// Whether the first `count` operations have each been multiplied by every generator.
spec fn is_expanded(operations: [Operation], count: Int, generators: [Operation]) -> Bool {
  every i in 0..min(count, operations.size) {
    every generator in generators { has_product(operations, operations[i], generator) }
  }
}

proof fn has_generator(operations: [Operation], generators: [Operation], generator: Operation) {
  require operations.size > 0, operations[0] == operation.identity, generators.has(generator)
  require is_expanded(operations, operations.size, generators)

  claim operations.has(generator)

  if operations.first_where(op => op.is_product(operations[0], generator)) is some(op) {
    prove op == generator
  }
}

// A list that's closed under its generators is closed under all its operations, since each of those
// is an earlier one followed by a generator.
proof fn is_closed_at(operations: [Operation], generators: [Operation], first: Operation, j: Int) {
  require 0 <= j < operations.size, operations[0] == operation.identity, operations.has(first)
  require is_generated(operations, generators), is_expanded(operations, operations.size, generators)
  decreases j

  claim has_product(operations, first, operations[j])

  if j == 0 {
    prove first.is_product(first, operations[0])
    return
  }

  second = operations[j]
  i = operations[..j].find_where(earlier => any g in generators { second.is_product(earlier, g) })
    else return
  generator = generators.first_where(g => second.is_product(operations[i], g)) else return
  is_closed_at(operations, generators, first, i)
  partial = operations.first_where(op => op.is_product(first, operations[i])) else return
  prove has_product(operations, partial, generator)
  whole = operations.first_where(op => op.is_product(partial, generator)) else return
  operation.products_associate(first, operations[i], generator, partial, second, whole)
}
