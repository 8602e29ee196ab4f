// Why the search lists a whole group, and the products and inverses that other proofs take from it.

part of group

// What holds of a search once its first `done` operations have been followed by every generator.
spec fn Search.has_reached(self, done: Int, generators: [Operation], limit: Int) -> Bool {
  is_sound(@operations, @seen, generators)
    and is_expanded(@operations, done, generators)
    and is_tally(@shift_counts, @operations, limit)
}

// Whether these are different products of finite order, and are just the ones that have been seen.
spec fn is_sound(operations: [Operation], seen: Set<Operation>, generators: [Operation]) -> Bool {
  are_products(operations, generators)
    and (every op in operations { order.is_periodic(op.rotation) })
    and every op: Operation { seen.has(op) == operations.has(op) }
}

// Whether these are the numbers of operations with each rotation, and are within the limit.
spec fn is_tally(counts: Map<Matrix, Int>, operations: [Operation], limit: Int) -> Bool {
  every rotation: Matrix {
    count = counts.get(rotation) else 0
    count == operations.count(op => op.rotation == rotation) and count <= max(limit, 1)
  }
}

// Whether the first `count` operations have each been multiplied by every generator.
spec fn is_expanded(operations: [Operation], count: Int, generators: [Operation]) -> Bool {
  every i in 0..min(count, operations.size) {
    every generator in generators { has_product(operations, operations[i], generator) }
  }
}

proof fn one_more_product(
  operations: [Operation],
  generators: [Operation],
  i: Int,
  g: Int,
  product: Operation,
) {
  require are_products(operations, generators), not operations.has(product)
  require 0 <= i < operations.size,
    0 <= g < generators.size,
    product.is_product(operations[i], generators[g])

  claim are_products(operations + [product], generators)
}

proof fn tally_limits_translations(counts: Map<Matrix, Int>, operations: [Operation], limit: Int) {
  require is_tally(counts, operations, limit)

  claim operations.filter(op => op.rotation == matrix.identity).size <= max(limit, 1)
}

proof fn has_generator(operations: [Operation], generators: [Operation], generator: Operation) {
  require operations.size > 0, operations[0] == operation.identity, generators.has(generator)
  require is_expanded(operations, 1, generators)

  claim operations.has(generator)
}

proof fn whole_is_expanded(operations: [Operation], generators: [Operation], whole: Group) {
  require operations.size > 0, operations[0] == operation.identity
  require is_expanded(operations, 1, generators)
  require every op: Operation { operations.has(op) == whole.operations.has(op) }

  claim is_expanded(operations, operations.size, generators)

  prove every first in operations {
    every generator in generators { has_product(operations, first, generator) }
  } by {
    has_generator(operations, generators, generator)
    prove operations.has(whole.product(first, generator))
  }
}

// A search that has nothing left to try has the generators, and every product of its operations.
proof fn expanded_is_closed(operations: [Operation], generators: [Operation]) {
  require are_products(operations, generators), is_expanded(operations, operations.size, generators)

  claim every generator in generators { operations.has(generator) }
  claim every first in operations {
    every second in operations { has_product(operations, first, second) }
  }

  prove every generator in generators { operations.has(generator) } by {
    has_generator(operations, generators, generator)
  }

  prove every first in operations {
    every j in 0..operations.size { has_product(operations, first, operations[j]) }
  } by {
    is_closed_at(operations, generators, first, j)
  }
}

// A list that's closed under its generators is closed under all its operations, since each of those
// is an earlier one followed by a generator.
proof fn is_closed_at(operations: [Operation], generators: [Operation], first: Operation, j: Int) {
  require 0 <= j < operations.size, operations[0] == operation.identity, operations.has(first)
  require is_generated(operations, generators), is_expanded(operations, operations.size, generators)
  decreases j

  claim has_product(operations, first, operations[j])

  if j == 0 {
    prove first.is_product(first, operations[0])
    return
  }

  second = operations[j]
  i = operations[..j].find_where(earlier => any g in generators { second.is_product(earlier, g) })
    else return
  generator = generators.first_where(g => second.is_product(operations[i], g)) else return
  is_closed_at(operations, generators, first, i)
  partial = operations.first_where(op => op.is_product(first, operations[i])) else return
  prove has_product(operations, partial, generator)
  whole = operations.first_where(op => op.is_product(partial, generator)) else return
  operation.products_associate(first, operations[i], generator, partial, second, whole)
}

// The group's own operation that does `first` and then `second`.
pub spec fn Group.product(self, first: Operation, second: Operation) -> Operation {
  opaque

  require @operations.has(first), @operations.has(second)

  claim @operations.has(result) and result.is_product(first, second)

  @operations.first_where(op => op.is_product(first, second)) else operation.identity
}

// An operation of the group that undoes this one's rotation, though perhaps not its shift. Every
// rotation's order divides 12, so its 11th power is its inverse.
pub spec fn Group.turn_back(self, op: Operation) -> Operation {
  opaque

  require @operations.has(op)

  claim @operations.has(result) and matrix.is_product(matrix.identity, op.rotation, result.rotation)

  back = @power(op, 11)
  proof order.powers_go_on(op.rotation, 11, back.rotation, @product(back, op).rotation)
  back
}

spec fn Group.power(self, op: Operation, n: Int) -> Operation {
  opaque

  require @operations.has(op), n >= 0
  decreases n

  claim @operations.has(result) and order.is_power(result.rotation, op.rotation, n)

  proof order.powers_begin(op.rotation)

  if n == 0 { return operation.identity }
  last = @power(op, n - 1)
  next = @product(last, op)
  proof order.powers_go_on(op.rotation, n - 1, last.rotation, next.rotation)
  next
}
