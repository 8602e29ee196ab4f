// Closes a few generators into a space group, whose operations are listed once for the whole cell.

import ./matrix { Matrix }
import ./operation { Operation }
import ./refusal { Refusal }

// The identity comes first, and then the generators in their order.
pub type Group { pub readonly operations: List<Operation> }

// Returns every product of the generators. This always ends, because an infinite group of integer
// matrices has an element of infinite order, and the search stops at the first one.
pub fn close(generators: [Operation], max_lattice_points: Int) -> Group fails Refusal {
  for generator in generators {
    if not operation.has_finite_order(generator.rotation) {
      fail Refusal.endless_generator(generator)
    }
  }

  var operations: List<Operation> = [operation.identity], seen = Set.of(operations)

  // In the end, each rotation has one operation for each lattice point.
  var shift_counts = Map<Matrix, Int>.of_pairs([(matrix.identity, 1)])
  var done = 0
  while done < operations.size {
    for generator in generators {
      product = finite_product(operations[done], generator)
      if seen.has(product) { continue }

      edit shift_count = shift_counts.get_or_insert(product.rotation, 0)
      if shift_count >= max_lattice_points {
        fail Refusal.too_many_lattice_points(max_lattice_points)
      }

      shift_count += 1
      seen.add(product)
      operations.push(product)
    }

    done += 1
  }

  Group { operations }
}

fn finite_product(first: Operation, second: Operation) -> Operation fails Refusal {
  product = second.after(first) else fail Refusal.too_skewed
  if not operation.has_finite_order(product.rotation) {
    fail Refusal.endless_product(first, second, product)
  }

  product
}

// Returns the pure translations, including zero.
pub fn Group.lattice_points(self) -> List<operation.Point> {
  @operations.filter(op => op.is_translation()).map(op => op.shift)
}

// Returns the point group.
pub fn Group.rotations(self) -> List<Matrix> { Set.of(@operations.map(op => op.rotation)).keys() }
