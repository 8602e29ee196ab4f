// Every reason for which the library refuses its input, and the words that explain each.

import ./matrix
import ./notation { Flaw }
import ./operation { Operation }

pub type Refusal =
  // This text isn't an operation.
  | unreadable(text: Text, flaw: Flaw)
  // Repeating this generator never brings back the identity.
  | endless_generator(generator: Operation)
  // Repeating this product of two of the group's operations never brings back the identity.
  | endless_product(first: Operation, second: Operation, product: Operation)
  // The operations have more pure translations than `max_lattice_points`.
  | too_many_lattice_points(limit: Int)
  // The axes are so slanted that a coefficient would be over 100,000.
  | too_skewed

Refusal is Shown {
  fn text(self) -> Text {
    match self {
      :unreadable(text, flaw) => "can't read the operation \"{text}\": {flaw}"
      :endless_generator(generator) =>
        "({generator}) can't be in a crystal's group: {why_endless(generator)}"
      :endless_product(first, second, product) => "the operations never close into a crystal's group: ({first}) followed by ({second}) is ({product}), and {why_endless(product)}"
      :too_many_lattice_points(limit) => "the operations' shifts add up to more than {limit} lattice points in the cell; check the shifts, or for a supercell raise max_lattice_points"
      :too_skewed => "the axes are so slanted that a coefficient would be over {matrix.max_entry}"
    }
  }
}

fn why_endless(op: Operation) -> Text {
  scale = matrix.determinant(op.rotation).abs()
  if scale != 1 { return "it multiplies volumes by {scale}" }
  "it shears or stretches the crystal further each time that it's repeated"
}
