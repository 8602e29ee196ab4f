// Every reason for which the library refuses its input, and the words that explain each.

import ./cell
import ./fit { Distortion }
import ./matrix
import ./notation { Flaw }
import ./operation { Operation }

pub type Refusal =
  // This edge isn't a length that a cell can have.
  | bad_edge(name: Text, length: F64)
  // This angle isn't between 0 and 180 degrees.
  | bad_angle(name: Text, degrees: F64)
  // The three angles can't meet at the corner of a solid.
  | no_volume
  // This text isn't an operation.
  | unreadable(text: Text, flaw: Flaw)
  // Repeating this generator never brings back the identity.
  | endless_generator(generator: Operation)
  // Repeating this product of two of the group's operations never brings back the identity.
  | endless_product(first: Operation, second: Operation, product: Operation)
  // The operations have more pure translations than `max_lattice_points`.
  | too_many_lattice_points(limit: Int)
  // This operation, a generator or a product of them, doesn't keep the cell's lengths and angles.
  | misfit(operation: Operation, distortion: Distortion)
  // The axes are so slanted that a coefficient would be over 100,000.
  | too_skewed
  // The lattice repeats after this many ångströms, which is under three times `merge_distance`.
  | lattice_too_fine(repeat: F64)
  // The atom at this index has a coordinate that isn't a finite number.
  | bad_position(atom: Size, label: Text)
  // The atom at this index overlaps its own copies, and there's no one place to merge them at.
  | no_common_site(atom: Size, label: Text)
  // This spacing isn't positive, or would take an index past 100,000.
  | bad_resolution(min_spacing: F64)
  // The search for absences has this many reflections, which is more than `max_reflections`.
  | too_many_reflections(size: Int, limit: Int)
  // The list has more absences than `max_absences`.
  | too_many_absences(limit: Int)

Refusal is Shown {
  fn text(self) -> Text {
    match self {
      :bad_edge(name, length) =>
        "the edge {name} is {length} Å, and has to be from {cell.min_edge} to {cell.max_edge} Å"
      :bad_angle(name, degrees) =>
        "the angle {name} is {degrees}°, and has to be between 0° and 180°"
      :no_volume => "the cell has no volume: each angle has to be less than the other two together, and all three less than 360°"
      :unreadable(text, flaw) => "can't read the operation \"{text}\": {flaw}"
      :endless_generator(generator) =>
        "({generator}) can't be in a crystal's group: {why_endless(generator)}"
      :endless_product(first, second, product) => "the operations never close into a crystal's group: ({first}) followed by ({second}) is ({product}), and {why_endless(product)}"
      :too_many_lattice_points(limit) => "the operations' shifts add up to more than {limit} lattice points in the cell; check the shifts, or for a supercell raise max_lattice_points"
      :misfit(op, distortion) => "({op}) doesn't fit the cell: it would change {distortion}"
      :lattice_too_fine(repeat) => "the lattice repeats every {repeat.round_to(6)} Å, which is too fine to tell one atom from the next; check the edges and the shifts, or lower merge_distance"
      :bad_position(_, label) => "the atom {label} has a coordinate that isn't a finite number"
      :no_common_site(_, label) => "the atom {label} overlaps its own copies, but the operations that make them have no point in common; move it, or lower merge_distance"
      :bad_resolution(min_spacing) => "the resolution is {min_spacing} Å, and has to be positive and keep h, k and l within {matrix.max_entry}"
      :too_many_reflections(size, limit) => "the search has {size.with_commas()} reflections, and the limit is {limit.with_commas()}; ask for less, with a coarser resolution or smaller indices, or raise max_reflections"
      :too_many_absences(limit) => "the list has more than the limit of {limit.with_noun("absence")}; ask for less, with a coarser resolution or smaller indices, or raise max_absences"
      :too_skewed => "the axes are so slanted that a coefficient would be over {matrix.max_entry}"
    }
  }
}

fn why_endless(op: Operation) -> Text {
  scale = matrix.determinant(op.rotation).abs()
  if scale != 1 { return "it multiplies volumes by {scale}" }
  "it shears or stretches the crystal further each time that it's repeated"
}
