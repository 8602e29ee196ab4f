// Why a group sorts reflections into sets of equivalents, each of which is all absent or all
// allowed.

part of equivalence

proof fn opposites_turn_alike(r: Matrix, from: Reflection, to: Reflection) {
  claim turns(r, from, to) == turns(r, opposite(from), opposite(to))
}

// A product acts on a reflection in the other order than on a point.
proof fn product_turns(
  first: Operation,
  second: Operation,
  both: Operation,
  from: Reflection,
  middle: Reflection,
  to: Reflection,
) {
  require both.is_product(first, second)
  require turns(second.rotation, from, middle), turns(first.rotation, middle, to)

  claim turns(both.rotation, from, to)
}

proof fn product_adds_phases(
  first: Operation,
  second: Operation,
  both: Operation,
  from: Reflection,
  middle: Reflection,
) {
  require both.is_product(first, second), turns(second.rotation, from, middle)

  claim (
    matrix.exact_dot(from, both.shift) - matrix.exact_dot(from, second.shift)
      - matrix.exact_dot(middle, first.shift)
  ) % steps_per_edge == 0
}

proof fn inverse_turns_back(r: Matrix, back: Matrix, from: Reflection, to: Reflection) {
  require matrix.is_product(matrix.identity, r, back), turns(r, from, to)

  claim turns(back, to, from)
}

pub proof fn is_reflexive(symmetry: Group, hkl: Reflection) {
  claim are_equivalent(hkl, hkl, symmetry.operations)
}

pub proof fn is_symmetric(symmetry: Group, a: Reflection, b: Reflection) {
  require are_equivalent(a, b, symmetry.operations)

  claim are_equivalent(b, a, symmetry.operations)

  op = symmetry.operations.first_where(each => carries(each.rotation, a, b)) else return
  back = symmetry.turn_back(op)
  if turns(op.rotation, a, b) {
    inverse_turns_back(op.rotation, back.rotation, a, b)
  } else {
    opposites_turn_alike(op.rotation, opposite(a), b)

    // The way back from b ends at the opposite of a, which counts too.
    inverse_turns_back(op.rotation, back.rotation, opposite(a), b)
  }
}

pub proof fn is_transitive(symmetry: Group, a: Reflection, b: Reflection, c: Reflection) {
  require are_equivalent(a, b, symmetry.operations), are_equivalent(b, c, symmetry.operations)

  claim are_equivalent(a, c, symmetry.operations)

  second = symmetry.operations.first_where(op => carries(op.rotation, a, b)) else return
  first = symmetry.operations.first_where(op => carries(op.rotation, b, c)) else return
  both = symmetry.product(first, second)
  end = if turns(first.rotation, b, c) { c } else { opposite(c) }
  if turns(second.rotation, a, b) {
    product_turns(first, second, both, a, b, end)
  } else {
    opposites_turn_alike(first.rotation, b, end)
    product_turns(first, second, both, a, opposite(b), opposite(end))
  }

  prove carries(both.rotation, a, c)
}

proof fn opposite_is_absent(op: Operation, hkl: Reflection) {
  claim absence.is_forced_by(op, hkl) == absence.is_forced_by(op, opposite(hkl))
}

// Going back from the image, and then forward again, leaves it alone, with or without the guilty
// operation in between. Those two round trips differ by that operation's phase, so they can't both
// be in phase.
proof fn image_is_absent(
  symmetry: Group,
  op: Operation,
  guilty: Operation,
  hkl: Reflection,
  image: Reflection,
) {
  require symmetry.operations.has(op), turns(op.rotation, hkl, image)
  require symmetry.operations.has(guilty), absence.is_forced_by(guilty, hkl)

  claim absence.is_forced(image, symmetry.operations)

  back = symmetry.turn_back(op)
  inverse_turns_back(op.rotation, back.rotation, hkl, image)
  direct = symmetry.product(op, back)
  onward = symmetry.product(op, guilty)
  detour = symmetry.product(onward, back)
  round_trips_differ(op, guilty, back, direct, onward, detour, hkl, image)
}

proof fn round_trips_differ(
  op: Operation,
  guilty: Operation,
  back: Operation,
  direct: Operation,
  onward: Operation,
  detour: Operation,
  hkl: Reflection,
  image: Reflection,
) {
  require turns(op.rotation, hkl, image),
    turns(back.rotation, image, hkl),
    absence.is_forced_by(guilty, hkl)
  require direct.is_product(op, back),
    onward.is_product(op, guilty),
    detour.is_product(onward, back)

  claim absence.is_forced_by(direct, image) or absence.is_forced_by(detour, image)

  product_turns(op, back, direct, image, hkl, image)
  product_turns(op, guilty, onward, hkl, hkl, image)
  product_turns(onward, back, detour, image, hkl, image)
  product_adds_phases(op, back, direct, image, hkl)
  product_adds_phases(op, guilty, onward, hkl, hkl)
  product_adds_phases(onward, back, detour, image, hkl)
}

pub proof fn equivalent_is_absent(symmetry: Group, hkl: Reflection, other: Reflection) {
  require are_equivalent(hkl, other, symmetry.operations),
    absence.is_forced(hkl, symmetry.operations)

  claim absence.is_forced(other, symmetry.operations)

  op = symmetry.operations.first_where(each => carries(each.rotation, hkl, other)) else return
  guilty = symmetry.operations.first_where(each => absence.is_forced_by(each, hkl)) else return
  if turns(op.rotation, hkl, other) {
    image_is_absent(symmetry, op, guilty, hkl, other)
  } else {
    opposite_is_absent(guilty, hkl)
    opposites_turn_alike(op.rotation, opposite(hkl), other)
    image_is_absent(symmetry, op, guilty, opposite(hkl), other)
  }
}

proof fn largest_are_distinct(
  merged: [Absence],
  limits: IndexLimits,
  symmetry: Group,
  is_wanted: pure fn(Reflection) -> Bool,
) {
  require absence.are_wanted(merged, limits, symmetry.operations, is_wanted)
  require every each in merged {
    is_largest(each.reflection, limits, symmetry.operations, is_wanted)
  }

  claim are_distinct(merged, symmetry.operations)

  prove every i in 0..merged.size {
    every j in 0..i {
      not are_equivalent(merged[i].reflection, merged[j].reflection, symmetry.operations)
    }
  } by {
    if are_equivalent(merged[i].reflection, merged[j].reflection, symmetry.operations) {
      is_symmetric(symmetry, merged[i].reflection, merged[j].reflection)
    }
  }
}

// An absence that isn't the largest of its set has a larger equivalent, which is absent too. That
// can't go on forever.
proof fn largest_stand_for_all(
  merged: [Absence],
  hkl: Reflection,
  limits: IndexLimits,
  symmetry: Group,
  is_wanted: pure fn(Reflection) -> Bool,
) {
  require absence.is_within(hkl, limits),
    is_wanted(hkl),
    absence.is_forced(hkl, symmetry.operations)
  require every other: Reflection {
    if absence.is_within(other, limits)
        and is_wanted(other)
        and absence.is_forced(other, symmetry.operations)
        and is_largest(other, limits, symmetry.operations, is_wanted) {
      any each in merged { each.reflection == other }
    }
  }

  decreases (matrix.max_entry - hkl[0], matrix.max_entry - hkl[1], matrix.max_entry - hkl[2])

  claim stands_for(merged, hkl, symmetry.operations)

  if is_largest(hkl, limits, symmetry.operations, is_wanted) {
    is_reflexive(symmetry, hkl)
    return
  }

  prove every other: Reflection {
    if is_rival(other, hkl, limits, is_wanted) and are_equivalent(hkl, other, symmetry.operations) {
      stands_for(merged, hkl, symmetry.operations)
    }
  } by {
    equivalent_is_absent(symmetry, hkl, other)
    largest_stand_for_all(merged, other, limits, symmetry, is_wanted)
    stands_for_smaller(merged, hkl, other, symmetry)
  }
}

proof fn stands_for_smaller(
  merged: [Absence],
  hkl: Reflection,
  other: Reflection,
  symmetry: Group,
) {
  require is_smaller(hkl, other), are_equivalent(hkl, other, symmetry.operations)
  require stands_for(merged, other, symmetry.operations)

  claim stands_for(merged, hkl, symmetry.operations)

  kept = merged.first_where(
    each => are_equivalent(other, each.reflection, symmetry.operations)
      and not is_smaller(each.reflection, other)
  ) else return
  is_transitive(symmetry, hkl, other, kept.reflection)
}

// A refusal that's fair by one test of what's wanted is fair by any other that agrees with it.
pub proof fn fairness_carries_over(
  limits: IndexLimits,
  operations: [Operation],
  options: Options,
  is_wanted: pure fn(Reflection) -> Bool,
  other_test: pure fn(Reflection) -> Bool,
) {
  require every hkl: Reflection { is_wanted(hkl) == other_test(hkl) }

  claim every refusal: Refusal {
    if is_fair(refusal, limits, operations, options, is_wanted) {
      is_fair(refusal, limits, operations, options, other_test)
    }
  }
}
