import ./notation
import ./samples { Slants, slanted_edges }

fn seen_by(reflections: ReflectionClass, shift: Point) -> Congruence {
  for_shift(phase.visible_part(shift, reflections), reflections)
}

fn words_for(reflections: ReflectionClass, shift: Str) -> Text {
  "{seen_by(reflections, notation.parse(shift).shift)}"
}

test words_for {
  :all, "1/2,1/2,0"                => "h+k=2n"
  :all, "2/3,1/3,1/3"              => "-h+k+l=3n"
  :zone([1, 0, 0]), "1/7,1/4,1/4"  => "k+l=4n"
  :zone([1, -1, 0]), "1/4,1/4,1/4" => "2h+l=4n"
  :zone([1, 1, 0]), "2/3,1/3,1/3"  => "h+l=3n"
  :zone([2, 3, 0]), "2/7,3/7,1/2"  => "l=2n"
  :zone([2, 3, 0]), "1/2,1/2,0"    => "h=2n"
  :row([2, -1, 0]), "0,1/2,1/5"    => "k=2n"
  :row([0, 0, 1]), "1/3,0,5/6"     => "l=6n"
  :row([3, -2, 0]), "1/2,0,0"      => "h=6n"
}

test "a congruence allows just the reflections of its class that the shift leaves in phase" (
  slants: Slants,
  sixtieths: [u8; 3],
) {
  edges = slanted_edges(slants)
  shift = operation.wrapped(matrix.map(sixtieths, n => Int(n) * (steps_per_edge / 60)))
  (reflections, rank) = each(
    (ReflectionClass.all, 3),
    (ReflectionClass.zone(matrix.cross(edges[0], edges[1])), 2),
    (ReflectionClass.row(edges[0]), 1),
  )

  found = seen_by(reflections, shift)
  for n in 0..7.pow(rank) {
    hkl = matrix.row_times([n % 7, n / 7 % 7, n / 49], edges)
    expect found.allows(hkl) == (matrix.dot(hkl, shift) % steps_per_edge == 0)
  }
}

test "small coefficients come first, then few letters, few and late minus signs, and early letters" {
  in_order: List<Vector> = [
    [1, 0, 0],
    [0, 0, 1],
    [1, 1, 0],
    [1, 0, 1],
    [0, 1, 1],
    [1, -1, 0],
    [0, 1, -1],
    [-1, 1, 0],
    [1, 1, 1],
    [1, 1, -1],
    [-1, 1, 1],
    [1, -1, -1],
    [1, 2, 0],
    [2, 1, 0],
    [2, 2, 0],
    [-2, 1, 1],
    [1, 2, 2],
    [3, 1, 0],
  ]

  ranks = in_order.flat_map(
    coefficients => [12, 6].map(divisor => Congruence { coefficients, divisor }.rank())
  )
  for at in 1..ranks.size { expect ranks[at - 1] < ranks[at] }
}
