import ./samples { Lattice, Slants, closed, slanted_edges }

fn left_alone_by(op: Str) -> ReflectionClass? { fixed_by(notation.parse(op).rotation) }

test left_alone_by {
  "x+1/2,y,z"        => :all
  "x,-y,z"           => :zone([0, 1, 0])
  "y,x,z"            => :zone([1, -1, 0])
  "-7x+4y,-12x+7y,z" => :zone([2, 3, 0])
  "-x,y,-z"          => :row([0, 1, 0])
  "z,x,y"            => :row([1, 1, 1])
  "7x-4y,12x-7y,-z"  => :row([2, -1, 0])
  "-x,-y,-z"         => none
  "y,-x,-z"          => none
}

test "a class has just the reflections that its rotation leaves alone" (
  lattice: Lattice,
  slants: Slants,
) {
  edges = slanted_edges(slants)
  for own in closed(lattice.generators).rotations() {
    rotation = matrix.product(matrix.adjugate(edges), matrix.product(own, edges))
    found = fixed_by(rotation)
    for n in 0..125 {
      hkl = matrix.row_times([n / 25 - 2, n / 5 % 5 - 2, n % 5 - 2], edges)
      expect (matrix.row_times(hkl, rotation) == hkl) == (found?.has(hkl) else (hkl == [0, 0, 0]))
    }
  }
}

test zone_name {
  [1, 0, 0]  => "0kl"
  [0, 0, 1]  => "hk0"
  [1, -1, 0] => "hhl"
  [0, 1, -1] => "hkk"
  [1, 1, 0]  => "(h, -h, l)"
  [1, 2, 0]  => "(-2k, k, l)"
  [2, 1, 0]  => "(h, -2h, l)"
  [1, 1, -1] => "(h, k, h+k)"
  [2, -1, 3] => "(h, 2h+3l, l)"
  [2, 3, 0]  => "hkl with 2h+3k=0"
}

test row_name {
  [0, 1, 0]  => "0k0"
  [1, 1, 1]  => "hhh"
  [0, 1, -1] => "(0, k, -k)"
  [2, -1, 0] => "(-2k, k, 0)"
  [2, 1, 1]  => "(2k, k, k)"
  [3, -2, 0] => "(h, -2h/3, 0)"
  [0, 2, 3]  => "(0, k, 3k/2)"
  [2, 4, -3] => "(h, 2h, -3h/2)"
}
