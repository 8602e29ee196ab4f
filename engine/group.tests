import ./notation
import ./samples { Sample, closed, parsed }

test "each sample has the order that the tables give" {
  sample = each(Sample.all)
  expect closed(sample.generators).operations.size == sample.order
}

test "P21/c has the four operations that the tables give" {
  expect closed(Sample.p21_c.generators).operations
    == parsed("x,y,z; -x,y+1/2,-z+1/2; -x,-y,-z; x,-y+1/2,z+1/2")
}

test "repeated and redundant generators change nothing" {
  operations = closed(each(Sample.all).generators).operations
  expect close(operations + operations, 4).operations == operations
}

test "centering that the generators only imply is found" {
  expect closed(Sample.ia_3d.generators).lattice_points().size == 2
  expect closed("-x, y+1/3, -z").lattice_points().size == 3
}

test "a generator that shears, stretches or flattens is refused" {
  generator = notation.parse(each("x+y,y,z", "2x+y,x+y,z", "2x,y,z", "x,x,z", "0,0,0", "-x+y,-y,z"))
  expect close([generator], 512) fails :endless_generator(generator)
}

test "two sound generators that never close are refused, and their product is shown" {
  [square, hexagonal] = parsed("-y,x,z; -y,x-y,z") else panic("there are two")
  product = notation.parse("-x, -x-y, z")
  expect close([square, hexagonal], 512) fails :endless_product(square, hexagonal, product)
}

test "the limit on lattice points is exact" {
  generators = parsed("x+1/5,y,z; -x,-y,-z")
  expect close(generators, 5).operations.size == 10
  expect close(generators, 4) fails :too_many_lattice_points(4)
}

test "shifts that would take 10^18 operations to close are refused" {
  expect closed("x+0.000001,y,z; z,x,y") fails :too_many_lattice_points(512)
}

test "coefficients that outgrow the limit are refused, and don't overflow" {
  expect closed("-x+100000y,y,z; x,100000x-y,z") fails :too_skewed
}
