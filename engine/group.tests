import random
import ./notation
import ./samples { Sample, closed, parsed }

test "each sample has the order that the tables give" {
  sample = each(Sample.all)
  expect closed(sample.generators).operations.size == sample.order
}

test "P21/c has the four operations that the tables give" {
  expect closed(Sample.p21_c.generators).operations
    == parsed("x,y,z; -x,y+1/2,-z+1/2; -x,-y,-z; x,-y+1/2,z+1/2")
}

test "repeated and redundant generators change nothing" {
  operations = closed(each(Sample.all).generators).operations
  expect close(operations + operations, 4).operations == operations
}

test "centering that the generators only imply is found" {
  expect closed(Sample.ia_3d.generators).lattice_points().size == 2
  expect closed("-x, y+1/3, -z").lattice_points().size == 3
}

test "a generator that shears, stretches or flattens is refused" {
  generator = notation.parse(each("x+y,y,z", "2x+y,x+y,z", "2x,y,z", "x,x,z", "0,0,0", "-x+y,-y,z"))
  expect close([generator], 512) fails :endless_generator(generator)
}

test "two sound generators that never close are refused, and their product is shown" {
  [square, hexagonal] = parsed("-y,x,z; -y,x-y,z") else panic("there are two")
  product = notation.parse("-x, -x-y, z")
  expect close([square, hexagonal], 512) fails :endless_product(square, hexagonal, product)
}

test "the limit on lattice points is exact" {
  generators = parsed("x+1/5,y,z; -x,-y,-z")
  expect close(generators, 5).operations.size == 10
  expect close(generators, 4) fails :too_many_lattice_points(4)
}

test "shifts that would take 10^18 operations to close are refused" {
  expect closed("x+0.000001,y,z; z,x,y") fails :too_many_lattice_points(512)
}

test "coefficients that outgrow the limit are refused, and don't overflow" {
  expect closed("-x+100000y,y,z; x,100000x-y,z") fails :too_skewed
}

// Returns a supercell's operations in any order, with any number of them dropped or repeated.
fn saved_list(generators: Str, seed: u32) -> List<Operation> {
  var rng = random.new(seed), saved = copy closed(generators).operations
  if rng.below(4) > 0 { rng.shuffle(edit saved) }
  for _ in 0..rng.below(3) {
    saved.insert(rng.below(saved.size), saved[rng.below(saved.size)])
  }

  dropped = [0, 1, rng.below(saved.size / 2)][rng.below(3)]
  for _ in 0..dropped { _ = saved.remove(rng.below(saved.size)) }
  saved
}

// Returns the identity, and then each listed operation followed by each generator.
fn plainly_closed(generators: [Operation]) -> List<Operation> {
  var found = Set.of([operation.identity]), done = 0
  while done < found.size {
    first = found.keys()[done]
    for generator in generators { found.add(generator.after(first) else panic("it's small")) }
    done += 1
  }

  found.keys()
}

test "a long list of generators gives its products in the same order as a plain search" (
  seed: u32,
) {
  set_time_limit(120s)
  saved = saved_list("-y,x,z+1/4; -x,-y,-z; x+1/2,y,z", seed)

  // The last of these make the group larger.
  generators = saved + parsed(["", "", "y,x,z", "x,y,z+1/3"][seed % 4])
  expect close(generators, 512).operations == plainly_closed(generators)
}

test "most or all of a large group's operations are closed without trying every pair" {
  // Each run takes under a second, where trying every pair would take minutes.
  set_time_limit(30s)
  saved = saved_list("-y,x,z; z,x,y; -x,-y,-z; x+1/8,y,z", u32(each(0..8)))
  expect close(saved, 512).operations.size == 48 * 512
}

test "a long list is refused for the first product that's at fault" {
  saved = closed("-y,x,z; x+1/4,y,z").operations
  [square, hexagonal, product] = parsed("-y,x,z; -y,x-y,z; -x,-x-y,z") else panic("there are three")
  expect close(saved + [hexagonal], 512) fails :endless_product(square, hexagonal, product)
  expect close(saved, 15) fails :too_many_lattice_points(15)
}
