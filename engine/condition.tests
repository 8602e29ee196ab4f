import ./samples { Sample, closed }

fn condition_of(generators: Str, name: Str) -> Condition? {
  derive(closed(generators).operations).first_where(found => "{found.class}" == name)
}

fn words_for(generators: Str, name: Str) -> Text {
  found = condition_of(generators, name) else return "none"
  "{found}"
}

test words_for {
  "-x,-y,-z", "hkl"                      => "none"
  "x,y+1/2,z+1/2; x+1/2,y,z+1/2", "hkl"  => "hkl: h+k=2n, h+l=2n"
  "x,y+1/6,z", "hkl"                     => "hkl: k=6n"
  "x+1/2,y,z; x,y,z+1/3", "hkl"          => "hkl: l=3n, h=2n"
  "x+1/3,y-1/3,z; x+1/3,y,z-1/3", "hkl"  => "hkl: h-k=3n, h-l=3n"
  "x+1/7,y+2/7,z+3/7", "hkl"             => "hkl: h+2k+3l=7n"
  "x+1/2,-y+1/2,z; x+1/2,y+1/2,z", "h0l" => "none"
  "x,-y,z+1/2; x+1/2,y+1/2,z", "h0l"     => "h0l: h=2n, l=2n"
  "-x,-y,z+1/6", "00l"                   => "00l: l=6n"
  "-x,-y,z+1/3", "00l"                   => "none"

  // The twofold axis along c makes no absence that centering doesn't, though the glide planes do.
  Sample.fdd2.generators, "0kl"          => "0kl: k+l=4n, k=2n"
  Sample.fdd2.generators, "00l"          => "none"
}

fn blamed(generators: Str, name: Str) -> Text {
  found = condition_of(generators, name) else panic("it's listed")
  found.tests.map(each => "{each} by {each.cause.name} {each.operation}").join("; ")
}

test blamed {
  // The earlier translations and screw axes force only some of what fails.
  "x+1/2,y,z; x+3/4,y,z; x+1/4,y,z", "hkl" => "h=4n by centering x+3/4, y, z"
  "-x,-y,z+1/2; -y,x,z+1/4", "00l"         => "l=4n by screw_axis -y, x, z+1/4"

  // An operation may force more than the test that names it.
  "x+1/2,y,z+1/3", "hkl"                   => "l=3n by centering x+1/2, y, z+1/3; h=2n by centering x+1/2, y, z+1/3"

  // Centering is named if it's enough, even where a glide plane is earlier and would do too.
  "x+1/2,-y,z+1/3", "h0l"                  => "l=3n by centering x, y, z+2/3; h=2n by glide_plane x+1/2, -y, z+1/3"

  // A glide plane isn't named for a row.
  "x,-y,z+1/2; -x,y,z", "00l"              => "l=2n by screw_axis -x, -y, z+1/2"
}

test "a zone's and a row's numbers may be as large as an operation's coefficients" {
  glide = "-49998x-49999y+49999z+1/2, -30011x-30010y+30011z, -80008x-80008y+80009z+1/2"
  name = "hkl with 49999h+30011k+80008l=0"
  expect words_for(glide, name) == "{name}: h+l=2n"

  screw = "49998x+30010y+80007z+1/4, 49999x+30009y+80007z+1/4, -49999x-30010y-80008z-1/4"
  row = "(h, 30010h/49999, 80007h/49999)"
  expect words_for(screw, row) == "{row}: h=99998n"
}
