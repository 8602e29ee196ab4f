// Reflection conditions that are known from the tables, or were worked out by hand.

import /crystal { Atom, Crystal }
import /engine/absence { Reflection }
import /engine/condition { Condition }
import /engine/options { Options }
import /engine/samples { Sample, cell_of, texts }
import ./crystals { grown, monoclinic, spinel }

// Writes each family on one line, with a bar between its members.
fn families(crystal: Crystal) -> List<Text> {
  crystal.conditions().map(family => {
    members = family.members.map(member => "{member}").join(" | ")
    if family.is_implied { "{members} (implied)" } else { members }
  })
}

fn blamed(found: Condition) -> List<Text> {
  found.tests.map(each => "{each.cause.name} {each.operation}")
}

fn p21_c() -> Crystal { monoclinic(Sample.p21_c.generators) }

test "a glide plane gives a zone, and a screw axis a row" {
  expect families(p21_c()) == ["h0l: l=2n", "0k0: k=2n"]
  [zone, row] = p21_c().conditions().map(family => family.members[0]) else panic("there are two")
  expect zone.class == :zone([0, 1, 0])
  expect zone.tests[0].coefficients == [0, 0, 1] and zone.tests[0].divisor == 2
  expect blamed(zone) == ["glide_plane x, -y+1/2, z+1/2"]
  expect row.class == :row([0, 1, 0])
  expect blamed(row) == ["screw_axis -x, y+1/2, -z+1/2"]
}

test "a group that forces no absence has no conditions" {
  expect monoclinic(each("", "-x,-y,-z")).conditions().is_empty()
}

test "a row is implied if the zones cover it, and isn't listed if centering does" {
  cell = cell_of(5.0, 6.0, 7.0)
  expect families(grown(cell, Sample.pnma.generators)) == [
    "0kl: k+l=2n",
    "hk0: h=2n",
    "00l: l=2n (implied)",
    "0k0: k=2n (implied)",
    "h00: h=2n (implied)",
  ]

  screws = Sample.p212121.generators
  expect families(grown(cell, screws)) == ["00l: l=2n", "0k0: k=2n", "h00: h=2n"]
  expect families(grown(cell, "{screws}; x+1/2,y+1/2,z+1/2")) == ["hkl: h+k+l=2n"]
}

test "a row is implied if hkl and a zone cover all of it, but not if hkl alone covers some" {
  cell = cell_of(5.0, 6.0, 21.0)
  expect families(grown(cell, "-x,-y,z+1/6; -x,y,z")).last() == "00l: l=6n (implied)"
  expect families(grown(cell, "-x,-y,z+1/6")).last() == "00l: l=6n"
}

const lowest_limits = Options { max_reflections: 1, max_absences: 1 }

const spinel_at_other_origin =
  "-x,-y+1/2,z+1/2; z,x,y; y+3/4,x+1/4,-z+3/4; -x+1/4,-y+1/4,-z+1/4; x,y+1/2,z+1/2"

test "spinel has three families at either origin, whatever the limits are" {
  crystal = spinel(lowest_limits, each(Sample.fd_3m.generators, spinel_at_other_origin))
  expect families(crystal) == [
    "hkl: h+k=2n, h+l=2n",
    "0kl: k+l=4n, k=2n | h0l: h+l=4n, h=2n | hk0: h+k=4n, h=2n",
    "00l: l=4n | 0k0: k=4n | h00: h=4n (implied)",
  ]

  [_, zones, rows] = crystal.conditions() else panic("there are three")
  expect zones.members.all(zone => zone.tests.map(each => each.cause) == [:glide_plane, :centering])
  expect rows.members.all(row => row.tests.map(each => each.cause) == [:screw_axis])
}

fn garnet() -> Crystal { grown(cell_of(11.46, 11.46, 11.46), Sample.ia_3d.generators) }

test "garnet has six diagonal zones in one family" {
  expect families(garnet()) == [
    "hkl: h+k+l=2n",
    "0kl: k=2n, l=2n | h0l: h=2n, l=2n | hk0: h=2n, k=2n",
    "hhl: 2h+l=4n | hkh: 2h+k=4n | hkk: h+2k=4n | (h, -h, l): 2h+l=4n | (h, k, -h): 2h+k=4n | (h, k, -k): h+2k=4n",
    "00l: l=4n | 0k0: k=4n | h00: h=4n (implied)",
  ]

  diagonal = garnet().conditions()[2].members[0]
  expect diagonal.class == :zone([1, -1, 0])
  expect diagonal.tests[0].coefficients == [2, 0, 1] and diagonal.tests[0].divisor == 4
}

test "calcite's reduced crystal answers in its own indices, and atoms play no part" {
  atoms = [Atom { label: "Ca", position: [0.0, 0.0, 0.0] }]
  cell = cell_of(4.99, 4.99, 17.06, gamma: 120.0)
  calcite = Crystal.new(cell, texts(Sample.r_3c.generators), atoms[..each(0, 1)], Options {})
  expect families(calcite)
    == ["hkl: -h+k+l=3n", "0kl: k+l=3n, l=2n | h0l: h-l=3n, l=2n | (h, -h, l): h+l=3n, l=2n"]

  expect families(calcite.reduced()) == ["0kl: k+l=2n | h0l: h+l=2n | hhl: l=2n"]
}

test "hexagonal rows and zones" {
  protein = grown(cell_of(150.0, 150.0, 300.0, gamma: 120.0), "x-y,x,z+1/6; y,x,-z+1/3")
  expect families(protein) == ["00l: l=6n"]
  expect blamed(protein.conditions()[0].members[0]) == ["screw_axis x-y, x, z+1/6"]
  expect families(grown(cell_of(3.21, 3.21, 5.21, gamma: 120.0), Sample.p63_mmc.generators))
    == ["hhl: l=2n | (-2k, k, l): l=2n | (h, -2h, l): l=2n", "00l: l=2n (implied)"]
}

test "supercells" {
  expect families(grown(cell_of(5.1, 18.6, 7.3, beta: 104.0), "-x,y+1/6,-z+1/2; -x,-y,-z"))
    == ["hkl: k=3n", "h0l: l=2n", "0k0: k=6n"]
  expect families(grown(cell_of(32.0, 32.0, 32.0), "-y,x,z; z,x,y; -x,-y,-z; x+1/8,y,z"))
    == ["hkl: h=8n, k=8n, l=8n"]
}

fn slanted() -> Crystal {
  grown(
    cell_of(19.6939, 11.9365, 7.3, 78.0694, 100.833, 172.2697),
    "7x-4y,12x-7y+1/2,-z+1/2; -x,-y,-z",
  )
}

test "on slanted axes, a zone that no indices can name is given by its equation" {
  expect families(slanted()) == ["hkl with 2h+3k=0: l=2n", "(-2k, k, 0): k=2n"]
  expect slanted().conditions().map(family => family.members[0].class)
    == [:zone([2, 3, 0]), :row([2, -1, 0])]
}

fn first_failure(crystal: Crystal, reflection: Reflection) -> Text {
  breach = crystal.broken_condition(reflection) else return "none"
  "{breach.failed_test} in {breach.condition.class}"
}

test first_failure {
  p21_c(), [2, 0, -3]                   => "l=2n in h0l"
  p21_c(), [0, 99_999, 0]               => "k=2n in 0k0"
  p21_c(), [1, 1, 1]                    => "none"
  p21_c(), [0, 0, 0]                    => "none"
  spinel(lowest_limits), [1, 1, 0]      => "h+l=2n in hkl"
  spinel(lowest_limits), [2, 0, 0]      => "h+l=4n in h0l"
  spinel(lowest_limits), [0, 0, 99_998] => "k+l=4n in 0kl"
  spinel(lowest_limits), [2, 2, 2]      => "none"
  spinel(lowest_limits), [4, 0, 0]      => "none"
  garnet(), [2, 2, 2]                   => "2h+l=4n in hhl"
  slanted(), [3, -2, 1]                 => "l=2n in hkl with 2h+3k=0"
  slanted(), [2, -1, 0]                 => "k=2n in (-2k, k, 0)"
  slanted(), [3, -2, 2]                 => "none"
  slanted(), [4, -2, 0]                 => "none"
}

test "a broken condition may name another operation than the absence's explanation" {
  crystal = grown(cell_of(5.0, 6.0, 7.0), Sample.pnma.generators)
  breach = crystal.broken_condition([1, 0, 0]) else panic("it's absent")
  expect "{breach.condition}" == "hk0: h=2n"
  expect breach.failed_test.cause == :glide_plane
  expect "{breach.failed_test.operation}" == "x+1/2, y, -z+1/2"
  expect crystal.absence([1, 0, 0])?.cause == :screw_axis
}
