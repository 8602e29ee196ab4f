// Generated crystals in odd settings, which are worked out in floats.

import /crystal { Atom, Crystal }
import /engine/cell { Cell }
import /engine/operation { Operation }
import /engine/options { Options }
import /engine/samples { Sample, Slants, closed, slanted_edges }
import ./geometry {
  Rows, Triple, along, cartesian_edges, coordinates, floats, image, map3, minus, norm, plus, shape,
  shortest_way,
}

// A subgroup of a sample, with its origin moved by twelfths and its edges slanted.
pub data Subgroup { sample: Sample, picks: [u8; 3], origin: [u8; 3], slants: Slants }

pub fn Subgroup.edges(self) -> Rows { map3(slanted_edges(@slants), edge => floats(edge)) }

// Takes a position in the sample's own setting to the subgroup's.
pub fn Subgroup.carried(self, x: Triple) -> Triple {
  coordinates(@edges(), minus(x, map3(@origin, n => F64(n) / 12.0)))
}

fn Subgroup.restored(self, x: Triple) -> Triple {
  plus(along(@edges(), x), map3(@origin, n => F64(n) / 12.0))
}

fn Subgroup.written(self, op: Operation) -> Text {
  [shift, x, y, z] = [[0, 0, 0], [1, 0, 0], [0, 1, 0], [0, 0, 1]].map(
    corner => @carried(image(op, @restored(floats(corner))))
  ) else panic("there are four")
  [0, 1, 2]
    .map(i => {
      terms = [
        signed(x[i] - shift[i], "x"),
        signed(y[i] - shift[i], "y"),
        signed(z[i] - shift[i], "z"),
      ]
      terms.join("") + signed(shift[i] * 24.0, "/24")
    })
    .join(",")
}

fn signed(whole: F64, suffix: Str) -> Text {
  "{if whole < 0.0 { "-" } else { "+" }}{whole.abs().to_fixed(0)}{suffix}"
}

pub fn Subgroup.generators(self) -> List<Text> {
  all = closed(@sample.generators).operations
  @picks.map(pick => @written(all[pick % all.size]))
}

// Returns the subgroup's cell, given the sample's own edges in ångströms.
pub fn Subgroup.cell(self, own: Rows) -> Cell { shape(map3(@edges(), edge => along(own, edge))) }

pub fn Subgroup.crystal(self, positions: [Triple], options: Options = Options {}) -> Crystal {
  cell = @cell(cartesian_edges(@sample.cell()))
  Crystal.new(
    cell,
    @generators(),
    positions.map(position => Atom { label: "X", position }),
    options,
  )
}

// Returns the distance in ångströms between two places, trying each nearby cell of the sample's.
pub fn Subgroup.distance(self, x: Triple, y: Triple) -> F64 {
  edges = cartesian_edges(@sample.cell())
  norm(along(edges, shortest_way(edges, along(@edges(), minus(x, y)))))
}
