// The tolerances and the limits that a caller can change.

pub data Options {
  // Copies of an atom that are at most this many ångströms apart are one atom. So an atom that's
  // typed within half this distance of its mirror, axis or center is put on it.
  //
  // The default allows for rounding to two decimal places if the cell's longest diagonal is under
  // 30 Å, as in a cube of 17 Å, and to three if it's under 300 Å. In a larger cell, type another
  // place, or raise this to over a hundredth of that diagonal for two places, or a thousandth for
  // three.
  //
  // It can't pass a third of the lattice's shortest repeat, which is the reduced cell's a, or the
  // crystal is refused as too fine. So a thin cell may need another decimal place instead.
  merge_distance: F64 = 0.3,
  // How much an operation may change a length, as a share of that length.
  length_tolerance: F64 = 0.001,
  // How much an operation may change an angle, in degrees.
  angle_tolerance: F64 = 0.1,
  // The most lattice points that the cell may have. A conventional cell has up to 4, and a
  // supercell more. Without a limit, a mistyped shift could generate billions of operations.
  max_lattice_points: LatticePointLimit = 512,
  // The most reflections that a list of absences may search. With indices up to H, K and L, a
  // search has (2H+1)(2K+1)(2L+1). Without a limit, a mistyped resolution could take hours.
  max_reflections: SizeLimit = 200_000_000,
  // The most absences that a list may have. Each takes about 250 bytes.
  max_absences: SizeLimit = 5_000_000,
} where merge_distance >= 0.0 and 0.0 < length_tolerance < 1.0 and 0.0 < angle_tolerance < 180.0

pub type LatticePointLimit = Int where 1 <= it <= 10_000
pub type SizeLimit = Int where it >= 1
