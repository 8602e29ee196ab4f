# Notes

## Rules that must always hold
1. I get the whole group: my generators, every product of them, each once, and nothing else.
2. Operations that don't fit my cell, or never close into a crystal's group, are refused, and I'm told why.
3. Each atom appears once at each equivalent place, even if it's on a mirror or an axis and I rounded its coordinates. Copies that are no further apart than `merge_distance` are one atom, whatever other operations I gave, and at whichever equivalent place I type it.
4. A reflection is called absent only when the symmetry forces it, and the operation that I'm shown is one that does. For a condition's test, that operation is in my group, and forces every reflection of the class that fails the test.
5. I get every absence that I ask for or a refusal, and never a list that's cut short, whatever axes I chose. A merged list leaves one off only if it has an equivalent of it. An unmerged one by resolution has a set of equivalents whole or not at all, even when `d` is exactly its spacing.
6. No two absences in a merged list are equivalent.
7. A list is refused for its size only when the search or the list really is over its limit. The limits change no other answer.
8. A reflection, however high its indices, breaks a listed condition exactly when it's called absent.
9. The same symmetry on the same axes gives the same conditions, in the same words and order, whatever its origin and generators. Only the operations that are named may differ.
10. My reduced cell is Niggli's, and holds the same crystal: the same lattice, atoms, symmetry and hand. If I gave one that's already reduced, I get it back. "Already reduced" means that it's primitive and meets Niggli's conditions to the tolerance. One that meets them only when compared exactly may get other edges.

## Other rules

### Cells and operations
- An operation may have capitals, spaces of any kind, a true minus sign or an en dash for any minus, its terms in any order, and whole coefficients such as `2x` or `2*x`.
- Shifts are exact. A fraction's denominator has to divide 9,009,000,000, as every number up to 16 does, and 24, 48 and a million. Any other, such as 1/17, is refused and not rounded.
- A decimal shift of two or more places that is a third, a sixth or a twelfth, rounded or cut short, means that fraction: 0.33, 0.667, 0.0833. Only the first six places are compared, and zeros count, so 0.16 is a sixth and 0.160 isn't. Any other means exactly what it says, and is refused if it needs more than six places.
- Coefficients and Miller indices go up to 100,000, and edges run from 0.000001 to 1,000,000 Å, so that nothing overflows. A cell whose volume is under a millionth of a·b·c counts as flat.
- Every operation of the group has to fit the cell, and not just the generators. Fit is judged on the cell's shortest edges, so a refusal may name a vector such as `a+c`.
- Distances, spacings and the reduced cell use the cell with its small misfit averaged out. `cell()` returns it as it was given.

### Atoms
- An atom whose copies are within `merge_distance` moves to their center, again if that brings more within reach. So near a point where several mirrors meet, it can move up to 2.32 times `merge_distance` (0.7 Å by default), and `moved` says how far. An atom whose true copies are under twice that far apart can be merged by its rounding. If the operations that make those copies share no point, the atom is refused.
- Two atoms that are given at equivalent places both appear, each with all its copies. That's how a site with mixed occupancy is written.
- Coordinates of up to six decimal places are kept exactly, and others to about 10⁻¹⁰. Any finite coordinate is brought into the cell.

### The reduced cell
- The reduced cell keeps the origin. Its lattice comes from the cell and the centering operations, and not from any extra repeat that the atoms happen to have.
- Niggli's conditions are put in terms of dot products, as in |b·c| ≤ b·b/2, and the tolerance applies to the two sides as they're written there.
- Comparing dot products exactly still allows for rounding. That's 10⁻¹² of the shortest edge squared, or 2 × 10⁻¹⁵ of the two lengths multiplied if that's more, and it's raised tenfold for as long as no cell passes.
- Where several cells would do as the reduced one, and the given cell isn't among them, the one that's nearest to the given edges is taken from those that rank best.

### Absences and conditions
- If several operations force an absence, centering is named first, and otherwise the earliest in `operations()`.
- Conditions are listed for `hkl` if the cell has more than one lattice point, for the zone of each glide plane that forces an absence that centering doesn't, and for the row of each such screw axis. Atoms play no part in them.
- A condition's tests allow exactly what the operations that leave its whole class alone allow. None follows from the others, and a row has just one.
- A test names the earliest centering translation that forces all that fails it, or else the earliest glide plane for a zone, or screw axis for a row.
- Tests with small coefficients are preferred, which goes by the largest and then by their sum. Next come few letters, few minus signs, minus signs that are late among the written terms, and early letters. Of tests that differ only in their divisor, the larger is preferred, so it's `k=6n` and not `k=3n, k=2n`.
- Of all the tests that hold for a class, the least preferred are dropped first, for as long as they follow from the rest. Those that are left are written with larger divisors first, and otherwise in order of preference.
- In a zone that no indices can name, a test may use all three letters, and its divisor is the least that will do.
- `broken_condition` takes indices up to 100,000, as `absence` does, but a row's first reflection may be past that.
