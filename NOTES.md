# Notes

## Open questions about the spec
- **Are supercells meant to be accepted?** Operations such as `x+1/5, y, z` close into a real crystal's group, in a cell that's larger than it needs to be. They're accepted, so a slip such as `y+1/3` for `y+1/2` shows up as extra lattice points and not as a refusal.
- **What if two of the "unique" atoms are at equivalent places?** That's how a site with mixed occupancy is written, so each atom is copied on its own, and both appear.

## Rules that must always hold
1. I get the whole group: my generators, every product of them, each once, and nothing else.
2. Operations that don't fit my cell, or never close into a crystal's group, are refused, and I'm told why.
3. Each atom appears once at each equivalent place, even if it's on a mirror or an axis and I rounded its coordinates.
4. A reflection is called absent only when the symmetry forces it, and the operation that I'm shown is one that does.
5. No reflection that the symmetry forces to be absent is left off the list.
6. The reduced cell holds the same crystal: the same lattice, the same atoms, the same symmetry and the same hand.
