# Reviews

## 2027-01-06, at 0704478
One minor bug, on very slanted axes. None was found on ordinary ones.

### What was tried
Everything went through the built crate, from a Rust caller that isn't committed.

- 13,000 random groups, with supercells, slanted axes and shifted origins, against a separate model in exact arithmetic. It compared the operations, atoms rounded off special positions, absences by indices (merged and not), the printed conditions, the Niggli cell by Křivý and Gruber's steps, and the reduced crystal's multiplicities. All agreed.
- For 11,000 of them, both lists by resolution, with `d` exactly a reflection's spacing. Four lists differed, which led to the bug below.
- 150,000 symmetric lattices, typed with rounding and given no operations. Each reduced cell met Niggli's main conditions, and stayed as it was when it was given again.
- Spinel and calcite from the ticket, a merged list at `max_absences` and one over, odd resolutions (infinite, NaN, tiny), indices at 100,000 and past it, and mistyped operations.
- The largest search that the defaults allow: merging spinel's absences up to 291, 291 and 291 took 10 s.

### Bugs
1. **On very slanted axes, a list by resolution can leave out an absence that's just within it.** This was seen only with a cell angle under 5°, and `d` within one part in 10⁸ of the spacing.
   - Input: the cell 232.68863315598378, 114.82160075525859, 65.96969000988257, 142.58146665460316°, 147.37244617057323°, 4.799453262554463° with `26x+15y,-45x-26y,18x+10y-z` and `x,y,z+1/2`, and the default options. Ask for `absences_to_resolution(6.822422923)` and `merged_absences_to_resolution(6.822422923)`.
   - Right answer: both have (7 3 -3). `absence` calls it absent, and its spacing in the averaged cell, worked out to 60 digits, is 6.82242292336 Å. README.md promises every absence whose spacing is at least `d`, and so do rules 5 and 7 in NOTES.md.
   - What happened: neither has it. They have 30 and 9 entries. To 6.8224229 Å they have 32 and 10, with (7 3 -3). In another such cell, the unmerged list had only 16 of a set of 24 equivalents, against rule 13.

### Known gaps, for the owner to decide
README.md or NOTES.md names each of these, so they aren't counted as bugs. Each was tried with the default options, and gave no refusal.

- **A mistyped shift becomes a supercell, with absences that the real crystal doesn't have.** The cell 5.1, 6.2, 7.3, 90°, 104°, 90° with `-x,y+1/3,-z` gets 6 operations, and (1 1 1) is called absent. The cell 60, 60, 100, 90°, 90°, 120° with `-y,x-y,z+0.330` gets 300, and (0 0 3) is called absent. Should a supercell have to be asked for?
- **A two-place shift that's meant exactly can be read as a twelfth.** In a cube of 50 Å, `-x+0.16,y,z` is read as `-x+1/6,y,z`. An atom at 0.08, 0.2, 0.3 is exactly on the mirror as typed, but appears twice. With `0.160` it appears once.
- **In a large cell, a rounded atom on an axis appears several times.** In 32, 32, 10, 90°, 90°, 120° with `-y,x-y,z`, an atom at 0.33, 0.67, 0.25 gets three sites, 0.32 Å apart.
- **A true split site is merged.** In a cube of 4 Å with `-y,x,z`, `z,x,y` and `-x,-y,-z`, an atom at 0.05, 0, 0 gets one site and not six. Only `moved`, which is 0.2 Å, shows it.
- **A set can go by different reflections in two merged lists.** Calcite shows (1 1 1) up to 1, 1 and 1, and its equivalent (2 -1 1) up to 2, 2 and 1. This is the open question in NOTES.md.
- **A flat search in a long supercell is slow.** The cell 5, 5, 1000, 90°, 90°, 120° with `x-y,x,z`, `y,x,z`, `-x,-y,-z` and `x,y,z+1/500` takes 5 s to find no absences up to 100, 100 and 0. At that rate the largest search would take about 7 hours.

## 2027-01-06, at fad231c
Three minor bugs, each at the edge of a tolerance. None gave a wrong absence or a panic. The bug and the gaps above weren't tried again, and are still open.

### What was tried
Everything went through the built crate, from callers that aren't committed.

- **Reading.** 500,000 random formulas against a separate reader, with each accepted one printed and read back. Also odd spaces, huge numbers, lines from a CIF file, and the words of the refusals. All agreed with NOTES.md.
- **Other options, in small cells.** 60,000 random groups in cells from 2.4 Å, with `merge_distance` from 0 to a third of an edge. Each atom was given again at an equivalent place, at its settled place, and in the reduced cell. All agreed, and none moved over 2.17 times `merge_distance`.
- **Niggli's special conditions.** 14,848 exact reduced cells, full of ties, were left as they were, and the shorter ones were found again from other edges. 400,000 with noise near the tolerance led to bugs 1 and 2.
- **Words.** The indices, operation, kind and phase in 40,000 printed absences, of crystals and their reduced crystals. All were right.
- **Calls from Rust.** 40,000 rounds of calls and refusals, and 18,000 short-lived threads, leaked no memory. Crystals handed between threads, a 128 KB stack, and labels that are empty, a megabyte long or have a NUL all worked.

### Bugs
All use the default options.

1. **For a lattice that's very near a more symmetric one, the reduced cell may not be Niggli's.** It's still a cell of the right lattice. This happened to 82 of 100,000 such cells with edges to four places and angles to three, and to none of 100,000 with one place fewer.
   - Input: the cell 10.5004, 10.5005, 10.5004, 90°, 89.999°, 120° with no operations. Ask for `reduced_cell()`.
   - Right answer: three acute angles, of 89.999°, 89.999° and 60.0005°. Of all the short cells, only those meet Niggli's conditions, whether dot products are compared exactly (beta is then the 60° one) or to the 10⁻⁵ in NOTES.md (gamma is).
   - What happened: it gave 10.5004, 10.5004, 10.5005, 90°, 120°, 90.001°. Compared exactly, |a·c| is over a²/2. Within the tolerance they're equal, so a·b has to be zero, but it's 1.7 × 10⁻⁵ of a².
   - Another: 9.6097, 9.6098, 11.0964, 73.222°, 64.341°, 70.529° is already reduced to within that tolerance, and its exact Niggli cell is acute too. It gave 90.000°, 115.659°, 109.471°.
2. **A cell that's already reduced can be given other edges.** This happened to 11 of the 100,000 with edges to three places, and to 88 of those with four.
   - Input: the cell 5.812, 11.622, 11.622, 82.82°, 75.52°, 75.52° with no operations, and an atom at 0.1, 0.2, 0.3. Ask for `reduced_cell()` and `reduced()`.
   - Right answer: the same edges and coordinates. The cell meets all of Niggli's conditions, both exactly and within the tolerance, and NOTES.md says that "a cell that's already reduced is left as it is".
   - What happened: the edges became a, a-b and a-c, of which the last two are slightly longer (11.6220057 Å), and the atom's coordinates became 0.6, 0.8, 0.7. It's the same crystal on other axes.
3. **Copies that are exactly `merge_distance` apart are merged in some groups and not in others.**
   - Input: a cube of 5 Å with `-x,y,z` and `z,x,y`, and an atom at 0.03, 0.2, 0.35. Ask for `fill()`.
   - Right answer: 12 sites, beginning with 0, 0.2, 0.35. The mirror's copy is exactly 0.3 Å away, and README.md says that copies "that are this close are one atom". With `-x,y,z` alone, or with `y,x,z` added, the same atom is put on the mirror.
   - What happened: 24 sites, in pairs 0.3 Å apart, and `moved` is 0. An atom at 0.029999 gets 12.

### Known gaps, for the owner to decide
These go beyond the spec or follow from a rule in NOTES.md, so they aren't counted as bugs.

- **A supercell is slow to make from its whole list of operations.** A cube of 28.2 Å with `-y,x,z`, `z,x,y`, `-x,-y,-z` and `x,y+1/10,z+1/10` takes 21 ms. Given its own 24,000 `operations()` as generators, as a viewer that saved them might do, it takes 70 s. The 192 of an ordinary cell take 3 ms. The spec says "a few", and README.md doesn't give this cost.
- **README.md's advice on coarse rounding can get a thin cell refused.** For two places in 120, 120, 4.8, 90°, 90°, 120° with `-y,x-y,z`, it calls for a `merge_distance` of 2.1 Å. The lattice is then refused as too fine, with the advice to lower `merge_distance`.
