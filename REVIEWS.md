# Reviews

## 2027-01-06, at 0704478
One minor bug, on very slanted axes. None was found on ordinary ones.

### What was tried
Everything went through the built crate, from a Rust caller that isn't committed.

- 13,000 random groups, with supercells, slanted axes and shifted origins, against a separate model in exact arithmetic. It compared the operations, atoms rounded off special positions, absences by indices (merged and not), the printed conditions, the Niggli cell by Křivý and Gruber's steps, and the reduced crystal's multiplicities. All agreed.
- For 11,000 of them, both lists by resolution, with `d` exactly a reflection's spacing. Four lists differed, which led to the bug below.
- 150,000 symmetric lattices, typed with rounding and given no operations. Each reduced cell met Niggli's main conditions, and stayed as it was when it was given again.
- Spinel and calcite from the ticket, a merged list at `max_absences` and one over, odd resolutions (infinite, NaN, tiny), indices at 100,000 and past it, and mistyped operations.
- The largest search that the defaults allow: merging spinel's absences up to 291, 291 and 291 took 10 s.

### Bugs
1. **On very slanted axes, a list by resolution can leave out an absence that's just within it.** This was seen only with a cell angle under 5°, and `d` within one part in 10⁸ of the spacing.
   - Input: the cell 232.68863315598378, 114.82160075525859, 65.96969000988257, 142.58146665460316°, 147.37244617057323°, 4.799453262554463° with `26x+15y,-45x-26y,18x+10y-z` and `x,y,z+1/2`, and the default options. Ask for `absences_to_resolution(6.822422923)` and `merged_absences_to_resolution(6.822422923)`.
   - Right answer: both have (7 3 -3). `absence` calls it absent, and its spacing in the averaged cell, worked out to 60 digits, is 6.82242292336 Å. README.md promises every absence whose spacing is at least `d`, and so do rules 5 and 7 in NOTES.md.
   - What happened: neither has it. They have 30 and 9 entries. To 6.8224229 Å they have 32 and 10, with (7 3 -3). In another such cell, the unmerged list had only 16 of a set of 24 equivalents, against rule 13.

### Known gaps, for the owner to decide
README.md or NOTES.md names each of these, so they aren't counted as bugs. Each was tried with the default options, and gave no refusal.

- **A mistyped shift becomes a supercell, with absences that the real crystal doesn't have.** The cell 5.1, 6.2, 7.3, 90°, 104°, 90° with `-x,y+1/3,-z` gets 6 operations, and (1 1 1) is called absent. The cell 60, 60, 100, 90°, 90°, 120° with `-y,x-y,z+0.330` gets 300, and (0 0 3) is called absent. Should a supercell have to be asked for?
- **A two-place shift that's meant exactly can be read as a twelfth.** In a cube of 50 Å, `-x+0.16,y,z` is read as `-x+1/6,y,z`. An atom at 0.08, 0.2, 0.3 is exactly on the mirror as typed, but appears twice. With `0.160` it appears once.
- **In a large cell, a rounded atom on an axis appears several times.** In 32, 32, 10, 90°, 90°, 120° with `-y,x-y,z`, an atom at 0.33, 0.67, 0.25 gets three sites, 0.32 Å apart.
- **A true split site is merged.** In a cube of 4 Å with `-y,x,z`, `z,x,y` and `-x,-y,-z`, an atom at 0.05, 0, 0 gets one site and not six. Only `moved`, which is 0.2 Å, shows it.
- **A set can go by different reflections in two merged lists.** Calcite shows (1 1 1) up to 1, 1 and 1, and its equivalent (2 -1 1) up to 2, 2 and 1. This is the open question in NOTES.md.
- **A flat search in a long supercell is slow.** The cell 5, 5, 1000, 90°, 90°, 120° with `x-y,x,z`, `y,x,z`, `-x,-y,-z` and `x,y,z+1/500` takes 5 s to find no absences up to 100, 100 and 0. At that rate the largest search would take about 7 hours.
