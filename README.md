# crystal

This library shows a crystallographer the whole unit cell of a trial structure, and tells her which diffraction reflections must be missing, and why. It's written in Stet, for a program in Rust to call.

You give it a cell's lengths and angles, a few symmetry operations and the unique atoms. It grows the operations into a group, fills the cell, finds the reduced cell and lists the absences. It uses no space group tables, so any setting and any origin will do.

## A first example
Build the crate in this folder:

    stet release crystal.stet --lib rust -o dist/rust

Then add `stet_crystal = { path = "dist/rust" }` to the dependencies in your Cargo.toml, with the path as it's seen from there. This program puts one atom in a monoclinic cell, prints its sites and asks about one reflection.

```rust
use stet_crystal::{Atom, Cell, Crystal, Options};

fn main() -> Result<(), Box<dyn std::error::Error>> {
    let cell = Cell { a: 5.1, b: 6.2, c: 7.3, alpha: 90.0, beta: 104.0, gamma: 90.0 };
    let generators = ["-x, y+1/2, -z", "-x, -y, -z"].map(String::from);
    let atoms = [Atom { label: "S".into(), position: [0.12, 0.2499, 0.34] }];
    let crystal = Crystal::new(&cell, &generators, &atoms, &Options::default())?;

    for site in &crystal.fill()?[0].sites {
        println!("{:?}", site.position);
    }
    if let Some(absence) = crystal.absence(&[0, 1, 0])? {
        println!("{absence}");
    }
    Ok(())
}
```
```text
[0.12, 0.25, 0.34]
[0.88, 0.75, 0.66]
(0 1 0) is absent: the screw axis (-x, y+1/2, -z) puts each atom's copy 1/2 of a wave out of phase, so their waves cancel
```

The two generators make a group of four operations, yet the atom has only two sites. It was typed at y = 0.2499, a hair from the mirror at y = 1/4, so it was put on that mirror. The last line names the operation that makes (0 1 0) vanish.

A longer caller, which prints the operations, atoms, reduced cell, conditions and absences of rutile, is in hosts/rust. With the crate built, run it by `cargo run --manifest-path hosts/rust/Cargo.toml`.

## What the answers mean
Lengths are in ångströms, angles are in degrees, and positions are in fractional coordinates. A crystal never changes once it's made.

| Call | What it gives |
|-|-|
| `Crystal::new` | A crystal, or a `Refusal` that prints as an explanation |
| `operations()` | The whole group, centering included |
| `fill()` | Each atom's sites, the operation behind each, and how far the atom was moved to put it on its mirror or axis |
| `reduced_cell()` | The primitive Niggli cell, and the matrices to it and back |
| `reduced()` | The same crystal in that cell, with its atoms and operations carried over |
| `absence(&[h, k, l])` | The operation that forces a reflection to be absent, if one does |
| `absences(&[h, k, l])` | Every absence with indices within plus or minus these |
| `absences_to_resolution(d)` | Every absence whose spacing is at least `d` Å |
| `merged_absences(&[h, k, l])`, `merged_absences_to_resolution(d)` | Those lists, with one absence for each set of equivalents |
| `conditions()` | The reflection conditions, such as `0kl: k+l=4n, k=2n`, in families |
| `broken_condition(&[h, k, l])` | The first of those that a reflection breaks, and the first test there that it fails |

### Operations and refusals
An operation is written like `-x, y+1/2, -z`. You give just enough of them to generate the group, and centering, such as `x+1/2, y+1/2, z`, is a generator like any other. If they don't fit the cell, or never close into a crystal's group, you get a `Refusal` that says why.

### Sites
An atom's sites are the places in the cell that the group copies it to, and their number is its multiplicity. An atom on a mirror, an axis or a center has fewer sites than the group has operations. One that's typed nearly on such a place is first moved onto it, so that rounding doesn't double it, and `moved` says how far it went.

### Absences
A reflection is absent if an operation leaves its indices alone and shifts its phase, so that the waves from each atom's copies cancel. The `Absence` names that operation, and says whether it's a centering translation, a screw axis or a glide plane. These absences hold whatever the atoms are. A reflection that's missing only because of where the atoms sit, such as diamond's 222, isn't called absent.

A list of absences is in order of h, then k, then l. You get all of it or a refusal.

### Merged lists
Symmetry makes many reflections equivalent, and a merged list has just one of each set. Spinel has 3,432 absences to 0.8 Å, and `merged_absences_to_resolution(0.8)` gives the 109 different ones.

- Two reflections are equivalent if an operation of the group carries one into the other, or into its opposite. So (h k l) and (-h -k -l) always are. Those that merely have the same spacing, such as (3 0 0) and (2 2 1) in a cube, stay apart.
- The one that's kept has the largest h, then k, then l, and is explained just as `absence` explains it.
- It's always one that the unmerged list has, and the largest is chosen among those. So with indices up to 1, 1 and 1, calcite shows (1 1 1), and not its equivalent (2 -1 1).

### Reflection conditions
Conditions sum up all the absences in a few lines, as International Tables does. `conditions()` gives spinel these three families:

```text
hkl: h+k=2n, h+l=2n
0kl: k+l=4n, k=2n;  h0l: h+l=4n, h=2n;  hk0: h+k=4n, h=2n
00l: l=4n;  0k0: k=4n;  h00: h=4n  (implied)
```

The second line begins by saying that a reflection with h = 0 is allowed only if k+l is a multiple of 4 and k is even.

| Type | What it has |
|-|-|
| `Family` | `members`, the conditions of classes that the group carries into one another, and `is_implied`, if they're rows and `hkl` and the zones already rule out all that they do |
| `Condition` | A `class`, and the `tests` that its reflections must all pass |
| `ReflectionClass` | `All`, a `Zone` whose `axis` [u v w] has hu+kv+lw = 0, or a `Row` of the multiples of its `first` reflection. The three numbers have no common factor, and the first that isn't zero is positive |
| `Test` | Three `coefficients` and a `divisor`. A reflection passes if its own h, k and l give a multiple of that. `operation` forces every reflection of the class that fails, and `cause` is its kind |
| `Breach` | The `condition` and the `failed_test` that `broken_condition` found. Its operation may not be the one that `absence` names |

### The reduced cell
The reduced cell is Niggli's, which is the primitive cell with the shortest edges, in a standard setting. Every description of a lattice reduces to it, so it shows whether two cells are the same lattice. `reduced()` gives the whole crystal on those edges, and its answers are in their indices and coordinates.

## Options
`Options::default()` suits an ordinary structure. These are its fields:

| Option | Default | Meaning |
|-|-|-|
| `merge_distance` | 0.3 Å | Copies of an atom that are this close or closer are one atom. Lower it for a split site, or raise it for coarse rounding. It can't pass a third of the lattice's shortest repeat |
| `length_tolerance` | 0.001 | The share by which an operation may change a length and still fit the cell |
| `angle_tolerance` | 0.1° | The same for an angle |
| `max_lattice_points` | 512 | The largest supercell. It can be raised to 10,000 |
| `max_reflections` | 200,000,000 | The largest search for a list of absences. It's at least 1, and can be raised without limit |
| `max_absences` | 5,000,000 | The longest list of absences. It's at least 1, and can be raised without limit |

An atom that's typed within half of `merge_distance` of its mirror, axis or center is put on it. So the default allows for rounding to two decimal places if the cell's longest diagonal is under 30 Å, as in a cube of 17 Å, and to three if it's under 300 Å. In a larger cell, type another decimal place, or raise `merge_distance` to over a hundredth of that diagonal for two places, or a thousandth for three. A coordinate that's cut short, such as 0.66 for 2/3, can be twice as far out.

`merge_distance` may reach a third of the lattice's shortest repeat, which is the reduced cell's a, but can't pass it. The crystal is then refused as too fine, since that usually means a mistyped shift. So a thin cell of 120, 120 and 4.8 Å allows only 1.6 Å, and if that's not enough, you have to type another decimal place.

## Known gaps
These can surprise you, and none of them gives a refusal.

- **A mistyped shift can become a supercell.** Operations such as `x+1/5, y, z` are accepted up to `max_lattice_points`. So `-x, y+1/3, -z` for `-x, y+1/2, -z`, or `z+0.330` for `z+1/3`, gives extra lattice points, and absences that the real crystal doesn't have. Check `lattice_points` in the reduced cell.
- **A two-place shift that's meant exactly can be read as a number of twelfths.** `-x+0.16, y, z` is read as `-x+1/6, y, z`, so in a cube of 50 Å, an atom at x = 0.08 misses the mirror and appears twice. Write `0.160` if you mean that.
- **In a large cell, a rounded atom can appear several times.** On a threefold axis of a 32 Å hexagonal cell, an atom at 0.33, 0.67, 0.25 gets three sites, 0.32 Å apart. Type another decimal place, or raise `merge_distance`.
- **A true split site can be merged.** In a cube of 4 Å with full cubic symmetry, an atom at 0.05, 0, 0 gets one site and not six, and only `moved` shows it. Lower `merge_distance`.
- **A set of equivalents can go by different reflections in two merged lists.** Calcite's (1 1 1) becomes (2 -1 1) once the indices reach 2, 2 and 1.
- **A search that leaves out a supercell's absences is slow.** One with L = 0 in a supercell along c is an example. Under 12,000 operations it takes over 0.1 ms a reflection, so the defaults allow a search of hours.
- **A long list of generators is slow if a late one makes the group larger.** After a list of 12,000 that takes 15 s, so put such an operation first.

## What's proved
What's proved holds for every input, and the compiler checks the proof. What's only tested has been tried on examples and on generated crystals, as the next section describes. `stet prove --thorough` runs the proofs, and `stet test --thorough --scripts` runs the tests.

Each proof is about the calls that return. Overflow is checked at run time, and would reach Rust as an error.

The points below rely on these jobs, which are only tested:

- Accepting a sound crystal at all.
- Reading an operation from its text, and an atom's coordinates from floats.
- Measuring a length, an angle, a distance or a spacing.
- Putting an operation, an absence, a condition or a refusal into words.

Given those, this is what's proved:

- **The group.** A crystal's operations include the identity and every generator, and the product of any two of them. None is listed twice, and each is a product of the generators. Their order, and the time that they take, are only tested.
- **What's accepted.** Every operation of a new crystal has a rotation of finite order, and keeps the lengths and angles of three edges to within the tolerances. That those edges are the shortest is only tested.
- **What's refused.** An operation that a refusal blames is a generator or a product of them. If it's called endless, no number of repeats brings back the identity. If it's called a misfit, it changes the length or angle as the refusal says, and by more than the tolerance. If there are said to be too many lattice points, there are. The other reasons for refusing a crystal are only tested.
- **Atoms on mirrors and axes.** Every atom is kept, with its label and in its order. If an operation puts a copy within `merge_distance` of where you typed the atom, the atom ends up at a place that the operation leaves exactly alone. That's checked on every call. No other copy is within `merge_distance` of that place, and an atom with no near copy isn't moved. That distance is eased by half a part in a billion, and is measured with all the digits that you typed. How far an atom moves, that it goes to the nearest such place, and that rounding never decides for copies that are exactly that far apart, are only tested.
- **Copies.** `fill` gives the place where each atom ended up, and then all of its copies, each once and with an operation that puts it there. Every operation takes each copy to a copy. Each coordinate is at least 0 and less than 1. Copying adds an error of under 10⁻¹⁴, though a coordinate that you give with over six decimal places is kept only to about 10⁻¹⁰.
- **Absences.** `absence` calls a reflection absent exactly when one of the group's operations leaves its indices alone and shifts its phase, and it names such an operation. `absences` lists just those that are within your indices, in order and each once. The named operation's copy of an atom is out of phase with it by the same amount, wherever the atom is. Centering is blamed whenever it's enough, and otherwise a screw axis or a glide plane, by whether the operation keeps the hand. That this rule misses no reflection whose waves always cancel is only tested.
- **Resolution.** `absences_to_resolution(d)` lists only true absences whose measured spacing is at least `d`, in order and each once. It lists every one of those that has |h| ≤ a/d, |k| ≤ b/d and |l| ≤ c/d. That no others exist is only tested. To allow for rounding, the spacing and those bounds are eased by one part in a billion. In the outer half of that margin, an absence is listed only if it passes a test of its equivalents. That this keeps each set whole is only tested, and so is that spacings are measured closely enough on slanted axes.
- **Merging.** No two absences in a merged list are equivalent. Each is within the request, is just what `absence` gives for that reflection, and is in order. Each absence of the unmerged list is on the merged one, or has an equivalent there with a larger h, then k, then l. Equivalents are all absent or all allowed.
- **Limits.** Unless its resolution is called bad, a list, merged or not, is given exactly when its search is within `max_reflections` and its length is within `max_absences`. A refusal gives the true limit, and the true size of a search. If both are over, the search is blamed, and no reflection is tried. A crystal and its reduced crystal have the limits that you gave. Which resolutions are called bad, and the memory that a call takes, are only tested.
- **Conditions.** A reflection, however high its indices, breaks a listed condition exactly when one of the group's operations forces it to be absent. Each test's operation is in the group, is of the kind that it says, and forces every reflection of the class that fails the test. `broken_condition` finds a breach exactly when `absence` finds an absence, and gives the first condition that's broken and its first test that's failed. These are only tested:
  - Which classes are listed, which tests are chosen, and that the named operation is the earliest.
  - That each condition is complete by itself.
  - The families, their order, and which are implied.
  - That another origin or other generators give the same conditions.
- **The reduced crystal.** Its edges have the same hand. Each atom is at the same place, with the same label. Each operation is carried over and moves every point as it did before, and no other is added. That the reduced edges span just the crystal's lattice is checked on every call. That the cell is Niggli's, that one which is already reduced is kept, and the floats that give its edges, lengths and angles, are only tested.

## What's tested
- **Rounding.** What the default allows for is tried with the worst error in all eight directions, in the largest cell that it covers. That's done for all 32 site symmetries in every orientation, on cubic, hexagonal and two kinds of rhombohedral axes, and for each special position in 24ths of the 16 space groups below.
- **Known answers.** The tests have the orders, Wyckoff multiplicities and reflection conditions of 16 space groups, written from memory of International Tables and not compared with another program. They also have over 2,000 Niggli cells.
- **A plain model.** Generated subgroups in slanted settings are compared with floating-point strains, sites, spacings and structure factors, and with their own reduced cells. Each atom's move is compared too, down to the smallest cell that's allowed. Their lists of absences are asked for with each limit just under, at and far over what's needed. Their merged lists are compared with the whole ones, weeded a set at a time.
- **Conditions.** Generated subgroups in slanted supercells of up to nine times the volume are compared with a model that tries every possible test on a box of reflections. They're also compared with themselves at another origin, from other generators. The printed lines are checked for spinel, garnet, calcite and a dozen other groups.
- **Slanted axes.** The 16 groups are put on drawn axes, up to the flattest cell that's accepted, and their reduced edges and first absences are compared with those on ordinary axes. Sets of equivalents have to be whole at the very float where they drop out of a list.
- **Ties.** Copies are tried at `merge_distance` and just past it, in seven groups and from each equivalent place. Reduced cells are checked against Křivý and Gruber's steps, for lattices that are near every kind of tie, and for needles and plates.
- **Long lists of generators.** Shuffled lists, with operations dropped, repeated or added, have to give the same order as a plain search.
- **Reading.** Every decimal shift of up to six places is tried.
- **Extremes.** Needles, nearly flat cells and very slanted edges have to work or be refused. The Rust tests run the largest jobs, and share a crystal between threads. `sh slow/largest.sh` runs the three that are slowest.
- **This page.** test/readme.sh runs the first example, and compares what it prints.

## The fine print
NOTES.md has the remaining rules, such as how an operation may be written and how a condition's tests are chosen.

### Rounding and slanted axes
Copies of an atom that are further apart than `merge_distance` by over one part in a billion stay apart.

A crystal gets the same answers on any axes that are accepted. A list by resolution has every absence whose spacing is at least `d`, and none whose spacing is under `d` by more than one part in a billion. In between, rounding may go either way, but an unmerged list has a set of equivalents whole or not at all.

Those are the spacings of the six numbers that you gave, taken exactly, with any misfit averaged out. On very slanted axes, a small change in those numbers makes a far larger one in the lattice, so give them with all their digits.

### Ties in the reduced cell
The reduced cell meets all of Niggli's conditions, the special ones too. Either dot products count as equal when they're within a tolerance of 10⁻⁵ of the shortest edge squared, or they're all compared exactly. Very near a more symmetric lattice, there may be no cell that meets them the first way.

A primitive cell that already meets them to that tolerance keeps its edges, coordinates and operations. That's judged with any misfit averaged out.

### The names and order of conditions
A condition, a class and a test each print as in spinel's lines above. `hkl` comes first, then zones, then rows. Among those, shorter names come first, and then ASCII order. That orders each family's members, and the families by their first members.

A class's name uses the earliest indices that give the others by whole coefficients, as in `hhl` or `(-2k, k, 0)`. On slanted axes there may be none that do:

- Such a zone is named by its equation, and its tests may use all three letters. The zone 2 3 0 prints as `hkl with 2h+3k=0: l=2n`.
- Such a row is named by its first index that isn't zero, with fractions for the others. If only the even multiples of (3 -2 0) are allowed, that prints as `(h, -2h/3, 0): h=6n`.

### Limits on a list of absences
Each list, merged or not, is given whole or refused, and one that's exactly at a limit is given. The first of these refusals that applies is the one that you get:

1. `BadResolution`, if `d` isn't positive or would take an index past 100,000.
2. `TooManyReflections`, before any searching, if the search is over `max_reflections`. With indices up to H, K and L, a search has (2H+1)(2K+1)(2L+1) reflections, however many operations each is tried against. For a resolution, H, K and L are a/d, b/d and c/d, eased by one part in a billion and rounded down.
3. `TooManyAbsences`, as soon as one more than `max_absences` has been found. A merged list counts only those that it keeps, though its search is as large as the unmerged one's.

After a refusal the crystal works as before. A reduced crystal keeps the limits, and counts in its own indices. `absence`, which asks about one reflection, has neither limit.

### Time and memory
Filling a cell with two million sites takes about 0.4 s, and so does searching a million reflections.

You can save `operations()` and give them all back as generators, which gives the same operations in the same order. For 24,000 that takes 0.05 s, and about as long if they're shuffled or a few are missing.

Neither `conditions` nor `broken_condition` searches the reflections, and neither has a limit. With 512 lattice points, each takes about 10 ms, or 50 ms in a long supercell with six zones that no indices can name. The time for such zones grows as the square of the supercell's length, so with `max_lattice_points` raised to 10,000, that crystal takes 30 s, where a cube of 9,261 takes 0.2 s. `broken_condition` works the conditions out again on each call.

This is what the largest jobs that the defaults allow cost, on one core:

| Job | Time | Memory |
|-|-|-|
| Searching 200 million reflections under 1 operation | 5 s | 3 MB |
| The same under 12, by resolution: a protein of 150, 150 and 300 Å at 0.65 Å | 12 s | 3 MB |
| The same under 48, by indices. That's the most that a primitive cell has | 80 s | 3 MB |
| Listing 5 million absences of rock salt | 3.5 s | 1.25 GB |
| Refusing a longer list of them | 3 s | 0.63 GB |
| Merging rock salt's absences among 200 million reflections into 3.2 million | 10 s | 0.8 GB |
| Merging under 48 operations with indices up to 0, 499 and 100,000, where few equivalents are within reach | 50 s | 3 MB |

A list takes about 250 bytes for each absence, so raise `max_absences` only as far as your memory allows. A reflection that isn't absent is tried against every operation. In a centered cell or a supercell at least half are absent, so a long search soon reaches `max_absences`, or up to 48 times later if it's merged. The exception is the slow search that's among the known gaps.
