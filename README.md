# crystal

A library for Rust programs that grows a few symmetry operations and atoms into a full unit cell, finds its reduced cell, and explains which diffraction reflections must be missing. It uses no space group tables, so any setting and any origin will do.

## Using it
Build the crate, and add `stet_crystal = { path = "dist/rust" }` to your dependencies:

    stet release crystal.stet --lib rust -o dist/rust

```rust
use stet_crystal::{Atom, Cell, Crystal, Options};

fn main() -> Result<(), Box<dyn std::error::Error>> {
    let cell = Cell { a: 5.1, b: 6.2, c: 7.3, alpha: 90.0, beta: 104.0, gamma: 90.0 };
    let generators = ["-x, y+1/2, -z", "-x, -y, -z"].map(String::from);
    let atoms = [Atom { label: "S".into(), position: [0.12, 0.2499, 0.34] }];
    let crystal = Crystal::new(&cell, &generators, &atoms, &Options::default())?;

    for site in &crystal.fill()?[0].sites {
        println!("{:?}", site.position);
    }
    if let Some(absence) = crystal.absence(&[0, 1, 0])? {
        println!("{absence}");
    }
    Ok(())
}
```
```text
[0.12, 0.25, 0.34]
[0.88, 0.75, 0.66]
(0 1 0) is absent: the screw axis (-x, y+1/2, -z) puts each atom's copy 1/2 of a wave out of phase, so their waves cancel
```

| Call | What it gives |
|-|-|
| `Crystal::new` | A crystal, or a `Refusal` that prints as an explanation |
| `operations()` | The whole group, centering included |
| `fill()` | Each atom's sites, the operation behind each, and how far the atom was moved to put it on its mirror or axis |
| `reduced_cell()` | The primitive Niggli cell, and the matrices to it and back |
| `reduced()` | The same crystal in that cell, with its atoms and operations carried over |
| `absence(&[h, k, l])` | The operation that forces a reflection to be absent, if one does |
| `absences(&[h, k, l])` | Every absence with indices within plus or minus these |
| `absences_to_resolution(d)` | Every absence whose spacing is at least `d` Å |

hosts/rust has a longer caller and its tests. With the crate built, run it by `cargo run --manifest-path hosts/rust/Cargo.toml`.

Lengths are in ångströms, angles in degrees and positions in fractional coordinates. `Options` has:

| Option | Default | Meaning |
|-|-|-|
| `merge_distance` | 0.3 Å | Copies of an atom that are this close are one atom. Lower it for a split site, or raise it for coarse rounding |
| `length_tolerance` | 0.001 | The share by which an operation may change a length and still fit the cell |
| `angle_tolerance` | 0.1° | The same for an angle |
| `max_lattice_points` | 512 | The largest supercell. It can be raised to 10,000 |
| `max_reflections` | 200,000,000 | The largest search for a list of absences. It's at least 1, and can be raised without limit |
| `max_absences` | 5,000,000 | The longest list of absences. It's at least 1, and can be raised without limit |

An atom that's typed within half of `merge_distance` of its mirror, axis or center is put on it. So the default allows for rounding to two decimal places if the cell's longest diagonal is under 30 Å, as in a cube of 17 Å, and to three if it's under 300 Å. In a larger cell, type another place, or raise `merge_distance` to over a hundredth of that diagonal for two places, or a thousandth for three. A coordinate that's cut short, such as 0.66 for 2/3, can be twice as far out.

Filling a cell with two million sites takes about 0.4 s, and so does searching a million reflections.

## Limits on a list of absences
Both lists are given whole or refused, and one that's exactly at a limit is given. The first of these refusals that applies is the one that you get:

1. `BadResolution`, if `d` isn't positive or would take an index past 100,000.
2. `TooManyReflections`, before any searching, if the search is over `max_reflections`. With indices up to H, K and L, a search has (2H+1)(2K+1)(2L+1) reflections. For a resolution, those are a/d, b/d and c/d, eased by one part in a billion and rounded down.
3. `TooManyAbsences`, as soon as one more than `max_absences` has been found.

After a refusal the crystal works as before. A reduced crystal keeps the limits, and counts in its own indices. `absence`, which asks about one reflection, has neither limit.

This is what the largest jobs that the defaults allow cost, on one core:

| Job | Time | Memory |
|-|-|-|
| Searching 200 million reflections under 1 operation | 5 s | 3 MB |
| The same under 12, by resolution: a protein of 150, 150 and 300 Å at 0.65 Å | 12 s | 3 MB |
| The same under 48, by indices. That's the most that a primitive cell has | 80 s | 3 MB |
| Listing 5 million absences of rock salt | 3.5 s | 1.25 GB |
| Refusing a longer list of them | 3 s | 0.63 GB |

A list takes about 250 bytes for each absence, so raise `max_absences` only as far as your memory allows. A reflection that isn't absent is tried against every operation. In a centered cell or a supercell at least half are absent, so a long search soon reaches `max_absences`. The exception is a search by indices that leaves out a supercell's absences, such as one with L = 0 in a supercell along c. Under 12,000 operations that takes over 0.1 ms a reflection, so the defaults allow one of hours.

## What's proved
Each proof is about the calls that return. Overflow is checked at run time, and would reach Rust as an error. That a sound crystal is accepted at all is only tested.

- **The group.** A crystal's operations include the identity and every generator, and the product of any two of them. None is listed twice, and each is a product of the generators. Reading a generator from its text is only tested.
- **What's accepted.** Every operation of a new crystal has a rotation of finite order, and keeps the lengths and angles of three edges to within the tolerances. Measuring a length or an angle, and that those edges are the shortest, are only tested.
- **What's refused.** An operation that a refusal blames is a generator or a product of them. If it's called endless, no number of repeats brings back the identity. If it's called a misfit, it changes that length or angle from the one value to the other, which is more than the tolerance. If there are said to be too many lattice points, there are. The other refusals, and the wording of them all, are only tested.
- **Settling.** Every atom is kept, with its label and in its order. Each operation that moved it by no more than `merge_distance` leaves it exactly in place, and none of its other images is that close. An atom with no such near copy isn't moved. That the place is fixed by those operations is checked on every call. That it's the nearest such place, measuring a distance (`moved` included), and reading coordinates from floats are only tested.
- **Copies.** `fill` gives each atom's settled place first, and all of its images, each once and with an operation that puts it there. Each coordinate is at least 0, is less than 1, and is right to 10⁻¹⁴. Every operation takes each copy to a copy.
- **Absences.** `absence`, and `absences` if it answers, report a reflection exactly when one of the group's operations leaves its indices alone and shifts its phase, and they name such an operation. That operation's copy of an atom is out of phase with it by the same amount, wherever the atom is. Centering is blamed whenever it's enough, and otherwise a screw axis or a glide plane, by whether the operation keeps the hand. Both lists are in order, and have no reflection twice. That this rule misses no reflection whose waves always cancel is only tested.
- **Resolution.** If it answers, `absences_to_resolution(d)` lists only true absences whose spacing is at least `d`, and lists every one of those that has |h| ≤ a/d, |k| ≤ b/d and |l| ≤ c/d, with each bound eased by one part in a billion. In exact geometry that's all of them. That step, working out a spacing, and when a resolution is called bad are only tested.
- **Limits.** Unless its resolution is called bad, a list is answered exactly when its search is within `max_reflections` and its length is within `max_absences`. A refusal gives the true limit, and the true size of a search. If both are over, the search is blamed, and no reflection is tried. A crystal and its reduced crystal have the limits that you gave. Measuring a, b and c, the memory that a call takes, and a refusal's words are only tested.
- **The reduced crystal.** Its edges have the same hand. Each atom is at the same place, with the same label. Each operation is carried over and moves every point as it did before, and no other is added. That the reduced edges span just the crystal's lattice is checked on every call. That the cell is Niggli's, and the floats that give its edges, lengths and angles, are only tested.

## What's tested
- **Rounding.** What the default allows for is tried with the worst error in all eight directions, in the largest cell that it covers. That's done for all 32 site symmetries in every orientation, on cubic, hexagonal and two kinds of rhombohedral axes, and for each special position in 24ths of the 16 space groups below.
- **Known answers.** The tests have the orders, Wyckoff multiplicities and reflection conditions of 16 space groups, written from memory of International Tables and not compared with another program. They also have over 2,000 Niggli cells.
- **A plain model.** Generated subgroups in slanted settings are compared with floating-point strains, sites, spacings and structure factors, and with their own reduced cells. Each atom's move is compared too, down to the smallest cell that's allowed. Their lists of absences are asked for with each limit just under, at and far over what's needed.
- **Reading.** Every decimal shift of up to six places is tried.
- **Extremes.** Needles, nearly flat cells and very slanted edges have to work or be refused. The Rust tests run the largest jobs, and share a crystal between threads. `sh slow/largest.sh` runs the one that takes over a minute.
