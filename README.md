# crystal

A library for Rust programs that grows a few symmetry operations and atoms into a full unit cell, finds its reduced cell, and explains which diffraction reflections must be missing. It uses no space group tables, so any setting and any origin will do.

## Using it
Build the crate, and add `stet_crystal = { path = "dist/rust" }` to your dependencies:

    stet release crystal.stet --lib rust -o dist/rust

```rust
use stet_crystal::{Atom, Cell, Crystal, Options};

fn main() -> Result<(), Box<dyn std::error::Error>> {
    let cell = Cell { a: 5.1, b: 6.2, c: 7.3, alpha: 90.0, beta: 104.0, gamma: 90.0 };
    let generators = ["-x, y+1/2, -z", "-x, -y, -z"].map(String::from);
    let atoms = [Atom { label: "S".into(), position: [0.12, 0.2499, 0.34] }];
    let crystal = Crystal::new(&cell, &generators, &atoms, &Options::default())?;

    for site in &crystal.fill()?[0].sites {
        println!("{:?}", site.position);
    }
    if let Some(absence) = crystal.absence(&[0, 1, 0])? {
        println!("{absence}");
    }
    Ok(())
}
```
```text
[0.12, 0.25, 0.34]
[0.88, 0.75, 0.66]
(0 1 0) is absent: the screw axis (-x, y+1/2, -z) puts each atom's copy 1/2 of a wave out of phase, so their waves cancel
```

| Call | What it gives |
|-|-|
| `Crystal::new` | A crystal, or a `Refusal` that prints as an explanation |
| `operations()` | The whole group, centering included |
| `fill()` | Each atom's sites, the operation behind each, and how far the atom was moved to put it on its mirror or axis |
| `reduced_cell()` | The primitive Niggli cell, and the matrices to it and back |
| `reduced()` | The same crystal in that cell, with its atoms and operations carried over |
| `absence(&[h, k, l])` | The operation that forces a reflection to be absent, if one does |
| `absences(&[h, k, l])` | Every absence with indices within plus or minus these |
| `absences_to_resolution(d)` | Every absence whose spacing is at least `d` Å |

hosts/rust has a longer caller and its tests. With the crate built, run it by `cargo run --manifest-path hosts/rust/Cargo.toml`.

Lengths are in ångströms, angles in degrees and positions in fractional coordinates. `Options` has:

| Option | Default | Meaning |
|-|-|-|
| `merge_distance` | 0.3 Å | Copies of an atom that are this close are one atom. Lower it for a split site, or raise it for coarse rounding |
| `length_tolerance` | 0.001 | The share by which an operation may change a length and still fit the cell |
| `angle_tolerance` | 0.1° | The same for an angle |
| `max_lattice_points` | 512 | The largest supercell. It can be raised to 10,000 |

An atom that's typed within half of `merge_distance` of its mirror, axis or center is put on it. So the default allows for rounding to two decimal places if the cell's longest diagonal is under 30 Å, as in a cube of 17 Å, and to three if it's under 300 Å. In a larger cell, type another place, or raise `merge_distance` to over a hundredth of that diagonal for two places, or a thousandth for three. A coordinate that's cut short, such as 0.66 for 2/3, can be twice as far out.

Filling a cell with two million sites takes about 0.4 s, and so does searching a million reflections. A list of absences has no limit on its size, so check a resolution that a person typed before you ask for it.

## What's proved
- **The group.** A crystal's operations include the identity and every generator, and the product of any two of them. None is listed twice, and each is a product of the generators.
- **Absences.** `absence` and `absences` report a reflection exactly when one of the group's operations leaves its indices alone and shifts its phase, and they name such an operation. That operation's copy of an atom is out of phase with it by the same amount, wherever the atom is. `absences_to_resolution` reports no false absence either.
- **Copies.** Once an atom's place is settled, its copies are all of its images, each once, and every operation takes each copy to a copy. This is proved of the exact coordinates, before `fill` turns them into floats.

## What's only tested
- Reading operations, refusing those that don't fit or never close, and accepting those that do.
- Settling a rounded atom on the right mirror or axis. That no other image of it is within `merge_distance` is checked on every call.
- The reduced cell, and carrying atoms and operations into it.
- Which reflections are within a resolution, the order of a list, and whether an operation is called centering, a screw axis or a glide plane.

The tests have the orders, Wyckoff multiplicities and reflection conditions of 16 space groups, written from memory of International Tables and not compared with another program. They also have over 2,000 Niggli cells, and compare generated subgroups in slanted settings with plain floating-point structure factors. Overflow is checked at run time, and would reach Rust as an error.
