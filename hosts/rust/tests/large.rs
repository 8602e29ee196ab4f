//! Runs the largest jobs that a viewer is likely to have. Add `-- --nocapture` to see their times.
use std::time::{Duration, Instant};
use stet_crystal::{stet, Atom, Cell, Crystal, Family, Options, Refusal};

const CUBIC: [&str; 3] = ["-y,x,z", "z,x,y", "-x,-y,-z"];

fn timed<T>(what: &str, job: impl FnOnce() -> T) -> T {
    let start = Instant::now();
    let result = job();
    println!("{what}: {:.0?}", start.elapsed());
    result
}

fn scattered(n: usize) -> [f64; 3] {
    [2.0, 3.0, 5.0].map(|square: f64| (n as f64 * square.sqrt()).fract())
}

/// The distance to the nearest mirror of Fm-3m, as a share of the edge. Every special position is on one.
fn distance_to_mirror([x, y, z]: [f64; 3]) -> f64 {
    let to_half = |t: f64| (t - (2.0 * t).round() / 2.0).abs();
    let diagonal = [x + y, x - y, x + z, x - z, y + z, y - z].map(|t| to_half(t) / 2f64.sqrt());
    [x, y, z].map(to_half).into_iter().chain(diagonal).fold(f64::INFINITY, f64::min)
}

fn cube(edge: f64, centering: &str, atom_count: usize) -> Crystal {
    let cell = Cell { a: edge, b: edge, c: edge, alpha: 90.0, beta: 90.0, gamma: 90.0 };
    let generators: Vec<String> = CUBIC.into_iter().chain([centering]).map(String::from).collect();
    let atoms: Vec<Atom> =
        (0..atom_count).map(|n| Atom { label: format!("C{n}"), position: scattered(n) }).collect();
    Crystal::new(&cell, &generators, &atoms, &Options::default()).unwrap()
}

#[test]
fn ten_thousand_atoms_under_192_operations() {
    let crystal = timed("settling 10,000 atoms", || cube(300.0, "x,y+1/2,z+1/2", 10_000));
    let orbits = timed("filling their cell", || crystal.fill().unwrap());
    assert_eq!(orbits.len(), 10_000);
    for (n, orbit) in orbits.iter().enumerate() {
        assert_eq!(192 % orbit.sites.len(), 0);
        assert_eq!(orbit.sites.len() == 192, 300.0 * distance_to_mirror(scattered(n)) > 0.15);
    }
}

#[test]
fn the_largest_supercell_that_the_defaults_allow() {
    let crystal = timed("closing 24,576 operations", || cube(80.0, "x+1/8,y,z", 10));
    assert_eq!(crystal.operations().unwrap().len(), 48 * 512);
    let reduced = timed("reducing them", || crystal.reduced().unwrap());
    assert!((reduced.cell().unwrap().a - 10.0).abs() < 1e-9);
    let absences = timed("listing their absences", || crystal.absences(&[24; 3]).unwrap());
    assert_eq!(absences.len(), 49usize.pow(3) - 7usize.pow(3));
}

fn within_a_second<T>(what: &str, job: impl FnOnce() -> T) -> T {
    let start = Instant::now();
    let result = timed(what, job);
    assert!(start.elapsed() < Duration::from_secs(1));
    result
}

fn first_members(families: &[Family]) -> Vec<String> {
    families.iter().map(|family| family.members[0].to_string()).collect()
}

/// P6cc on axes where no indices can name any of its six zones, in a supercell along c. Choosing
/// the tests of such a zone takes longest, and more so the larger their divisors are.
fn slanted_needle(lattice_points: i64) -> Crystal {
    let (a, b, c) = (5.0 * 39f64.sqrt(), 5.0 * 79f64.sqrt(), 2.0 * lattice_points as f64);
    let gamma = (55.5 / (39.0 * 79f64).sqrt()).acos().to_degrees();
    let cell = Cell { a, b, c, alpha: 90.0, beta: 90.0, gamma };
    let generators =
        ["-55x-79y,39x+56y,z".to_string(), format!("35x+51y,-24x-35y,z+1/{}", 2 * lattice_points)];
    let options = Options { max_lattice_points: lattice_points, ..Options::default() };
    Crystal::new(&cell, &generators, &[], &options).unwrap()
}

#[test]
fn conditions_take_under_a_second_in_the_largest_supercells_that_the_defaults_allow() {
    let needle = ["hkl: l=504n", "hkl with 3h-2k=0: l=1008n", "hkl with 4h-3k=0: l=1008n"];
    for (crystal, expected) in [
        (cube(32.0, "x+1/8,y,z", 0), &["hkl: h=8n, k=8n, l=8n"][..]),
        (slanted_needle(504), &needle),
    ] {
        let families =
            within_a_second("a supercell's conditions", || crystal.conditions().unwrap());
        assert_eq!(first_members(&families), expected);
        let breach =
            within_a_second("one reflection", || crystal.broken_condition(&[0, 0, 1]).unwrap());
        assert_eq!(breach.unwrap().condition, families[0].members[0]);
    }
}

#[test]
#[ignore = "it takes half a minute, so slow/largest.sh runs it"]
fn the_slowest_conditions_that_any_limit_allows() {
    let crystal = slanted_needle(10_000);
    let families = timed("conditions with 10,000 lattice points", || crystal.conditions().unwrap());
    assert_eq!(first_members(&families)[..2], ["hkl: l=10000n", "hkl with 3h-2k=0: l=20000n"]);
}

#[test]
fn a_million_reflections() {
    let crystal = cube(100.0, "x+1/2,y+1/2,z+1/2", 0);
    let absences = timed("a million reflections", || crystal.absences(&[50; 3]).unwrap());
    assert_eq!(absences.len(), (101usize.pow(3) + 1) / 2 - 1);
}

#[test]
fn a_protein_still_answers_after_a_slipped_decimal_point() {
    let cell = Cell { a: 150.0, b: 150.0, c: 300.0, alpha: 90.0, beta: 90.0, gamma: 120.0 };
    let generators = ["x-y,x,z+1/6", "y,x,-z+1/3"].map(String::from);
    let protein = Crystal::new(&cell, &generators, &[], &Options::default()).unwrap();
    assert!(matches!(
        timed("refusing 0.15 Å", || protein.absences_to_resolution(0.15)),
        Err(stet::Error::Failed(Refusal::TooManyReflections {
            size: 16_020_008_001,
            limit: 200_000_000
        }))
    ));
    let absences = timed("listing 1.5 Å", || protein.absences_to_resolution(1.5).unwrap());
    assert_eq!(absences.len(), 334);
}

#[test]
fn a_list_of_nine_million_is_refused_and_the_crystal_still_works() {
    let salt = cube(5.64, "x,y+1/2,z+1/2", 0);
    assert!(matches!(
        timed("refusing 0.04 Å", || salt.absences_to_resolution(0.04)),
        Err(stet::Error::Failed(Refusal::TooManyAbsences { limit: 5_000_000 }))
    ));
    assert_eq!(salt.absences_to_resolution(0.8).unwrap().len(), 1080);
}

#[test]
fn nearly_the_longest_list_that_the_defaults_allow() {
    let salt = cube(5.64, "x,y+1/2,z+1/2", 0);
    let absences = timed("five million absences", || salt.absences(&[93, 93, 94]).unwrap());
    let (all_even, all_odd) = (93 * 93 * 95, 94 * 94 * 94);
    assert_eq!(absences.len(), 187 * 187 * 189 - all_even - all_odd);
}

#[test]
#[ignore = "it takes over a minute, so slow/largest.sh runs it"]
fn nearly_the_largest_search_that_the_defaults_allow() {
    // No reflection is absent, so each one is tried against all 48 operations.
    let crystal = cube(100.0, "x,y,z", 0);
    let absences = timed("199.5 million reflections", || crystal.absences(&[291, 292, 292]));
    assert!(absences.unwrap().is_empty());
    assert!(matches!(
        crystal.absences(&[292; 3]),
        Err(stet::Error::Failed(Refusal::TooManyReflections { size: 200_201_625, .. }))
    ));
}

/// The number of ways to choose h ≥ k ≥ l from this many values, which is a cube's sets of equivalents.
fn cubic_sets(values: usize) -> usize {
    values * (values + 1) * (values + 2) / 6
}

#[test]
fn a_list_that_is_too_long_is_given_once_it_is_merged() {
    // Unmerged, it would have 6.1 million absences.
    let salt = cube(5.64, "x,y+1/2,z+1/2", 0);
    let merged = timed("merging six million", || salt.merged_absences(&[100; 3]).unwrap());
    let (all_even, all_odd) = (cubic_sets(51), cubic_sets(50));
    assert_eq!(merged.len(), cubic_sets(101) - all_even - all_odd);
}

#[test]
#[ignore = "it takes a gigabyte, so slow/largest.sh runs it"]
fn nearly_the_largest_merged_searches_that_the_defaults_allow() {
    for (centering, allowed) in [("x,y,z", cubic_sets(292)), ("x+1/8,y,z", cubic_sets(37))] {
        let crystal = cube(100.0, centering, 0);
        let what = format!("merging 198 million reflections with {centering}");
        let merged = timed(&what, || crystal.merged_absences(&[291; 3]).unwrap());
        assert_eq!(merged.len(), cubic_sets(292) - allowed);
    }
}

#[test]
fn a_supercell_is_made_again_from_its_saved_operations() {
    let crystal = cube(28.2, "x,y+1/10,z+1/10", 0);
    let (cell, operations) = (crystal.cell().unwrap(), crystal.operations().unwrap());
    assert_eq!(operations.len(), 24_000);

    let saved: Vec<String> = operations.iter().map(|op| op.to_string()).collect();
    let start = Instant::now();
    let again =
        timed("24,000 generators", || Crystal::new(&cell, &saved, &[], &Options::default()));
    assert!(start.elapsed() < Duration::from_secs(2));
    assert_eq!(again.unwrap().operations().unwrap(), operations);
}
