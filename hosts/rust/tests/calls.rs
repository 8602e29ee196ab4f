//! Calls the built library as a viewer would.
use stet_crystal::{
    stet, Atom, Cause, Cell, Crystal, Distortion, Options, ReflectionClass, Refusal, STEPS_PER_EDGE,
};

fn boxed(a: f64, b: f64, c: f64) -> Cell {
    Cell { a, b, c, alpha: 90.0, beta: 90.0, gamma: 90.0 }
}

fn grow(
    cell: Cell,
    generators: &[&str],
    positions: &[[f64; 3]],
) -> Result<Crystal, stet::Error<Refusal>> {
    let generators: Vec<String> = generators.iter().map(|text| text.to_string()).collect();
    let atoms: Vec<Atom> =
        positions.iter().map(|&position| Atom { label: "X".into(), position }).collect();
    Crystal::new(&cell, &generators, &atoms, &Options::default())
}

#[test]
fn an_operation_arrives_as_numbers_and_as_text() {
    let operations =
        grow(boxed(5.0, 6.0, 7.0), &["-X,1/2+Y,-Z"], &[]).unwrap().operations().unwrap();
    assert_eq!(operations.len(), 2);
    assert_eq!(operations[1].rotation, [[-1, 0, 0], [0, 1, 0], [0, 0, -1]]);
    assert_eq!(operations[1].shift, [0, STEPS_PER_EDGE / 2, 0]);
    assert_eq!(operations[1].to_string(), "-x, y+1/2, -z");
}

#[test]
fn a_refusal_arrives_as_a_case_and_as_an_explanation() {
    let error = grow(boxed(5.0, 5.2, 7.0), &["-y,x,z"], &[]).unwrap_err();
    assert_eq!(
        error.to_string(),
        "(-y, x, z) doesn't fit the cell: it would change the length of a from 5 Å to 5.2 Å"
    );
    assert!(matches!(
        error,
        stet::Error::Failed(Refusal::Misfit { distortion: Distortion::Length { .. }, .. })
    ));
}

#[test]
fn a_tolerance_that_is_not_a_number_is_rejected() {
    let options = Options { length_tolerance: f64::NAN, ..Options::default() };
    let result = Crystal::new(&boxed(5.0, 6.0, 7.0), &[], &[], &options);
    assert!(matches!(result, Err(stet::Error::Call(_))));
}

#[test]
fn an_atom_that_is_nearly_on_a_mirror_appears_once() {
    let crystal = grow(boxed(5.0, 6.0, 7.0), &["x,-y,z"], &[[0.1, 0.499, 0.3]]).unwrap();
    let orbits = crystal.fill().unwrap();
    assert_eq!(orbits[0].sites.len(), 1);
    assert_eq!(orbits[0].sites[0].position, [0.1, 0.5, 0.3]);
    assert!((orbits[0].moved - 0.006).abs() < 1e-9);
}

#[test]
fn an_absence_arrives_with_its_operation() {
    let crystal = grow(boxed(5.0, 6.0, 7.0), &["-x,y+1/2,-z"], &[]).unwrap();
    let absences = crystal.absences(&[2, 2, 2]).unwrap();
    let reflections: Vec<_> = absences.iter().map(|absence| absence.reflection).collect();
    assert_eq!(reflections, [[0, -1, 0], [0, 1, 0]]);
    assert_eq!(absences[0].cause, Cause::ScrewAxis);
    assert_eq!(absences[0].operation.to_string(), "-x, y+1/2, -z");
    assert_eq!(crystal.absence(&[0, 2, 0]).unwrap(), None);
}

#[test]
fn a_merged_list_arrives_like_any_other() {
    let generators = ["-y+1/2,x+1/2,z+3/4", "y,x,-z"];
    let lysozyme = grow(boxed(79.1, 79.1, 37.9), &generators, &[]).unwrap();
    let expected = [[0, 0, 1], [0, 0, 2], [0, 0, 3], [1, 0, 0], [3, 0, 0], [5, 0, 0]]
        .map(|reflection| lysozyme.absence(&reflection).unwrap().unwrap());
    assert_eq!(lysozyme.merged_absences_to_resolution(12.0).unwrap(), expected);
    assert_eq!(lysozyme.merged_absences(&[6, 6, 3]).unwrap(), expected);
    assert!(matches!(
        lysozyme.merged_absences_to_resolution(0.0),
        Err(stet::Error::Failed(Refusal::BadResolution { .. }))
    ));
}

#[test]
fn a_condition_arrives_as_numbers_and_as_text() {
    let crystal = grow(boxed(5.0, 6.0, 7.0), &["-x,y+1/2,-z+1/2", "-x,-y,-z"], &[]).unwrap();
    let families = crystal.conditions().unwrap();
    assert_eq!(families.len(), 2);
    let (zone, row) = (&families[0].members[0], &families[1].members[0]);
    assert_eq!(zone.to_string(), "h0l: l=2n");
    assert_eq!(zone.class, ReflectionClass::Zone { axis: [0, 1, 0] });
    assert_eq!((zone.tests[0].coefficients, zone.tests[0].divisor), ([0, 0, 1], 2));
    assert_eq!(zone.tests[0].cause, Cause::GlidePlane);
    assert_eq!(zone.tests[0].operation.to_string(), "x, -y+1/2, z+1/2");
    assert_eq!(row.class, ReflectionClass::Row { first: [0, 1, 0] });
    assert!(!families[1].is_implied);

    let breach = crystal.broken_condition(&[0, 99_999, 0]).unwrap().unwrap();
    assert_eq!(&breach.condition, row);
    assert_eq!(breach.failed_test.to_string(), "k=2n");
    assert_eq!(crystal.broken_condition(&[1, 1, 1]).unwrap(), None);
}

#[test]
fn an_index_out_of_range_is_rejected_and_the_crystal_still_works() {
    let crystal = grow(boxed(5.0, 6.0, 7.0), &["-x,y+1/2,-z"], &[]).unwrap();
    assert!(crystal.absence(&[0, i64::MAX, 0]).is_err());
    assert!(crystal.broken_condition(&[0, i64::MAX, 0]).is_err());
    assert!(crystal.absences(&[1, -1, 1]).is_err());
    assert!(crystal.merged_absences(&[1, -1, 1]).is_err());
    assert!(crystal.absence(&[0, 99_999, 0]).unwrap().is_some());
}

#[test]
fn a_limit_under_one_is_rejected() {
    for options in [
        Options { max_reflections: 0, ..Options::default() },
        Options { max_absences: 0, ..Options::default() },
    ] {
        let result = Crystal::new(&boxed(5.0, 6.0, 7.0), &[], &[], &options);
        assert!(matches!(result, Err(stet::Error::Call(_))));
    }
}

#[test]
fn the_memory_that_a_refused_list_takes_is_bounded_by_its_limit() {
    let options = Options { max_reflections: i64::MAX, max_absences: 1000, ..Options::default() };
    let generators = ["x+1/2,y+1/2,z".to_string()];
    let crystal = Crystal::new(&boxed(5.0, 6.0, 7.0), &generators, &[], &options).unwrap();
    assert!(matches!(
        stet::Limits::new().memory(1 << 20).run(|| crystal.absences(&[100_000; 3])),
        Err(stet::Error::Failed(Refusal::TooManyAbsences { limit: 1000 }))
    ));
}

#[test]
fn a_merged_list_takes_no_memory_for_the_equivalents_that_it_leaves_out() {
    let generators = ["-y,x,z", "z,x,y", "-x,-y,-z", "x,y+1/2,z+1/2"];
    let salt = grow(boxed(5.64, 5.64, 5.64), &generators, &[]).unwrap();
    let megabyte = || stet::Limits::new().memory(1 << 20);
    assert!(megabyte().run(|| salt.merged_absences(&[20; 3])).is_ok());
    assert!(megabyte().run(|| salt.absences(&[20; 3])).is_err());
}

#[test]
fn the_reduced_crystal_outlives_the_one_that_it_came_from() {
    let generators = ["-y,x,z", "z,x,y", "-x,-y,-z", "x,y+1/2,z+1/2"];
    let salt = grow(boxed(5.64, 5.64, 5.64), &generators, &[[0.0; 3], [0.5; 3]]).unwrap();
    let reduced = salt.reduced().unwrap();
    drop(salt);
    assert_eq!(reduced.operations().unwrap().len(), 48);
    assert!((reduced.cell().unwrap().alpha - 60.0).abs() < 1e-9);
    assert!(reduced.fill().unwrap().iter().all(|orbit| orbit.sites.len() == 1));
}

#[test]
fn threads_that_share_a_crystal_get_the_same_answers() {
    let generators = ["-y,x,z", "z,x,y", "-x,-y,-z", "x,y+1/2,z+1/2"];
    let salt = grow(boxed(5.64, 5.64, 5.64), &generators, &[[0.0; 3], [0.5; 3]]).unwrap();
    let answers = || {
        let reduced = salt.reduced().unwrap();
        let absences = (salt.absences(&[4; 3]).unwrap(), salt.conditions().unwrap());
        let merged = salt.merged_absences(&[4; 3]).unwrap();
        (salt.fill().unwrap(), reduced.fill().unwrap(), absences, merged)
    };
    let alone = answers();
    std::thread::scope(|scope| {
        for _ in 0..4 {
            scope.spawn(|| (0..20).for_each(|_| assert_eq!(answers(), alone)));
        }
    });
}
