//! A small caller, which prints what a viewer would draw for rutile.
use std::{error::Error, process::ExitCode};
use stet_crystal::{Atom, Breach, Cell, Crystal, Options};

fn show() -> Result<(), Box<dyn Error>> {
    let cell = Cell { a: 4.594, b: 4.594, c: 2.959, alpha: 90.0, beta: 90.0, gamma: 90.0 };
    let generators = ["-y+1/2, x+1/2, z+1/2", "-x+1/2, y+1/2, -z+1/2", "-x, -y, -z"];
    let atoms = [
        Atom { label: "Ti".into(), position: [0.0, 0.0, 0.0] },
        Atom { label: "O".into(), position: [0.305, 0.3048, 0.0] },
    ];
    let crystal = Crystal::new(&cell, &generators.map(String::from), &atoms, &Options::default())?;

    println!("Operations");
    for operation in crystal.operations()? {
        println!("  {operation}");
    }

    println!("Atoms");
    for orbit in crystal.fill()? {
        for site in orbit.sites {
            let [x, y, z] = site.position;
            println!("  {:2} {x:.4} {y:.4} {z:.4}  by {}", orbit.label, site.operation);
        }
    }

    let Cell { a, b, c, alpha, beta, gamma } = crystal.reduced_cell()?.cell;
    println!("Reduced cell\n  {a:.3} {b:.3} {c:.3} Å, {alpha:.2}° {beta:.2}° {gamma:.2}°");

    println!("Reflection conditions");
    for family in crystal.conditions()? {
        let members: Vec<String> = family.members.iter().map(ToString::to_string).collect();
        println!("  {}{}", members.join("; "), if family.is_implied { "  (implied)" } else { "" });
    }
    if let Some(Breach { condition, failed_test }) = crystal.broken_condition(&[1, 0, 0])? {
        let (class, operation) = (condition.class, &failed_test.operation);
        println!("  (1 0 0) first fails {failed_test} in {class}, because of {operation}");
    }

    println!("Absences to 1.5 Å, with equivalents merged");
    for absence in crystal.merged_absences_to_resolution(1.5)? {
        println!("  {absence}");
    }
    Ok(())
}

fn main() -> ExitCode {
    match show() {
        Ok(()) => ExitCode::SUCCESS,
        Err(error) => {
            eprintln!("{error}");
            ExitCode::FAILURE
        }
    }
}
