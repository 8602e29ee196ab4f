#!/bin/sh
# Runs the Rust tests that take too long for the gate. Run it in the package's folder.
set -eu

stet build --lib rust crystal.stet -o dist/rust
export CARGO_TARGET_DIR=dist/target
cargo test --offline --quiet --manifest-path hosts/rust/Cargo.toml --test large -- --ignored --nocapture
