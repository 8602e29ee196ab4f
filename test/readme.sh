#!/bin/sh
# Runs the first example in README.md, and compares its output with what's shown there. It runs in
# the package's folder.
set -eu

# Prints the first block of README.md that's in this language.
block() {
  awk -v fence="\`\`\`$1" '$0 == fence { inside = 1; next } inside && /^```/ { exit } inside' README.md
}

example=tmp/readme
mkdir -p "$example/src"
stet build --lib rust crystal.stet -o "$example/dist/rust"
block rust > "$example/src/main.rs"
cat > "$example/Cargo.toml" <<'END'
[package]
name = "example"
version = "0.1.0"
edition = "2021"

[dependencies]
stet_crystal = { path = "dist/rust" }
END

cargo run --offline --quiet --manifest-path "$example/Cargo.toml" > "$example/printed"
block text | diff - "$example/printed"
