#!/bin/sh
# Builds the crate, and runs the Rust controller's tests and README.md's example. It runs in the
# package's folder.
set -e

stet build --lib rust reshuffle.stet -o dist/rust
cargo test --offline --quiet --manifest-path hosts/rust/Cargo.toml

# README.md's first Rust block is the example, and its first text block is what that prints.
block() {
  awk -v fence="\`\`\`$1" 'inside && /^```/ { exit } inside; $0 == fence { inside = 1 }' README.md
}

block rust | diff - hosts/rust/examples/first_pickup.rs
printed=$(cargo run --offline --quiet --manifest-path hosts/rust/Cargo.toml --example first_pickup)
if [ "$printed" != "$(block text)" ]; then
  printf 'README.md should show this output:\n%s\n' "$printed" >&2
  exit 1
fi
