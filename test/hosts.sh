#!/bin/sh
# Builds the crate, and runs the Rust controller's tests. It runs in the package's folder.
set -e

stet build --lib rust reshuffle.stet -o dist/rust
cargo test --offline --quiet --manifest-path hosts/rust/Cargo.toml
