#!/bin/sh
set -eu

# Builds the crate and runs the Rust caller's tests. It runs in the package's folder.
stet build --lib rust harvest.stet -o dist/rust
cargo test --offline --quiet --manifest-path hosts/rust/Cargo.toml
