#!/bin/sh
set -eu

# Builds the crate and runs the Rust caller and its tests. It runs in the package's folder.
stet build --lib rust harvest.stet -o dist/rust
cargo test --offline --quiet --manifest-path hosts/rust/Cargo.toml

printed=$(cargo run --offline --quiet --manifest-path hosts/rust/Cargo.toml)
echo "$printed" | grep -q 'week 1, SellGrain(400): gained'
echo "$printed" | grep -q 'week 1, a due of 8000: cost'
echo "$printed" | grep -q -e '-2400 coins of late fees'
echo "$printed" | grep -q '+20 kg received from relatives'
