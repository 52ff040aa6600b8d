#!/bin/sh
# Builds the crate, and runs the Rust caller and its tests. It runs in the package's folder.
set -eu

# Only a release passes blocks to the library without copying them.
stet release --lib rust onsets.stet -o dist/rust
cargo test --offline --quiet --release --manifest-path hosts/rust/Cargo.toml

hedge() { cargo run --offline --quiet --release --manifest-path hosts/rust/Cargo.toml -- "$@"; }

live=$(hedge demo | hedge listen 48000 3000-5000)
echo "$live"
test "$(echo "$live" | wc -l)" -eq 3
