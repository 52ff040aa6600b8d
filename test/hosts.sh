#!/bin/sh
# Builds the two crates, and runs the Rust caller and its tests. It runs in the package's folder.
set -eu

stet release --lib rust onsets.stet -o dist/onsets
stet release --lib rust rescan.stet -o dist/rescan

# Only a lent call is sure to reach the library without touching the heap on the way.
for call in Detector.feed Clipper.feed Clipper.pending; do
  grep -qx "lending of $call" dist/onsets/stet_interface.txt
done

cargo test --offline --quiet --release --manifest-path hosts/rust/Cargo.toml

hedge() { cargo run --offline --quiet --release --manifest-path hosts/rust/Cargo.toml -- "$@"; }

live=$(hedge demo | hedge listen 48000 3000-5000)
echo "$live"
test "$(echo "$live" | wc -l)" -eq 3

hedge demo dist/demo.wav
test "$(hedge rescan dist/demo.wav 3000-5000)" = "$live"

clips=$(hedge demo | hedge listen --clips 48000 3000-5000)
echo "$clips"
test "$(echo "$clips" | wc -l)" -eq 3
test "$(hedge rescan --clips dist/demo.wav 3000-5000)" = "$clips"

# README.md shows these two examples whole, with every line that they print.
sed -n '/^```rust$/,/^```$/p' README.md | grep -v '^```' > dist/shown.rs
cat hosts/rust/examples/recorder.rs hosts/rust/examples/desk.rs | diff - dist/shown.rs
for example in recorder desk; do
  printed=$(cargo run --offline --quiet --release --manifest-path hosts/rust/Cargo.toml --example $example)
  echo "$printed" | while read -r line; do grep -xF "    $line" README.md; done
done
