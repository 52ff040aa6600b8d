# onsets

Detects the onsets of bird calls in a field recorder's stream. It's a Stet library for Rust programs.
