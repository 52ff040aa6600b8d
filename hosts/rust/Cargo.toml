[package]
name = "hedge"
version = "0.1.0"
edition = "2021"

[dependencies]
stet_onsets = { path = "../../dist/rust" }
