[package]
name = "hedge"
version = "0.1.0"
edition = "2021"

[dependencies]
stet_onsets = { path = "../../dist/onsets" }
stet_rescan = { path = "../../dist/rescan" }
