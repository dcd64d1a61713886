[package]
name = "gateway"
version = "0.1.0"
edition = "2021"

[dependencies]
stet_rescale = { path = "../../dist/rust" }
