[package]
name = "console"
version = "0.1.0"
edition = "2021"

[dependencies]
stet_dimmer = { path = "../../dist/rust" }
