[package]
name = "controller"
version = "0.1.0"
edition = "2021"

[dependencies]
stet_reshuffle = { path = "../../dist/rust" }
