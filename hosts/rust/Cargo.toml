[package]
name = "until-the-next-harvest"
version = "0.1.0"
edition = "2021"

[dependencies]
stet_harvest = { path = "../../dist/rust" }
