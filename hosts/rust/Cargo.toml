[package]
name = "treasurer"
version = "0.1.0"
edition = "2021"

[dependencies]
stet_giftplan = { path = "../../dist/rust" }
