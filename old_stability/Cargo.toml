[package]
name = "old_stability"
version = "1.0.0"
edition = "2024"
