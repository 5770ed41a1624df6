#!/bin/sh
# Runs README.md's example as a user would, and compares what it prints with what README.md shows.
# It runs in the package's folder.
set -eu

block() { sed -n "/^\`\`\`$1\$/,/^\`\`\`\$/p" README.md | sed '1d;$d'; }

console=tmp/readme
mkdir -p $console/src
stet build --lib rust dimmer.stet -o $console/dist/rust
block rust >$console/src/main.rs
cat >$console/Cargo.toml <<'END'
[package]
name = "readme"
version = "0.1.0"
edition = "2021"

[dependencies]
stet_dimmer = { path = "dist/rust" }
END

cargo run --offline --quiet --manifest-path $console/Cargo.toml >$console/printed.txt
block text | diff - $console/printed.txt
