#!/bin/sh
# Runs README's first example as it's shown, and then with the later ones pasted in where README
# says. It runs in the package's folder.
set -eu

readme=$PWD/README.md
program=$(mktemp -d)
trap 'rm -rf "$program"' EXIT
stet build --lib rust giftplan.stet -o "$program/dist/rust"
cd "$program"

mkdir src
cat > Cargo.toml <<'END'
[package]
name = "readme"
version = "0.1.0"
edition = "2021"

[dependencies]
stet_giftplan = { path = "dist/rust" }
END

awk '
  /^```rust$/ { file = examples++ ? "later.rs" : "first.rs"; next }
  /^```text$/ { file = "expected.txt"; next }
  /^```$/ { file = "" }
  file { print > file }
' "$readme"

run() {
  cargo run --offline --quiet > printed.txt
  diff expected.txt printed.txt
}

cp first.rs src/main.rs
run

sed '/Ok(())/,$d' first.rs > src/main.rs
cat later.rs >> src/main.rs
sed -n '/Ok(())/,$p' first.rs >> src/main.rs
run
