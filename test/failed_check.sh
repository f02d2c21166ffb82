#!/bin/sh
# Shows what a Rust caller gets if a plan fails the check. No input brings that about, so this
# builds a copy of the library whose search is broken. It runs in the package's folder.
set -eu

copy=$(mktemp -d)
trap 'rm -rf "$copy"' EXIT
mkdir "$copy/hosts" "$copy/hosts/rust"
cp -R ./*.stet proofs "$copy"
cp -R hosts/rust/Cargo.* hosts/rust/src hosts/rust/tests "$copy/hosts/rust"
cd "$copy"

cat > search.stet <<'END'
// Spends no gift. That's a valid plan, but seldom the cheapest.

import ./books { Books }
import ./certificate { Certificate }
import ./funding { Funding }
import ./heights { Heights }
import ./plan { Plan }

pub fn best_plan(books: Books) -> (Plan, Certificate) {
  (Funding(books).to_plan(books), Heights(books.gifts.size, books.expenses.size).certificate())
}
END

stet build --lib rust giftplan.stet -o dist/rust
cargo test --offline --quiet --manifest-path hosts/rust/Cargo.toml --test calls -- --ignored
