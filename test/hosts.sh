#!/bin/sh
# Builds the crate, and runs the Rust console's demo and tests. It runs in the package's folder.
set -eu

export CARGO_TARGET_DIR=dist/target
stet build --lib rust dimmer.stet -o dist/rust

cargo run --offline --quiet --manifest-path hosts/rust/Cargo.toml >dist/demo.txt
diff - dist/demo.txt <<'END'
batch 1: Committed
  pack 1: Committed, showing [128, 0]
  pack 2: Committed, showing [128, 0]
  pack 3: Committed, showing [128, 0]
batch 2: Aborted { missed: {3} }
  pack 1: RolledBack, showing [128, 0]
  pack 2: RolledBack, showing [128, 0]
  pack 3: Uncertain, showing [128, 0]
batch 3: Committed
  pack 1: Committed, showing [128, 255]
  pack 2: Committed, showing [128, 255]
  pack 3: Committed, showing [128, 255]
pack 3 dies
batch 4: Aborted { missed: {3} }
  pack 1: RolledBack, showing [128, 255]
  pack 2: RolledBack, showing [128, 255]
  pack 3: Uncertain, showing [128, 255]
batch 5: Aborted { missed: {3} }
  pack 1: RolledBack, showing [128, 255]
  pack 2: RolledBack, showing [128, 255]
  pack 3: Uncertain, showing [128, 255]
  pack 3 is now aside
batch 6: Committed
  pack 1: Committed, showing [0, 255]
  pack 2: Committed, showing [0, 255]
  pack 3: Uncertain (skipped), showing [128, 255]
aside: {3}, in doubt: {3}
pack 3 is repaired
batch 7: catch-up
  pack 3: CaughtUp, showing [0, 255]
aside: {}, in doubt: {}
batch 8: Committed
  pack 1: Committed, showing [0, 64]
  pack 2: Committed, showing [0, 64]
  pack 3: Committed, showing [0, 64]
END

cargo test --offline --quiet --manifest-path hosts/rust/Cargo.toml
