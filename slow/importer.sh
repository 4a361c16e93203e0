#!/bin/sh
# Uses the package as a new importer would. `stet add` leaves out proofs/found, so a proof that
# needs a long search can pass the gate and still fail here. Run this from the project's top after
# changing a proof. It takes about four minutes with nothing cached.
set -e

package=$PWD
scratch=$(mktemp -d)
trap 'rm -rf "$scratch"' EXIT

# Prints README.md's first block of code, or its second.
readme_block() {
  awk -v wanted="$1" '/^```/ { fences++; next } fences == 2 * wanted - 1' "$package/README.md"
}

stet new "$scratch/importer" tool empty
cd "$scratch/importer"
stet add "$package" video/shelf

# The README's example prints what the README says.
readme_block 1 > src/main.stet
stet build
tmp/main > "$scratch/printed"
readme_block 2 | diff - "$scratch/printed"

stet prove deps --fresh

# A caller can prove that its use of all four calls never panics.
cat > src/main.stet <<'STET'
import video/shelf { Catalog, Rules, Video }

fn main() {
  claim never panics

  catalog = Catalog.new([Video { id: 1, creator: 1, category: 1 }])
  picks = catalog.fill(Rules { size: 1, per_creator: 1, newcomer_slots: 1 }, Set())
  Console.print("{picks.size} {catalog.scores()} {catalog.explain(0).total()}")
}
STET
stet prove --fresh
