#!/bin/sh
# Uses the package as a new importer would. `stet add` leaves out proofs/found, so a proof that
# needs a long search can pass the gate and still fail here. Run this from the project's top after
# changing a proof or an example in README.md. It takes about four minutes with nothing cached.
set -e

package=$PWD
scratch=$(mktemp -d)
trap 'rm -rf "$scratch"' EXIT

# Prints README.md's block of code that has this number.
readme_block() {
  awk -v wanted="$1" '/^```/ { fences++; next } fences == 2 * wanted - 1' "$package/README.md"
}

stet new "$scratch/importer" tool empty
cd "$scratch/importer"
stet add "$package" video/shelf

# The README's examples print what the README says. Each is followed by a block with its output.
fences=$(grep -c '^```' "$package/README.md")
for block in $(seq 1 2 $((fences / 2))); do
  readme_block $block > src/main.stet
  stet build
  tmp/main > "$scratch/printed"
  readme_block $((block + 1)) | diff - "$scratch/printed"
done

stet prove deps --fresh

# A caller can prove that its use of all six calls never panics.
cat > src/main.stet <<'STET'
import video/shelf { Catalog, Rotation, Rules, Video }

fn main() {
  claim never panics

  catalog = Catalog.new([Video { id: 1, creator: 1, category: 1 }])
  rules = Rules { size: 1, per_creator: 1, newcomer_slots: 1, pin: 1 }
  picks = catalog.fill(rules, Set())
  Console.print("{picks.size} {catalog.scores()} {catalog.explain(0).total()}")
  Console.print("{Rotation.new(Frozen.of(catalog), rules, 1).fill(0, Set()).size}")
}
STET
stet prove --fresh
