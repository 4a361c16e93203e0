#!/bin/sh
# Checks that `fill` scores at most 1% of a likely catalog's million videos. A shelf is the same
# when it scores them all, so no proof or other test would notice. This counts calls and not time,
# so the machine's speed and load don't matter.
set -e

# The profiler also leaves this file, which would change later builds.
trap 'rm -f tests/programs/one_shelf.counts' EXIT

# No newcomer reaches the second minimum, so the search for them has to know when to stop.
for minimum in 0 30000; do
  # The counters lose calls if several cores share them.
  rm -f tmp/one_shelf.calls
  stet build tests/programs/one_shelf.stet -o tmp/one_shelf --profile -- \
    env STET_CORES=1 tmp/one_shelf $minimum

  # Every score comes from one of these two functions. A batch counts as 64 videos, even if it isn't
  # full. If either has no calls, it has probably been renamed, and the count can't be trusted.
  awk '
    { gsub(",", "", $1) }
    $2 == "vector_score.Batch.write_scores" { batches += $1 }
    $2 == "score.Breakdown.of" { singles += $1 }
    END {
      scored = 64 * batches + singles
      printf "fill scored up to %d videos: %d batches, and %d singly\n", scored, batches, singles
      exit !(batches > 0 && singles > 0 && scored <= 10000)
    }
  ' tmp/one_shelf.calls
done
