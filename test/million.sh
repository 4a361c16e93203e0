#!/bin/sh
# Runs a million videos through the real vector instructions, with and without AVX-512. The
# benchmark fails if a score or a shelf is wrong.
set -e

stet build bench/main.stet -o tmp/bench
tmp/bench

stet build bench/main.stet --no-avx512 -o tmp/bench-narrow
tmp/bench-narrow

# The checksum covers every score and every pick of three refreshes. It comes from a build that
# scores every video for every shelf, with the sweep taken out of `Catalog.search`.
stet build bench/refresh.stet -o tmp/refresh
tmp/refresh 3 | grep '^checksum 74882e1b2660e8a1$'
