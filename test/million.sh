#!/bin/sh
# Runs a million videos through the real vector instructions, with and without AVX-512. The
# benchmark fails if a score or a shelf is wrong.
set -e

stet build bench/main.stet -o tmp/bench
tmp/bench

stet build bench/main.stet --no-avx512 -o tmp/bench-narrow
tmp/bench-narrow
