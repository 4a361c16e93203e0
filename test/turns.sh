#!/bin/sh
# Runs a rotation on a million videos. The benchmark fails if a waiting creator misses its turn, or
# if a turn takes over twice as long as a plain shelf.
set -e

stet build bench/turns.stet -o tmp/turns

# On one core, the times don't depend on when a busy machine wakes the other threads.
STET_CORES=1 tmp/turns strict
