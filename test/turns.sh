#!/bin/sh
# Runs a rotation on a million videos. The benchmark fails if a waiting creator misses its turn, or
# if a turn takes over twice as long as a plain shelf. It also fails if a pinned video misses one of
# the first 1,000 turns, or makes a turn take half as long again.
set -e

stet build bench/turns.stet -o tmp/turns

# On one core, the times don't depend on when a busy machine wakes the other threads.
STET_CORES=1 tmp/turns strict
