#!/bin/sh
# Adds a new category to a million videos. The program fails if one viewer decides its scores.
set -e

stet build tests/programs/new_category.stet -o tmp/new_category
tmp/new_category
