#!/bin/sh
# Runs the even loops at their full size. The load checks its own events, and fails if the pool runs
# dry.
set -e
mkdir -p tmp
stet build bench/even_loops.stet -o tmp/even_loops
tmp/even_loops
