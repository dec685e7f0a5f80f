#!/bin/sh
# Runs the benchmark at its full size. It checks its own events, and fails if the pool runs dry.
set -e
mkdir -p tmp
stet build bench/main.stet -o tmp/bench
tmp/bench
