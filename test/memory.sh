#!/bin/sh
# Checks that a pool has all its memory before the first audio block.
set -e
mkdir -p tmp
stet build checks/memory.stet -o tmp/memory
tmp/memory new-pool
tmp/memory watches
tmp/memory full-stamps
