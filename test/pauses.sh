#!/bin/sh
# Checks that small doses stay short in a pool of four million events.
set -e
mkdir -p tmp
stet build checks/pauses.stet -o tmp/pauses
tmp/pauses
