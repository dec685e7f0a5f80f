#!/bin/sh
# Runs the unusual loads at their full size. The answers are those of the package's first version,
# which scanned one event at a time.
set -e
mkdir -p tmp
stet build bench/unusual.stet -o tmp/unusual
tmp/unusual > tmp/unusual.txt
diff - tmp/unusual.txt <<END
many pools: 1200000
tiny pool: 9999998
one long chain: 29900600
dense graph: 641003979
END
