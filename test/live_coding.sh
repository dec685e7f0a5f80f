#!/bin/sh
# Runs the live-coding load and the unusual ones at their full size. The answers are those of the
# package's first version, which scanned one event at a time.
set -e
mkdir -p tmp
stet build bench/live_coding.stet -o tmp/live_coding
stet build bench/unusual.stet -o tmp/unusual
tmp/live_coding > tmp/answers.txt
tmp/unusual >> tmp/answers.txt
diff - tmp/answers.txt <<END
60173 reachable, 49972269 freed in 3202 cycles, checksum 9439712138083701594
many pools: 1200000
tiny pool: 9999998
one long chain: 29900600
dense graph: 641003979
END
