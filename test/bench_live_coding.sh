#!/bin/sh
# Runs the live-coding load at its full size. The answers are those of the package's first version,
# which scanned one event at a time.
set -e
mkdir -p tmp
stet build bench/live_coding.stet -o tmp/live_coding
tmp/live_coding > tmp/live_coding.txt
diff - tmp/live_coding.txt <<END
60173 reachable, 49972269 freed in 3202 cycles, checksum 9439712138083701594
END
