#!/bin/sh
# Though a host can't duplicate a pool, it can move it, return it, lend it, replace it and share it.
set -e
. ./host/setup.sh

cat > tmp/expected.txt <<END
rooted: [] true
cleared: [7]
replaced: 0
shared: [1, 2]
shared: []
END
for kind in shared locked; do
  sed "s/^shared port/$kind port/" "$host/moving.stet" > src/main.stet
  stet build --dev -o tmp/host
  tmp/host | diff tmp/expected.txt -
done
