#!/bin/sh
# A user's proof repeats some of the package's for its own pool, so those have to pass for others
# too: here with floats, handles in the values, and any number of links.
set -e
. ./host/setup.sh

for links in 0 1 9; do
  sed "s/^const link_count = .*/const link_count = $links/" "$host/shapes.stet" > src/main.stet
  stet prove
  stet build -o tmp/shape

  # A handle inside a value doesn't keep its event.
  test "$(tmp/shape)" = "$(printf 'true 220 false\n880\n220')"
done
