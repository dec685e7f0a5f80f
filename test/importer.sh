#!/bin/sh
# Checks what a program that imports the package can do, and what it can't.
set -e
. ./host/setup.sh

# Takes the number of an example in README.md, and what it has to print.
check_example() {
  readme_example "$1" > src/main.stet
  stet build -o tmp/example
  test "$(tmp/example)" = "$2"

  # It leaves no guard unproved, in its own code or in the package's.
  stet check -v > tmp/report.txt 2>&1
  if grep warning: tmp/report.txt; then exit 1; fi
  stet prove
}

# The first one's cycles end at blocks 50 and 53, and the second of those frees the loop.
check_example 1 "block 53 freed 2 events"
check_example 2 "released sample 7"

# The graph model needs nothing that a user lacks. It compares handles, and uses them as keys.
echo 'fn main() {}' > src/main.stet
sed 's|^import treadmill|import synth/treadmill|' "$package/test/graph_model.tests" > src/main.tests
stet test
rm src/main.tests

# A user can't forge or alter a handle, go round the barrier, or store a value that owns memory.
expect_refused private-field '_ = pool.has(Handle { index: 1, generation: 0 })'
expect_refused private-field '_ = pool.has(Handle { ..note, generation: 0 })'
expect_refused private-field 'pool.links[2] = 1'
expect_refused private-field '_ = pool.ring.flip()'
expect_refused not-public '_ = pool.scan_roots(1)'
expect_refused not-listed '_ = ring.Ring.new(4)' 'import synth/treadmill/ring'
expect_refused unmet-trait '_ = Treadmill<Text, 2>.new(4, 1, "")'

# A slot that's out of range panics, and doesn't reach the next event's links.
cp "$host/slots.stet" src/main.stet
stet check -v > tmp/report.txt 2>&1
if grep '^deps/.*warning:' tmp/report.txt; then exit 1; fi
stet build -o tmp/slots
tmp/slots
for call in 0 1 2 3; do
  if tmp/slots $call 2> tmp/report.txt; then
    echo "Call $call accepted a slot that's out of range."
    exit 1
  fi

  grep -q 'stopped: Requires' tmp/report.txt
done
