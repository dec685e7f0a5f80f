#!/bin/sh
# Uses the package from a project of its own, since tests inside it may do more than its users can.
set -e
package=$PWD
project=$(mktemp -d)
trap 'rm -rf "$project"' EXIT
cd "$project"
stet new . tool empty > /dev/null
stet add "$package" synth/treadmill
rm -f src/main.tests

# Takes the number of an example in README.md, and what it has to print.
check_example() {
  awk -v wanted="$1" '/^```/ { inside = /stet/ && ++seen == wanted; next } inside' \
    "$package/README.md" > src/main.stet
  stet build -o tmp/example
  test "$(tmp/example)" = "$2"

  # It leaves no guard unproved, in its own code or in the package's.
  stet check -v > tmp/report.txt 2>&1
  if grep warning: tmp/report.txt; then exit 1; fi
  stet prove
}

# The first one's cycles end at blocks 50 and 53, and the second of those frees the loop.
check_example 1 "block 53 freed 2 events"
check_example 2 "released sample 7"

# The graph model needs nothing that a user lacks. It compares handles, and uses them as keys.
echo 'fn main() {}' > src/main.stet
sed 's|^import treadmill|import synth/treadmill|' "$package/test/graph_model.tests" > src/main.tests
stet test
rm src/main.tests

# Writes a program that has a pool with one root, and one event with two links. It takes a line to
# run, and any other import.
write_program() {
  cat > src/main.stet <<END
import synth/treadmill { Handle, Treadmill }
$2

fn main() {
  var pool = Treadmill<Int, 2>.new(4, 1, 0)
  event: Handle = pool.allocate(60)
  $1
  _ = pool.get(event)
}
END
}

# Takes the code of an error, and then what has to be refused with it.
expect_refused() {
  write_program "$2" "$3"
  if stet check > tmp/report.txt 2>&1 || ! grep -q "error: $1:" tmp/report.txt; then
    echo "This wasn't refused as $1: $2"
    cat tmp/report.txt
    exit 1
  fi
}

# A user can't forge or alter a handle, go round the barrier, or store a value that owns memory.
expect_refused private-field '_ = pool.has(Handle { index: 1, generation: 0 })'
expect_refused private-field '_ = pool.has(Handle { ..event, generation: 0 })'
expect_refused private-field 'pool.links[2] = 1'
expect_refused private-field '_ = pool.ring.flip()'
expect_refused not-public '_ = pool.scan_roots(1)'
expect_refused not-listed '_ = ring.Ring.new(4)' 'import synth/treadmill/ring'
expect_refused unmet-trait '_ = Treadmill<Text, 2>.new(4, 1, "")'

# A slot that's out of range panics, and doesn't reach the next event's links.
write_program '_ = pool.copy(event)
  [call] = Env.args() else return
  match call.to_int() {
    some(0) => pool.set_link(event, Env.args().size + 1, event)
    some(1) => _ = pool.link(event, Env.args().size + 1)
    some(2) => pool.set_root(Env.args().size, event)
    else => _ = pool.root(Env.args().size)
  }'
stet check -v > tmp/report.txt 2>&1
if grep '^deps/.*warning:' tmp/report.txt; then exit 1; fi
stet build -o tmp/slots
tmp/slots
for call in 0 1 2 3; do
  if tmp/slots $call 2> tmp/report.txt; then
    echo "Call $call accepted a slot that's out of range."
    exit 1
  fi

  grep -q 'stopped: Requires' tmp/report.txt
done
