#!/bin/sh
# A duplicate of a pool would repeat its notices and handles, so a host that makes one mustn't
# build. This uses a project of its own, since test code may copy what a program can't.
set -e
package=$PWD
project=$(mktemp -d)
trap 'rm -rf "$project"' EXIT
cd "$project"
stet new . tool empty > /dev/null
stet add "$package" synth/treadmill
rm -f src/main.tests
mkdir -p tmp
status=0

# Takes the code of an error, what has to be refused with it, and any declarations that it needs.
expect_refused() {
  cat > src/main.stet <<END
import synth/treadmill { Treadmill }
$3

type Pool = Treadmill<Int, 2>
type Sampler { pool: Pool, volume: Int = 0 }

fn main() {
  var pool = Pool.new(4, 1, 0, watch_room: 2)
  note = pool.allocate(7)
  pool.watch(note)
  $2
}
END
  if stet build --dev -o tmp/host > tmp/report.txt 2>&1 ||
    ! grep -q "error: $1:.*\(be copied\|can copy\)" tmp/report.txt; then
    echo "This wasn't refused as $1: $2"
    cat tmp/report.txt
    status=1
  fi
}

# A host can't ask for a duplicate of a pool, or of anything that holds one.
expect_refused unmet-trait 'var saved = copy pool
  _ = (pool.collect(1000), saved.collect(1000))'
expect_refused unmet-trait 'var sampler = Sampler { pool }
  var saved = copy sampler
  _ = (sampler.pool.collect(1000), saved.pool.collect(1000))'
expect_refused unmet-trait 'var pools: List<Pool> = [pool]
  var saved = copy pools
  _ = (pools[0].collect(1000), saved[0].collect(1000))'

# Nor can it get one by using a pool's old name.
expect_refused use-after-move 'var undo = List<Pool>()
  undo.push(pool)
  _ = (pool.collect(1000), undo[0].collect(1000))'
expect_refused use-after-move 'var sampler = Sampler { pool }
  pool.set_root(0, note)
  _ = sampler.pool.collect(1000)'

exit $status
