# Tests inside the package may do more than its users can, so some scripts play a user instead. They
# source this file from the package's top, which leaves them in a new project that imports it.
package=$PWD
host=$package/host
project=$(mktemp -d)
trap 'rm -rf "$project"' EXIT
cd "$project"
stet new . tool empty > /dev/null
stet add "$package" synth/treadmill
rm -f src/main.tests
mkdir -p tmp

# Prints the Stet example in README.md that has this number, counting from 1.
readme_example() {
  awk -v wanted="$1" '/^```/ { inside = /stet/ && ++seen == wanted; next } inside' \
    "$package/README.md"
}

# Takes the code of an error, the statements that have to be refused with it, and any imports or
# declarations that they need. They can use a pool with one root, and a watched note in it.
expect_refused() {
  cat > src/main.stet <<END
import synth/treadmill { Handle, Treadmill }
$3

type Pool = Treadmill<Int, 2>
type Sampler { pool: Pool, volume: Int = 0 }

fn main() {
  var pool = Pool.new(4, 1, 0, watch_room: 2)
  note: Handle = pool.allocate(7)
  pool.watch(note)
  $2
}
END
  if stet build --dev -o tmp/host > tmp/report.txt 2>&1 ||
    ! grep -q "error: $1:" tmp/report.txt; then
    echo "This wasn't refused as $1: $2"
    cat tmp/report.txt
    exit 1
  fi
}
