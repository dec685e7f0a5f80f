#!/bin/sh
# Hosts build on README.md's example of releasing samples, so this tests its own text.
set -e
. ./host/setup.sh
readme_example 2 > tmp/example.txt
status=0

# Takes the blocks at which the note's root and the copy's are cleared, and what has to be printed
# from block 70 on. Nothing may be printed before that.
expect_printed() {
  sed -e "/set_root(0, none)/s/block == 50/block == $1/" \
    -e "/set_root(1, none)/s/block == 70/block == $2/" \
    tmp/example.txt |
    awk '1; /for block in/ { print "    if block == 70 { Console.print(\"block 70\") }" }' \
      > src/main.stet
  stet build --dev -o tmp/example
  if [ "$(tmp/example)" != "$(printf 'block 70\n%s' "$3")" ]; then
    echo "With the roots cleared at blocks $1 and $2, it printed:"
    tmp/example
    status=1
  fi
}

expect_printed 50 70 "released sample 7"
expect_printed 70 50 "released sample 7"

# The example ends before block 100, so this never clears the copy's root.
expect_printed 50 100 ""

# The example's functions have to suit any host, even one whose pool runs dry or out of room.
cp tmp/example.txt src/main.stet
cp "$host/samples.tests" src/main.tests
stet test || status=1

exit $status
