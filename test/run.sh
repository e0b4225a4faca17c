#!/bin/sh
# Runs the built program, $PROGRAM, on the example route, with real files and pipes.
set -eu

here=$(dirname "$0")

expect_exit() {
  [ "$code" = "$1" ] || { echo "expected exit code $1, but got $code: $(cat err)"; exit 1; }
}

cp "$here/../examples/overhang.route" route
"$PROGRAM" route > out
diff "$here/overhang.out" out
cat route | "$PROGRAM" > out
diff "$here/overhang.out" out

code=0
"$PROGRAM" missing 2> err || code=$?
expect_exit 2

code=0
"$PROGRAM" --span 118.004 route > out 2> err || code=$?
expect_exit 4

if [ -w /dev/full ]; then
  code=0
  "$PROGRAM" route > /dev/full 2> err || code=$?
  expect_exit 3

  for span in 118.004 118.005; do
    code=0
    "$PROGRAM" --span $span route > /dev/full 2> err || code=$?
    expect_exit 3
  done

  code=0
  "$PROGRAM" --help > /dev/full 2> err || code=$?
  expect_exit 3
fi
