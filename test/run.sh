#!/bin/sh
# Runs the built program, $PROGRAM, on the example route, with real files and pipes.
set -eu

here=$(dirname "$0")

expect_exit() {
  [ "$code" = "$1" ] || { echo "expected exit code $1, but got $code: $(cat err)"; exit 1; }
}

cp "$here/../examples/overhang.route" route
"$PROGRAM" route > out
diff "$here/overhang.out" out
cat route | "$PROGRAM" > out
diff "$here/overhang.out" out

code=0
"$PROGRAM" missing 2> err || code=$?
expect_exit 2

code=0
"$PROGRAM" --span 118.004 route > out 2> err || code=$?
expect_exit 4

if [ -w /dev/full ]; then
  code=0
  "$PROGRAM" route > /dev/full 2> err || code=$?
  expect_exit 3

  for span in 118.004 118.005; do
    code=0
    "$PROGRAM" --span $span route > /dev/full 2> err || code=$?
    expect_exit 3
  done

  code=0
  "$PROGRAM" --help > /dev/full 2> err || code=$?
  expect_exit 3
fi

# A warning that can't be written changes neither the report nor the exit code.
printf 'panel p at 0 0 0\nhold a 0 0 single\nhold b 0 0\nhold c 0 9\nstart a b\nfinish a c\n' > route
code=0
"$PROGRAM" --span 1 route > expected 2> err || code=$?
expect_exit 4
echo "reach: warning: a b are at one spot, but count as separate holds" | diff - err

expect_same_answer() {
  code=0
  "$PROGRAM" --span 1 route > out || code=$?
  expect_exit 4
  diff expected out
}

expect_same_answer 2>&-
if [ -w /dev/full ]; then expect_same_answer 2> /dev/full; fi

# This leaves descriptor 4 on a pipe that has no reader.
mkfifo pipe
exec 3<> pipe 4> pipe 3<&-
expect_same_answer 2>&4
