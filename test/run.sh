#!/bin/sh
# Runs the built program, $PROGRAM, on the example route, with real files and pipes.
set -eu

here=$(dirname "$0")
. "$here/helpers.sh"

cp "$here/../examples/overhang.route" route
"$PROGRAM" route > out
diff "$here/overhang.out" out
cat route | "$PROGRAM" > out
diff "$here/overhang.out" out

expect_exit 2 missing 2> err
expect_exit 4 --span 118.004 route > out 2> err

if [ -w /dev/full ]; then
  expect_exit 3 route > /dev/full 2> err
  expect_exit 3 --span 118.004 route > /dev/full 2> err
  expect_exit 3 --span 118.005 route > /dev/full 2> err
  expect_exit 3 --help > /dev/full 2> err
fi

# A warning that can't be written changes neither the report nor the exit code.
printf 'panel p at 0 0 0\nhold a 0 0 single\nhold b 0 0\nhold c 0 9\nstart a b\nfinish a c\n' > route
expect_exit 4 --span 1 route > expected 2> err
echo "reach: warning: a b are at one spot, but count as separate holds" | diff - err

expect_same_answer() {
  expect_exit 4 --span 1 route > out
  diff expected out
}

expect_same_answer 2>&-
if [ -w /dev/full ]; then expect_same_answer 2> /dev/full; fi

# This leaves descriptor 4 on a pipe that has no reader.
mkfifo pipe
exec 3<> pipe 4> pipe 3<&-
expect_same_answer 2>&4
