#!/bin/sh
# Runs the built program, $PROGRAM, on far more holds than a gym has. The route is a ladder that
# needs every rung, so both searches visit every hold. One gap is a single grid step wider.
# Comments pad the file to 3 MB, so that it takes many reads.
set -eu

. "$(dirname "$0")/helpers.sh"

awk 'BEGIN {
  print "panel roof at 0 0 0 tilt 90 turn 90"
  for (i = 0; i < 10000; i++) printf "hold h%d 0 %d.%03d #%300d\n", i, i * 9, (i >= 7000), i
  print "start h0 h0"
  print "finish h9999 h9999"
}' > route

cat > expected <<'END'
Minimum arm span: 9.001 cm (exactly the square root of 81.018001)
Widest stretch: 9.001 cm, after move 7000
END

"$PROGRAM" route > out
head -n 2 out | diff expected -
tail -n 1 out | grep -Eq '^10000 +(left|right) +h9999 +h9999 +0\.000$'
cat route | "$PROGRAM" | cmp out -

# Runs the program with a span, and checks the exit code and the first line.
expect_verdict() {
  expect_exit "$2" --span "$1" route > out
  echo "A span of $1 cm $3." > expected
  head -n 1 out | diff expected -
}

expect_verdict 9.001 0 "finishes, with 0.000 cm to spare"
expect_verdict 9.000 4 "can't finish: 1 stretch is too wide, by 0.001 cm in all"
awk 'BEGIN { printf "Out of reach:"; for (i = 7000; i < 10000; i++) printf " h%d", i; print "" }' > expected
sed -n 2p out | diff expected -

# The last gap is so wide that any two rungs fit the minimum span, so the search weighs every pair.
awk 'BEGIN {
  print "panel wall at 0 0 0"
  for (i = 0; i < 9999; i++) printf "hold h%d 0 %d\n", i, -i * 9
  print "hold top 0 100000"
  print "start h9998 h9998"
  print "finish top top"
}' > route

expect_verdict 8.000 4 "can't finish: 9999 stretches are too wide, by 109990.000 cm in all"

# Each panel is on the one before, and the last one's origin is exactly at the limit.
awk 'BEGIN {
  print "panel p0 at 0 80000 0"
  print "hold low 0 0"
  for (i = 1; i <= 200000; i++) printf "panel p%d on p%d 0 0.1\n", i, i - 1
  print "hold top 0 0"
  print "start low low"
  print "finish top top"
}' > route

echo "Minimum arm span: 20000.000 cm (exactly the square root of 400000000)" > expected
"$PROGRAM" route > out
head -n 1 out | diff expected -

# Every hold is at one of two spots, so each warning has 5,000 names.
awk 'BEGIN {
  print "panel wall at 0 0 0"
  for (i = 0; i < 10000; i++) printf "hold h%d 0 %d single\n", i, i % 2
  print "start h0 h1"
  print "finish h9998 h9999"
}' > route

awk 'BEGIN {
  for (first = 0; first < 2; first++) {
    printf "reach: warning:"
    for (i = first; i < 10000; i += 2) printf " h%d", i
    print " are at one spot, but count as separate holds"
  }
}' > expected

"$PROGRAM" route > out 2> err
cmp expected err
