#!/bin/sh
# Runs the built program, $PROGRAM, on far more holds than a gym has. The route is a ladder that
# needs every rung, so both searches visit every hold. One gap is a single grid step wider.
# Comments pad the file to 3 MB, so that it takes many reads.
set -eu

awk 'BEGIN {
  print "panel roof at 0 0 0 tilt 90 turn 90"
  for (i = 0; i < 10000; i++) printf "hold h%d 0 %d.%03d #%300d\n", i, i * 9, (i >= 7000), i
  print "start h0 h0"
  print "finish h9999 h9999"
}' > route

cat > expected <<'END'
Minimum arm span: 9.001 cm (exactly the square root of 81.018001)
Widest stretch: 9.001 cm, after move 7000
END

"$PROGRAM" route > out
head -n 2 out | diff expected -
tail -n 1 out | grep -Eq '^10000 +(left|right) +h9999 +h9999 +0\.000$'
cat route | "$PROGRAM" | cmp out -
