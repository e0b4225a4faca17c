# reach

Finds the smallest arm span that finishes a climbing route across angled wall panels, with a sequence of hand moves that shows it. The climber moves one hand at a time, feet are ignored, and distance is the straight line through space.

    stet release -o out/reach
    out/reach examples/overhang.route

That prints:

    Minimum arm span: 118.005 cm (exactly the square root of 13925.13485)
    Widest stretch: 118.005 cm, after move 4
      left hand on horn (panel overhang)
      right hand on pocket (panel overhang)

     Move  Hand   Left        Right      Stretch (cm)
    start         start-jug   start-jug         0.000
        1  right  start-jug   crimp            76.322
        2  left   undercling  crimp            82.765
        3  right  undercling  pocket           84.131
        4  left   horn        pocket          118.005  <- widest
        5  right  horn        top             103.954
        6  left   top         top               0.000

Lengths are printed rounded up, so the span is never too short. Of the sequences that fit the exact span, it shows one with the fewest moves.

With no file, or with `-`, it reads standard input. It exits with 0 for an answer, 1 if no span can finish the route, 2 for a mistake in the input or the command line, and 3 if the output couldn't be written.

## Describing a route

    # A wall, and a roof 3 m up.
    panel wall at 0 0 0
      hold jug 100 180
      hold crimp 70 260 single
    panel roof at 0 300 0 tilt 90
      hold lip 110 60
    start jug jug
    finish lip lip

| Line | Meaning |
|-|-|
| `panel NAME at X Y Z [tilt DEGREES] [turn DEGREES]` | A flat panel whose origin, such as its bottom left corner, is at X Y Z. As you face the wall, X runs right, Y up and Z toward you. |
| `hold NAME ACROSS UP [single]` | A hold on the last panel named above it, measured along the panel's face from its origin. Both hands can never be on a `single` hold at once. |
| `start LEFT_HOLD RIGHT_HOLD` | Where the hands start. Name one hold twice to match on it. |
| `finish LEFT_HOLD RIGHT_HOLD` | Where the hands finish. |

- `tilt` is from vertical: 40 overhangs, 90 is a roof and -15 is a slab.
- `turn` then swings the panel about the vertical line through its origin: 90 is the right wall of an inside corner, and -90 the left wall. Both angles are 0 if left out, and run from -360 to 360.
- Lengths are centimeters, from -100000 to 100000, and may have decimals. Each hold is placed with floating-point arithmetic and rounded once, to a grid of 0.001 cm. All comparisons after that are exact.
- A name is one word, and `#` begins a comment.

Time grows with the square of the number of holds: about 10 ms for 1,000, and a second for 10,000.

## What's proved

For every route, once its holds are on the grid:

- The moves lead from the start to the finish, one hand at a time, and every position fits the span.
- No sequence of moves finishes with a smaller span, and none finishes with that span in fewer moves.
- Both hands are never on one single-hand hold, including at the start and the finish.
- A route is only called impossible if no span finishes it.
- The widest stretch is the first position that takes the whole span.
- Squared distances are exact, and a length is rounded up to the smallest whole number of grid steps that covers it.
- The search always ends, and can't crash short of running out of memory.

Reading the file, placing holds on the grid, and writing the answer out as text are only tested. That a hold lands within the grid's bounds is checked as the program runs. The tests also compare the search and the printed moves with a slow, plain solver.

The rules of climbing that the proofs use are at the end of src/route.stet, and the main claims are on `solve` in src/solution.stet.
