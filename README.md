# reach

Finds the smallest arm span that finishes a climbing route across angled wall panels, with a sequence of hand moves that shows it. The climber moves one hand at a time, feet are ignored, and distance is the straight line through space.

    stet release -o out/reach
    out/reach examples/overhang.route

That prints:

    Minimum arm span: 118.005 cm (exactly the square root of 13925.13485)
    Widest stretch: 118.005 cm, after move 4
      left hand on horn (panel overhang)
      right hand on pocket (panel overhang)

     Move  Hand   Left        Right      Stretch (cm)
    start         start-jug   start-jug         0.000
        1  right  start-jug   crimp            76.322
        2  left   undercling  crimp            82.765
        3  right  undercling  pocket           84.131
        4  left   horn        pocket          118.005  <- widest
        5  right  horn        top             103.954
        6  left   top         top               0.000

Lengths are printed rounded up, so the span is never too short for the holds as they lie on the grid. Of the sequences that fit the exact span, it shows one with the fewest moves.

With no file, or with `-`, it reads standard input. It exits with 0 for an answer, 1 if no span can finish the route, 2 for a mistake in the input or the command line, and 3 if the output couldn't be written. A closed pipe, as with `| head`, ends it quietly with 141.

## Describing a route

    # A wall, and a roof 3 m up.
    panel wall at 0 0 0
      hold jug 100 180
      hold crimp 70 260 single
    panel roof at 0 300 0 tilt 90
      hold lip 110 60
    start jug jug
    finish lip lip

| Line | Meaning |
|-|-|
| `panel NAME at X Y Z [tilt DEGREES] [turn DEGREES]` | A flat panel whose origin, such as its bottom left corner, is at X Y Z. As you face the wall, X runs right, Y up and Z toward you. |
| `hold NAME ACROSS UP [single]` | A hold on the last panel named above it, measured along the panel's face from its origin. Both hands can never be on a `single` hold at once. |
| `start LEFT_HOLD RIGHT_HOLD` | Where the hands start. Name one hold twice to match on it. |
| `finish LEFT_HOLD RIGHT_HOLD` | Where the hands finish. |

- `tilt` is from vertical: 40 overhangs, 90 is a roof and -15 is a slab.
- `turn` then swings the panel about the vertical line through its origin: 90 is the right wall of an inside corner, and -90 the left wall. Both angles are 0 if left out, and run from -360 to 360.
- Lengths are centimeters, from -100000 to 100000, and may have decimals. Each hold is placed with floating-point arithmetic and rounded once, to a grid of 0.001 cm. That changes a distance by less than 0.002 cm, and all comparisons after it are exact.
- A name is one word, and `#` begins a comment.

Time grows with the square of the number of holds: about 10 ms for 1,000, and a second for 10,000.

## What's proved

For every file that's accepted, once its lines are split into words:

- Every line is blank or has one of the four forms above, so no misspelled word is passed over.
- Each `hold` line gives one hold, with its name and its `single` mark, on the last panel above it. That panel has the X, Y, Z, tilt and turn that its line gives.
- Each hold is at the grid point nearest to its place on the tilted and turned panel, give or take a hundred-thousandth of a step. This takes the library's sine and cosine, and its reading of numbers, as right.
- The hands start and finish on the holds that are named, left hand first, and no two holds share a name.

For every route, with its holds on the grid:

- The moves lead from the start to the finish, one hand at a time, and every position fits the span.
- No sequence of moves finishes with a smaller span, and none finishes with that span in fewer moves.
- Both hands are never on one single-hand hold, including at the start and the finish.
- A route is only called impossible if no span finishes it.
- The widest stretch is the first position that takes the whole span.
- Squared distances are exact, and a length is rounded up to the smallest whole number of grid steps that covers it.
- The search always ends.

For the command:

- It solves the route in the text that it read, and reports on that solution.
- Once a route is accepted, it exits with 1 exactly when that route is impossible. It exits with 0 only after printing the help or the whole report, and with 3 exactly when printing fails.
- It exits with 2 if it finds a mistake in the route's lines, and otherwise only for a wrong command line, or input that can't be read as UTF-8 text.
- Parsing, searching and wording the report can't crash, short of running out of memory or failing one check that's made as the program runs: that a sine or a cosine is between -1 and 1.

These are only tested:

- Reading the input's bytes, and splitting them into lines, words and comments, which includes refusing a line break that isn't LF or CR LF.
- That a good file is accepted, and that a bad one gets the right message. The proofs only say what an accepted file looks like, and what it means.
- That two panels can't share a name, and that a name can't have control characters.
- The help's text, and the report's, including its numbers and which hand it says moves.
- Which of several equally short sequences is shown, and which way a hold goes that's halfway between grid points.

The tests run random walls through the whole command. They compare each hold with a model of the rotations that has no sine or cosine (src/space.tests), and every word of the report with a slow, plain solver (src/model.tests).

The proofs rest on definitions of what the lines mean (src/proofs/route_file.stet), where a hold is (the end of src/panel.stet) and the rules of climbing (the end of src/route.stet). The main claims are on `read_lines`, `Panel.locate`, `solve` and `main`.
