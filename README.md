# reach

Finds the smallest arm span that finishes a climbing route across angled wall panels, with a sequence of hand moves that shows it. The climber moves one hand at a time, feet are ignored, and distance is the straight line through space.

    stet release -o out/reach
    out/reach examples/overhang.route

That prints:

    Minimum arm span: 118.005 cm (exactly the square root of 13925.13485)
    Widest stretch: 118.005 cm, after move 4
      left hand on horn (panel overhang)
      right hand on pocket (panel overhang)

     Move  Hand   Left        Right      Stretch (cm)
    start         start-jug   start-jug         0.000
        1  right  start-jug   crimp            76.322
        2  left   undercling  crimp            82.765
        3  right  undercling  pocket           84.131
        4  left   horn        pocket          118.005  <- widest
        5  right  horn        top             103.954
        6  left   top         top               0.000

Lengths are printed rounded up, so the span is never too short for the holds as they lie on the grid. Of the sequences that fit the exact span, it shows one with the fewest moves.

With no file, or with `-`, it reads standard input. It exits with 0 for an answer, 1 if no span can finish the route, 2 for a mistake in the input or the command line, 3 if the output couldn't be written, and 4 if the climber in `--span` can't finish. A closed pipe, as with `| head`, ends it quietly with 141.

## Checking one climber

    out/reach --span 100 examples/overhang.route

That asks whether a climber with a 100 cm span can finish, and if not, what to fix:

    A span of 100.000 cm can't finish: 2 stretches are too wide, by 21.959 cm in all.
    Out of reach: horn edge top
    Minimum arm span: 118.005 cm (exactly the square root of 13925.13485)
    Widest stretch: 118.005 cm, after move 4
      left hand on horn (panel overhang)
      right hand on pocket (panel overhang)

     Move  Hand   Left        Right      Stretch (cm)
    start         start-jug   start-jug         0.000
        1  right  start-jug   crimp            76.322
        2  left   undercling  crimp            82.765
        3  right  undercling  pocket           84.131
        4  left   horn        pocket          118.005  <- widest, too wide by 18.005
        5  right  horn        top             103.954  <- too wide by 3.954
        6  left   top         top               0.000

The span is centimeters from 0 to 1000000: digits, perhaps with a point and one to three more. A position is too wide if its exact stretch is more than the span, and its excess is its printed stretch less the span. The start and the finish count too.

- **If the climber can finish,** it exits with 0, and the first line is like `A span of 120.000 cm finishes, with 1.995 cm to spare.` What's to spare is the span less the printed minimum. The moves are the fewest for that climber, so their widest stretch can be more than the minimum.
- **If the climber can't,** it exits with 4. Of the sequences that fit the route's exact minimum span, it shows one with the least excess in all, and then the fewest moves.
- `Out of reach` lists, in the file's order, the holds that the climber can't get either hand on by any moves from the start. It's left out if there are none, and has every hold if the start is too wide.

A route that no span finishes still exits with 1, and lost output with 3.

## Describing a route

    # A wall, and a roof 3 m up.
    panel wall at 0 0 0
      hold jug 100 180
      hold crimp 70 260 single
    panel roof at 0 300 0 tilt 90
      hold lip 110 60
    start jug jug
    finish lip lip

| Line | Meaning |
|-|-|
| `panel NAME at X Y Z [tilt DEGREES] [turn DEGREES]` | A flat panel whose origin, such as its bottom left corner, is at X Y Z. As you face the wall, X runs right, Y up and Z toward you. |
| `panel NAME on OTHER ACROSS UP [tilt DEGREES] [turn DEGREES]` | A flat panel whose origin is a spot on the panel OTHER, measured along OTHER's face just as a hold is. |
| `hold NAME ACROSS UP [single]` | A hold on the last panel named above it, measured along the panel's face from its origin. Both hands can never be on a `single` hold at once. |
| `start LEFT_HOLD RIGHT_HOLD` | Where the hands start. Name one hold twice to match on it. |
| `finish LEFT_HOLD RIGHT_HOLD` | Where the hands finish. |

- `tilt` is from vertical: 40 overhangs, 90 is a roof and -15 is a slab.
- `turn` then swings the panel about the vertical line through its origin: 90 is the right wall of an inside corner, and -90 the left wall. Both angles are 0 if left out, and run from -360 to 360.
- Lengths are centimeters, from -100000 to 100000, and may have decimals. Each hold is placed with floating-point arithmetic and rounded once, to a grid of 0.001 cm. That changes a distance by less than 0.002 cm, and all comparisons after it are exact.
- A name is one word, and `#` begins a comment.

A file has no end mark, so one that's cut short may be accepted, and give a wrong span: a last line of `hold b 0 150` that's cut to `hold b 0 15` is still a hold. Put the start and finish last, so that a file that loses either line is refused. A cut inside the very last name can still get by, if what's left names another hold.

Panels block nothing: a reach is the straight line between two holds, even through a panel. Holds on opposite faces of a 20 cm fin are 20 cm apart, however far away its edge is. So a real climber may need more than the reported span around a fin or an outside corner.

Time grows with the square of the number of holds: about 10 ms for 1,000, and a second for 10,000. With `--span`, 10,000 take one to five seconds.

### A panel on another panel

This is a 3 m wall, a 2 m overhang on top of it, and an upright headwall on top of that:

    panel base at 0 0 0
    panel steep on base 0 300 tilt 40
    panel head on steep 0 200

If you change a panel's place or angles, each panel that's on it follows, and keeps its own angles.

- OTHER is any panel on an earlier line, of either form. Several panels may be on the same one.
- `tilt` and `turn` mean what they always do, and are 0 if left out. They aren't taken from OTHER, or added to its angles.
- It's a mistake if no earlier line has a panel named OTHER, or if the origin's X, Y or Z comes out beyond the 100000 cm either way that `at` allows.
- It's also a mistake if a panel's chain length is over 1000000 cm, even if it has no holds. An `at` panel's chain length is 0, and an `on` panel's is OTHER's, plus its own ACROSS and UP without their signs. Exactly 1000000 cm is accepted, and up to 0.01 cm more may go either way. The number of panels has no limit.

### Holds at one spot

List each hold once, even on a seam between panels. Two holds at one grid point count as separate holds, so a hand on each isn't a match, and the span can come out too small. For each grid point that has two or more holds, at least one of them `single`, there's a line on standard error:

    reach: warning: lip lip2 are at one spot, but count as separate holds

- It names every hold at that point, in the file's order. Several lines come in the order of their first holds.
- Any accepted file gets its warnings, even if the moves don't use those holds, or no span finishes. They don't change the report or the exit code.
- Holds at different grid points get no warning, however close. So a hold that's listed twice goes unnoticed if the two places round to points even 0.001 cm apart.

## What's proved

The proofs are about the answer that's worked out. Putting it into the report's words and numbers is only tested.

Distances are between the holds as they lie on the grid, so they can be up to 0.002 cm off the wall that you described. For example, two holds 150 cm apart up a 40 degree overhang need a span of 150.001 cm. The "minimum span" below is the exact one, before it's rounded up for printing.

For every file that's accepted, once its lines are split into words:

- Every line is blank or has one of the five forms above, so no misspelled word is passed over.
- Each `hold` line gives one hold, with its name and its `single` mark, on the last panel above it.
- Each panel has the tilt and turn that its own line gives, and no two panels share a name. An `at` panel has its line's X, Y and Z.
- An `on` panel's origin is the spot that its line gives, on a panel from an earlier line, and is within 100000 cm on each axis.
- Each panel's chain length is added up as described above, to within 0.00000001 cm for each `on` panel, and that sum is at most 1000000.01 cm.
- Each hold is at the grid point nearest to its place on its tilted and turned panel.
- The hands start and finish on the holds that are named, left hand first, and no two holds share a name.

Those places are proved to within 0.00000001 cm, plus 0.000000001 cm for each `on` panel that leads to them. The proofs trust the library's sine and cosine, and its reading of numbers.

For every route, without `--span`:

- The moves lead from the start to the finish, one hand at a time, and every position fits the minimum span.
- No sequence of moves finishes with a smaller span, and none that fits the minimum span has fewer moves.
- Both hands are never on one single-hand hold, including at the start and the finish.
- A route is only called impossible if no span finishes it.
- The widest stretch is the first position that takes the whole minimum span.
- Squared distances are exact, and rounding a length up gives the smallest multiple of 0.001 cm that covers it.
- The search always ends.

For every route and every `--span`:

- The minimum span is the same as without `--span`, and a route is only called impossible if no span finishes it.
- A climber is said to finish exactly when they can, which is exactly when their span is at least the minimum, rounded up to the grid. The moves then fit their span, and no fewer would do.
- If they can't finish, the moves fit the minimum span, and the climber can hold every position in them except those that are too wide. No sequence that fits the minimum span has less excess in all, or as much in fewer moves.
- What's to spare, the number of stretches that are too wide and their total excess are as defined above. A climber who can't finish always has at least one such stretch.
- The holds that are out of reach are just those that the climber can't get a hand on, once each and in the file's order.
- The widest stretch is the first widest position of the moves, no position matches on a single-hand hold, and the searches always end.

For the command:

- It solves the route in the text that it read, and reports on that solution. With `--span`, it checks that route for the span that it read, and reports on that verdict.
- Once a route is accepted, and only then, it warns of every single-hand hold that shares its grid point, and of no other point. Each warning is for all the holds there, in the file's order.
- It exits with 0 only after printing the help or the whole report. With `--span`, that report is of a climber who finishes.
- Once a route is accepted, it exits with 1 exactly when that route is impossible.
- It exits with 2 if it finds a mistake in the route's lines, and otherwise only for a wrong command line, or input that can't be read as UTF-8 text.
- It exits with 3 exactly when printing fails, apart from a closed pipe.
- It exits with 4 exactly when it has printed the whole report of a climber who can't finish.
- Parsing, searching and wording the report can't crash, short of running out of memory or failing one check that's made as the program runs: that a sine or a cosine is between -1 and 1.

These are only tested:

- Reading the input's bytes, and splitting them into lines, words and comments, which includes refusing a line break that isn't LF or CR LF.
- That a good file is accepted, and that a bad one gets the right message. The proofs only say what an accepted file looks like, and what it means.
- That a name can't have control characters.
- That the tiny errors in the origins of `on` panels don't add up along a chain to more than 0.00000001 cm. That's tried on 100,000 panels that cover 100 m, and on chains of up to the full 1000000 cm that fold back on themselves.
- Wording the warnings and writing them to standard error, that they come once each and in order, and that one that can't be written changes nothing else.
- Reading the number after `--span`, and that any route's printed minimum is within the option's limit.
- The help's text, and the report's, including its numbers, its marks and which hand it says moves.
- That a closed pipe ends it with 141.
- Which of several equally good sequences is shown, and which way a hold goes that's halfway between grid points.

The tests run random walls through the whole command. They compare each hold with a model of the rotations that has no sine or cosine (src/space.tests), and every word of the report with a slow, plain solver (src/model.tests).

The proofs rest on definitions of what the lines mean (src/proofs/route_file.stet), where a hold or an origin is (the end of src/panel.stet), the rules of climbing (the end of src/route.stet) and excess (the ends of src/climber.stet and src/excess.stet). The main claims are on `read_lines`, `Panel.locate`, `Panel.attach`, `solve`, `verdict.check` and `main`.
