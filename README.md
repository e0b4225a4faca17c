# reach

`reach` tells a route setter whether a shorter climber can finish a route. You describe the wall as flat panels with holds on them, and it finds the smallest arm span that finishes, with a sequence of moves that shows it. The climber moves one hand at a time, feet are ignored, and distance is the straight line through space.

## Finding the smallest span

This route is in examples/overhang.route. Its lengths are centimeters, and its angles are degrees.

    # Up a vertical wall, out through an overhang, and onto the side wall.
    panel base at 0 0 0
      hold start-jug 100 130
      hold crimp      60 195 single
      hold sloper    150 205
      hold undercling 95 270

    panel overhang at 0 300 0 tilt 40
      hold pocket 120  55 single
      hold pinch   45 110
      hold horn   190 150

    panel side at 260 0 0 turn 90
      hold edge  40 330 single
      hold top  150 470

    start start-jug start-jug
    finish top top

Build the program with Stet, and run it on that file:

    stet release -o out/reach
    out/reach examples/overhang.route

The second command prints:

    Minimum arm span: 118.005 cm (exactly the square root of 13925.13485)
    Widest stretch: 118.005 cm, after move 4
      left hand on horn (panel overhang)
      right hand on pocket (panel overhang)

     Move  Hand   Left        Right      Stretch (cm)
    start         start-jug   start-jug         0.000
        1  right  start-jug   crimp            76.322
        2  left   undercling  crimp            82.765
        3  right  undercling  pocket           84.131
        4  left   horn        pocket          118.005  <- widest
        5  right  horn        top             103.954
        6  left   top         top               0.000

So a climber needs a span of 118.005 cm, for the reach between `horn` and `pocket`. Lengths are printed rounded up to 0.001 cm, and the start and the finish count as stretches too. Of the sequences that fit the exact span, it shows one with the fewest moves.

With no file, or with `-`, it reads standard input.

## Describing a route

A route file has these five kinds of line. A `#` begins a comment.

| Line | Meaning |
|-|-|
| `panel NAME at X Y Z [tilt DEGREES] [turn DEGREES]` | A flat panel whose origin, such as its bottom left corner, is at X Y Z. As you face the wall, X runs right, Y up and Z toward you. |
| `panel NAME on OTHER ACROSS UP [tilt DEGREES] [turn DEGREES]` | A flat panel whose origin is a spot on the panel OTHER, measured along OTHER's face just as a hold is. |
| `hold NAME ACROSS UP [single]` | A hold on the last panel named above it, measured along the panel's face from its origin. Both hands can never be on a `single` hold at once. |
| `start LEFT_HOLD RIGHT_HOLD` | Where the hands start. Name one hold twice to match on it. |
| `finish LEFT_HOLD RIGHT_HOLD` | Where the hands finish. |

- `tilt` is from vertical: 40 overhangs, 90 is a roof and -15 is a slab.
- `turn` then swings the panel about the vertical line through its origin: 90 is the right wall of an inside corner, and -90 the left wall. Both angles are 0 if left out, and run from -360 to 360.
- Lengths are centimeters, from -100000 to 100000, and may have decimals.
- A name is one word, with no control characters. No two holds may share a name, and nor may two panels.
- A file has exactly one `start` line and one `finish` line, which may be anywhere in it. It's a mistake if either puts both hands on a `single` hold.

### A panel on another panel

This is a 3 m wall, a 2 m overhang on top of it, and an upright headwall on top of that:

    panel base at 0 0 0
    panel steep on base 0 300 tilt 40
    panel head on steep 0 200

If you change a panel's place or angles, each panel that's on it follows, and keeps its own angles.

- OTHER is any panel on an earlier line, of either form. Several panels may be on the same one.
- `tilt` and `turn` mean what they always do, and are 0 if left out. They aren't taken from OTHER, or added to its angles.
- It's a mistake if no earlier line has a panel named OTHER, or if the origin's X, Y or Z comes out beyond the 100000 cm either way that `at` allows.
- It's also a mistake if a panel's chain length is over 1000000 cm, even if it has no holds. An `at` panel's chain length is 0, and an `on` panel's is OTHER's, plus its own ACROSS and UP without their signs. Exactly 1000000 cm is accepted, and up to 0.01 cm more may go either way. The number of panels has no limit.

## Checking one climber

To ask whether a climber with a 100 cm span can finish the first route, and if not, what to fix, run:

    out/reach --span 100 examples/overhang.route

That prints:

    A span of 100.000 cm can't finish: 2 stretches are too wide, by 21.959 cm in all.
    Out of reach: horn edge top
    Minimum arm span: 118.005 cm (exactly the square root of 13925.13485)
    Widest stretch: 118.005 cm, after move 4
      left hand on horn (panel overhang)
      right hand on pocket (panel overhang)

     Move  Hand   Left        Right      Stretch (cm)
    start         start-jug   start-jug         0.000
        1  right  start-jug   crimp            76.322
        2  left   undercling  crimp            82.765
        3  right  undercling  pocket           84.131
        4  left   horn        pocket          118.005  <- widest, too wide by 18.005
        5  right  horn        top             103.954  <- too wide by 3.954
        6  left   top         top               0.000

The span is centimeters from 0 to 1000000: digits, perhaps with a point and one to three more. A position is too wide if its exact stretch is more than the span, and its excess is its printed stretch less the span. The start and the finish count too.

- **If the climber can finish,** it exits with 0, and the first line is like `A span of 120.000 cm finishes, with 1.995 cm to spare.` What's to spare is the span less the printed minimum. The moves are the fewest for that climber, so their widest stretch can be more than the minimum.
- **If the climber can't,** it exits with 4. Of the sequences that fit the route's exact minimum span, it shows one with the least excess in all, and then the fewest moves.
- `Out of reach` lists, in the file's order, the holds that the climber can't get either hand on by any moves from the start. It's left out if there are none, and has every hold if the start is too wide.

## When the answer can mislead

### Panels block nothing

A reach is the straight line between two holds, even through a panel. Holds on opposite faces of a 20 cm fin are 20 cm apart, however far away its edge is. So a real climber may need more than the reported span around a fin or an outside corner.

### A file that's cut short

A file has no end mark, so one that's cut short may be accepted, and give a wrong span: a last line of `hold b 0 150` that's cut to `hold b 0 15` is still a hold. Put the start and finish last, so that a file that loses either line is refused. A cut inside the very last name can still get by, if what's left names another hold.

### A hold that's listed twice

List each hold once, even on a seam between panels. Two holds at one grid point count as separate holds, so a hand on each isn't a match, and the span can come out too small. For each grid point that has two or more holds, at least one of them `single`, there's a line on standard error:

    reach: warning: lip lip2 are at one spot, but count as separate holds

- It names every hold at that point, in the file's order. Several lines come in the order of their first holds.
- Any accepted file gets its warnings, even if the moves don't use those holds, or no span finishes. They don't change the report or the exit code.
- Holds at different grid points get no warning, however close. So a hold that's listed twice goes unnoticed if the two places round to points even 0.001 cm apart.

### Holds are rounded to a grid

Each hold is placed with floating-point arithmetic and rounded once, to a grid of 0.001 cm. All comparisons after that are exact, so the printed span is never too short for the holds on the grid. But it has no margin for the rounding, which changes a distance by less than 0.002 cm. For example, two holds 150 cm apart up a 40 degree overhang need a span of 150.001 cm.

## Exit codes

| Code | Meaning |
|-|-|
| 0 | It printed the answer or the help. With `--span`, the climber finishes. |
| 1 | No span can finish the route, whether or not you gave `--span`. |
| 2 | The command line or the input has a mistake, or the input can't be read as UTF-8 text. |
| 3 | The output couldn't be written, whatever the answer was. |
| 4 | The climber in `--span` can't finish. |
| 141 | The output's pipe was closed, as when it's piped into `head`. There's no message. |

## How long it takes

The time grows with the square of the number of holds, and depends on their layout and on the machine. A route of 1,000 holds takes about 10 to 20 ms, or up to 50 ms with `--span`. One of 10,000 holds usually takes a second or two, or up to six with `--span`. The slowest layouts of 10,000 that have been tried took 3.0 seconds, and 6.6 seconds with `--span`.

## What's proved, and what's only tested

Stet's compiler proves these for every input. They're about the answer that's worked out, for the holds as they lie on the grid, and "the minimum" is the exact span before it's rounded up.

- **The wall is the one that the file describes.** Once an accepted file is split into words, none is passed over, and each panel, hold, start and finish is what its line says. Each hold is at its nearest grid point, names are distinct, and origins and chains are within their limits.
- **The minimum works, and nothing smaller does.** The moves lead from the start to the finish, one hand at a time, and never match on a `single` hold. Without `--span` they fit the minimum, and no fewer would. The widest stretch is their first widest position, and a route is only called impossible if no span finishes it.
- **The verdict for `--span` is right.** The minimum is the same, and a climber is said to finish exactly when they can, which is when their span is at least the minimum rounded up. The choice of moves, what's to spare, the stretches that are too wide, their excess and the holds out of reach are all as described above. A climber who can't finish always has a stretch to fix.
- **The command reports on the route and the span that it read.** Exit codes 0 to 4 mean what the table says, and 0 and 4 come only after the whole output. It warns of just the points described above, with all of their holds in order, and only for an accepted file.
- **The searches always end.** They can't crash, and nor can parsing or wording the report, short of running out of memory or failing one check that's made as the program runs: that a sine or a cosine is between -1 and 1.

Squared distances and rounding a length up are proved exactly. Places are proved to within 0.00000001 cm, plus 0.000000001 cm for each `on` panel that leads to them, and chain lengths to within 0.00000001 cm for each. The proofs trust the library's sine and cosine, and its reading of numbers.

The rest is only tested. The tests check that:

- The input is read and split into lines, words and comments correctly, and stray line breaks and control characters are refused.
- A good file is accepted, and a bad one gets the right message.
- The errors in origins don't add up along a chain to more than 0.00000001 cm. That's tried on 100,000 panels that cover 100 m, and on folded chains of up to the full 1000000 cm.
- The help, the report and the warnings have the right words, including the report's numbers, its marks and which hand it says moves.
- Warnings are written once each and in order, and one that can't be written changes nothing else.
- The number after `--span` is read correctly, and any printed minimum is within that option's limit.
- A closed pipe gives 141, and ties between sequences or between grid points are settled as NOTES.md says.

## Working on it

`stet prove` checks the proofs, and `stet test --scripts` runs the tests. NOTES.md has the rules that a change has to keep, and the finer points of the program's behavior.

The main claims are on `read_lines`, `Panel.locate`, `Panel.attach`, `solve`, `verdict.check` and `main`. They rest on definitions of what the lines mean (src/proofs/route_file.stet), where a hold or an origin is (the ends of src/spot.stet and src/panel.stet), the rules of climbing (the end of src/route.stet) and excess (the ends of src/climber.stet and src/excess.stet).

Each module's tests are beside it, and those of the whole command are in src/end_to_end. They include random walls, where each hold is compared with a model of the rotations that has no sine or cosine (src/space.tests), and every word of the report with a slow, plain solver (src/model.tests).
