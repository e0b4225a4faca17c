# Reviews

## 2027-01-06, at a6e3f49

No bug found on any wall that a gym could have.

### What was tried
- About 4,900 random walls of `at` and `on` panels, with ties, single-hand holds, origins beyond the limit and names such as `on` and `single`. Each was compared with a separate solver, which has 60-digit geometry and searches every two-hand position. Those with an answer were run with no span and four spans, including the printed minimum and 0.001 cm less. Every exit code, number and mark agreed.
- The 16 given cases, and README.md's two reports. 1,500 walls with only `at` panels, many with holds halfway between grid points, print the same bytes as they did at 6140dde, before `on`.
- Odd numbers, spans, names, line ends, encodings and `on` lines. A file given twice, cut at each byte, reached through a link, or overwritten during a run. The report piped back in, a full disk, and closed input and output.
- Five layouts of 10,000 holds (at most 2.3 s, with or without `--span`), 1,000,000 panels in a chain or all on one (0.5 s), and opposite corners of the largest wall.

### For the owner to decide
1. **A reach may pass through a panel,** as NOTES.md says, so the span can be too small for a real climber. These holds are on opposite faces of a fin that's 20 cm thick. The span is 20.000 cm, with no warning, however far away the fin's edge is. That follows SPEC.md's "straight line through space", but README.md doesn't point it out.

       panel front at 0 0 0
       hold a 0 100
       panel back at 400 0 -20 turn 180
       hold b 400 100
       start a a
       finish b b

2. **A file that's cut short can still be accepted,** if its start and finish lines come before the cut. A last line of `hold b 0 150` that's cut to `hold b 0 15` gave 15.000 cm for 150.000. The format has no end mark, so nothing shows that the file is incomplete.
3. **Errors add up along hundreds of kilometers of `on` panels.** This is NOTES.md's open question, and can't affect a gym. It breaks one more rule than the question names:
   - Rule 7: after 4,000 panels that are each `on` the last at `0 100000`, with tilts of 60 and 240 by turns, a hold 0.00050002 cm above the first origin goes to 0.000, and not 0.001.
   - "An `on` panel whose origin works out to exactly 100000 cm is accepted": begin with `panel p0 at 0 0 -100000 turn 180`, and put each panel `on` the last at `100000 0`, with turns of -360 and 180 by turns. Every origin's Z is exactly -100000, but p545 is refused as beyond the limit.

The owner has already settled that the span has no margin for the grid. A setter can see that with round numbers: for two holds 150 cm apart up one panel, `--span 150` is too short by 0.001 cm at 48 of the 91 whole tilts from 0 to 90, such as 20, 30 and 40.
