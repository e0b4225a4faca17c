# Reviews

## 2027-01-06, at a6e3f49

No bug found on any wall that a gym could have.

### What was tried
- About 4,900 random walls of `at` and `on` panels, with ties, single-hand holds, origins beyond the limit and names such as `on` and `single`. Each was compared with a separate solver, which has 60-digit geometry and searches every two-hand position. Those with an answer were run with no span and four spans, including the printed minimum and 0.001 cm less. Every exit code, number and mark agreed.
- The 16 given cases, and README.md's two reports. 1,500 walls with only `at` panels, many with holds halfway between grid points, print the same bytes as they did at 6140dde, before `on`.
- Odd numbers, spans, names, line ends, encodings and `on` lines. A file given twice, cut at each byte, reached through a link, or overwritten during a run. The report piped back in, a full disk, and closed input and output.
- Five layouts of 10,000 holds (at most 2.3 s, with or without `--span`), 1,000,000 panels in a chain or all on one (0.5 s), and opposite corners of the largest wall.

### For the owner to decide
1. **A reach may pass through a panel,** as NOTES.md says, so the span can be too small for a real climber. These holds are on opposite faces of a fin that's 20 cm thick. The span is 20.000 cm, with no warning, however far away the fin's edge is. That follows SPEC.md's "straight line through space", but README.md doesn't point it out.

       panel front at 0 0 0
       hold a 0 100
       panel back at 400 0 -20 turn 180
       hold b 400 100
       start a a
       finish b b

2. **A file that's cut short can still be accepted,** if its start and finish lines come before the cut. A last line of `hold b 0 150` that's cut to `hold b 0 15` gave 15.000 cm for 150.000. The format has no end mark, so nothing shows that the file is incomplete.
3. **Errors add up along hundreds of kilometers of `on` panels.** This is NOTES.md's open question, and can't affect a gym. It breaks one more rule than the question names:
   - Rule 7: after 4,000 panels that are each `on` the last at `0 100000`, with tilts of 60 and 240 by turns, a hold 0.00050002 cm above the first origin goes to 0.000, and not 0.001.
   - "An `on` panel whose origin works out to exactly 100000 cm is accepted": begin with `panel p0 at 0 0 -100000 turn 180`, and put each panel `on` the last at `100000 0`, with turns of -360 and 180 by turns. Every origin's Z is exactly -100000, but p545 is refused as beyond the limit.

The owner has already settled that the span has no margin for the grid. A setter can see that with round numbers: for two holds 150 cm apart up one panel, `--span 150` is too short by 0.001 cm at 48 of the 91 whole tilts from 0 to 90, such as 20, 30 and 40.

## 2027-01-06, at 1a6e56c

No bug found. This review looked where the one above didn't.

### What was tried
- 600 random walls of 20 to 90 holds, from no single-hand holds to nothing else, each with no span and five spans. A separate solver that searches every two-hand position agreed with every word of each report, and `stet build` and `stet release` gave the same bytes. The holds were all on the grid, since the review above covered the angles.
- The same walls with the holds shuffled, the route reversed or the hands exchanged kept their span, excess and number of moves. Moved as a whole, they kept their whole report.
- Input that comes a byte at a time from a terminal, a socket, a named pipe or a nonblocking pipe. A slow reader of the output, a limit on the output file's size, a full standard error, and signals while it reads or searches.
- File names that look like options or aren't UTF-8, and other ways to write `--span`. Numbers of a million digits, exponents and spans that could overflow, and decimal commas. Wide, joined and invisible characters in names, and stray line breaks and no-break spaces at either end of a line. Each was read rightly, or refused with exit code 2.
- 19 layouts of 10,000 holds, chosen to be slow. The slowest took 3.0 s, or 6.6 s with `--span`. That's a little over README.md's "a second" and "one to five seconds", but still the few seconds that the owner asked for. 30,000 holds took 27 s, and 100,000 took 5.5 minutes, which no gym has.

### For the owner to decide
1. **A single-hand hold that's listed twice can be matched,** so the span can be too small, with no warning. NOTES.md says that two holds at one grid point are still two holds, but README.md doesn't. A setter could do this by listing a hold on a seam under both of its panels, as with `lip` and `lip2` here:

       panel base at 0 0 0
       hold low 0 200 single
       hold lip 0 300 single
       panel head on base 0 300
       hold lip2 0 0 single
       hold top 0 100 single
       start low lip
       finish lip top

   The span is 100.000 cm, by way of a hand on each, and `--span 150` finishes. Without the `lip2` line it's 200.000 cm, and `--span 150` can't finish. It isn't a bug: one of the ticket's cases starts on two single-hand holds at one point, and expects an answer. So refusing such a file would change that case, but a warning needn't.
