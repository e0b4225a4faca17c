# Notes

## Open questions about the spec
- **Does it matter which hand finishes on which hold?** The spec gives "hand positions", so it does here: `finish a b` wants the left hand on a and the right on b. The other way round can need a different span.
- **May the hands cross?** The spec only limits their distance, so they may cross, and move down or sideways, freely.
- **Should the printed span allow for the grid?** The spec has holds rounded first, so it doesn't. Holds at -0.0004 and 100.0004 give 100.000, and two that are 100 cm apart up a 30 degree overhang give 100.001. Adding 0.002 cm would always cover the unrounded wall, but the span would no longer be the smallest.
- **Does it matter which way a hold goes that's halfway between grid points?** The spec doesn't say, and floats decide. So one spot can land on either of two neighboring points, depending on the panel that it's measured from. Exact decimal arithmetic would settle that for most walls, at the cost of a second way to place a hold.
- **Should names be limited?** They aren't. Two that look alike, such as é written as one character and as two, are different holds that the report can't tell apart. A very long one is repeated for each hold or move: a panel with a 100,000-letter name and 5,000 holds takes 1 GB. Refusing such names would end both.

## Rules that must always hold
1. A climber with the reported span can finish: the moves lead from the start to the finish, one hand at a time, and no position is wider than that span.
2. No climber with a smaller span can finish, by any moves.
3. Both hands are never on one single-hand hold, not even at the start or the finish.
4. A route is only called impossible if no span at all finishes it.
5. The stretch that's called the widest is in the moves, and none of them is wider.
6. Rounding never flips a close call: a hold is rounded to the grid once, distances are straight lines through space that are compared exactly, and the printed span is never too short for the holds on the grid.
7. Each hold is at the grid point nearest to where the file puts it, on any panel at any angle. Within a hundred-thousandth of a step of halfway, either neighbor will do.
8. No part of a file is passed over, except a comment.

## Other rules
- A start or a finish that matches on a single-hand hold is a mistake in the input (exit code 2), and not an impossible route.
- The start and the finish count as stretches. A route that starts at its finish has no moves, and needs the span of that one position.
- Among equally short sequences, the order of the holds in the file decides, so a file always gives the same answer.
- A panel has no edges, and blocks nothing: a hold may be anywhere on its plane, and a reach may pass through it.
- A hold that's halfway between grid points goes away from zero if a float can hold its place exactly, as with 0.0625. Others may go either way: 0.5005 becomes 0.500.
- Two holds at one grid point are still two holds, so a hand on each isn't a match.
- No two holds share a name, even on different panels, and nor do two panels. Case matters, and a name can't have control characters.
- Lines end with LF or CR LF. Any other line break with text on both sides, such as a lone CR or U+2028, is a mistake, even in a comment.
- There's exactly one start line and one finish line, anywhere in the file. Only the first mistake that's found is reported.
