# Notes

## Open questions about the spec
None.

## Rules that must always hold
1. A climber with the reported minimum span can finish. The moves lead from the start to the finish, one hand at a time, and no position is wider than that span, or than the `--span` of a climber who finishes.
2. No climber with a smaller span can finish, by any moves.
3. Both hands are never on one single-hand hold, not even at the start or the finish.
4. A route is only called impossible if no span at all finishes it.
5. The stretch that's called the widest is in the moves, and none of them is wider.
6. Rounding never flips a close call: a hold is rounded to the grid once, distances are straight lines through space that are compared exactly, and the printed span is never too short for the holds on the grid.
7. In every accepted file, each hold is at the grid point nearest to where the file puts it, on any panel at any angle, at the end of any chain. Within a hundred-thousandth of a step of halfway, either neighbor will do.
8. No part of a file is passed over, except a comment.
9. A climber is said to finish exactly when they can. As a `--span`, the printed minimum span always finishes, and 0.001 cm less never does.
10. When a climber can't finish, the moves shown are legal apart from the marked stretches, and no sequence that fits the minimum span has less excess in all.
11. A hold is called out of reach exactly when that climber can't get a hand on it.
12. When a panel's place or angles change, each panel that's on it follows, and keeps its own angles.
13. A file that has only `at` panels gives the same report as it did before there were `on` panels.
14. There's a warning exactly when an accepted file has a single-hand hold that shares its grid point with another hold.
15. A warning never changes the report or the exit code, even if it can't be written.

## Other rules
- The finish names which hand is where: `finish a b` wants the left hand on a and the right on b. The other way round can need a different span.
- The hands may cross, and move down or sideways, freely. Only their distance is limited.
- The span has no margin for the grid, so it can be up to 0.002 cm off the unrounded wall. Holds at -0.0004 and 100.0004 give 100.000.
- A start or a finish that matches on a single-hand hold is a mistake in the input (exit code 2), and not an impossible route.
- The start and the finish count as stretches. A route that starts at its finish has no moves, and needs the span of that one position.
- Among equally good sequences, the order of the holds in the file decides, so a file and a span always give the same answer.
- Giving `--span` twice is a mistake in the command line.
- A climber may go on past the finish, so a hold beyond it can be in reach.
- A panel has no edges: a hold may be anywhere on its plane.
- The origin of an `on` panel isn't rounded to the grid, so a hold is still rounded only once, however many panels lead to it.
- An `on` panel whose origin works out to exactly 100000 cm is accepted. To allow for floating-point arithmetic, so is one that's up to 0.00000001 cm beyond. The limit holds for a panel with no holds too.
- A panel whose origin and chain length are both over their limits is refused for its origin.
- A hold that's halfway between grid points may go either way: 0.0625 becomes 0.063, and 0.5005 becomes 0.500. So one spot can land on either of two neighboring points, depending on the panel that it's measured from.
- Warnings are printed before the search begins, so they come ahead of the report or any other message.
- No two holds share a name, even on different panels, and nor do two panels. Case matters, and a name can't have control characters. Names have no further limits: they may be of any length, and two that only look alike are different.
- Lines end with LF or CR LF. Any other line break with text on both sides, such as a lone CR or U+2028, is a mistake, even in a comment.
- There's exactly one start line and one finish line, anywhere in the file. Only the first mistake that's found is reported.
