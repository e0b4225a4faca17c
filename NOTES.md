# Notes

## Rules that must always hold
1. The moves lead from the start to the finish, one hand at a time. No position in them is wider than the reported minimum span, or for a climber who finishes, than their `--span`.
2. No climber with a smaller span can finish by any moves, and a route is only called impossible if no span at all finishes it.
3. Both hands are never on one single-hand hold, not even at the start or the finish.
4. The stretch that's called the widest is in the moves, and none of them is wider.
5. Each hold is rounded once, to the grid point nearest to where the file puts it, on any panel at any angle, at the end of any chain that's accepted. Within a hundred-thousandth of a step of halfway, either neighbor will do.
6. Rounding never flips a close call. Distances are straight lines through space that are compared exactly, so a climber is said to finish exactly when they can. As a `--span`, the printed minimum always finishes, and 0.001 cm less never does.
7. No part of a file is passed over, except a comment.
8. When a climber can't finish, the moves shown are legal apart from the marked stretches, and no sequence that fits the minimum span has less excess in all.
9. A hold is called out of reach exactly when that climber can't get a hand on it.
10. When a panel's place or angles change, each panel that's on it follows, and keeps its own angles.
11. There's a warning exactly when an accepted file has a single-hand hold that shares its grid point with another hold. It never changes the report or the exit code, even if it can't be written.

## Other rules
- The finish names which hand is where: `finish a b` wants the left hand on a and the right on b. The other way round can need a different span.
- The hands may cross, and move down or sideways, freely. Only their distance is limited.
- A route that starts at its finish has no moves, and needs the span of that one position.
- Among equally good sequences, the order of the holds in the file decides, so a file and a span always give the same answer.
- Giving `--span` twice is a mistake in the command line.
- A climber may go on past the finish, so a hold beyond it can be in reach.
- A panel has no edges: a hold may be anywhere on its plane.
- An `on` panel whose origin works out to exactly 100000 cm is accepted. To allow for floating-point arithmetic, so is one that's up to 0.00000001 cm beyond. The limit holds for a panel with no holds too.
- A panel whose origin and chain length are both over their limits is refused for its origin.
- A hold that's halfway between grid points may go either way: 0.0625 becomes 0.063, and 0.5005 becomes 0.500. So one spot can land on either of two neighboring points, depending on the panel that it's measured from.
- Warnings are printed before the search begins, so they come ahead of the report or any other message.
- Case matters in a name. A name may be of any length, and two that only look alike are different.
- Lines end with LF or CR LF. Any other line break with text on both sides, such as a lone CR or U+2028, is a mistake, even in a comment.
- Only the first mistake that's found in a file is reported.
