// Finds the single-hand holds that may have been listed twice, as under both panels of a seam. The
// search takes each listing for a hold of its own, so it could put a hand on each.
import ./route { Hold }

// Returns the holds at each grid point that has several, at least one of them for a single hand.
// The groups are in the order of their first holds.
pub fn find(holds: [Hold]) -> List<List<Hold>> {
  claim never panics

  // A group is all the holds at one such point, in the file's order.
  claim every group in result {
    group.size >= 2
      and (any hold in group { hold.is_single_hand })
      and group == holds.filter(hold => hold.point == group[0].point)
  }

  // A single-hand hold that shares its point is never left out.
  claim every a in 0..holds.size {
    every b in 0..holds.size {
      if a != b and holds[a].is_single_hand and holds[a].point == holds[b].point {
        any group in result { group.has(holds[a]) }
      }
    }
  }

  holds
    .group_by(hold => hold.point)
    .values()
    .filter(group => group.size > 1 and group.any(hold => hold.is_single_hand))
}
