// Why the grips that the search sees are just those that the climber can get to.
part of reachable

// The climber can get to each grip that has been seen.
spec fn are_sound(route: Route, span: Int, progress: [Progress]) -> Bool {
  progress.size == grip_count(route) and every grip in 0..progress.size {
    progress[grip] == :unseen or is_reachable(route, grip, span)
  }
}

// The start has been seen if it fits, and so has each grip that's in reach of an explored one.
spec fn are_complete(route: Route, span: Int, progress: [Progress]) -> Bool {
  progress.size == grip_count(route)
    and (width(route, route.start) > span or has_seen(route, progress, route.start))
    and every a in 0..progress.size {
      every b in 0..progress.size {
        if progress[a] == :explored and is_in_reach(route, span, a, b) { progress[b] != :unseen }
      }
    }
}

spec fn has_seen(route: Route, progress: [Progress], position: Position) -> Bool {
  left_grip(position.left) < progress.size
    and right_grip(route, position.right) < progress.size
    and progress[left_grip(position.left)] != :unseen
    and progress[right_grip(route, position.right)] != :unseen
}

// Once every grip that has been seen is explored, no attempt can leave them.
proof fn stays_seen(route: Route, span: Int, progress: [Progress], positions: [Position], at: Int) {
  require are_complete(route, span, progress), not progress.has(:seen)
  require is_attempt(route, positions, span), 0 <= at < positions.size
  claim has_seen(route, progress, positions[at])
  decreases at

  if at > 0 { stays_seen(route, span, progress, positions, at - 1) }
}

proof fn seen_means_touched(route: Route, span: Int, progress: [Progress]) {
  require are_sound(route, span, progress), are_complete(route, span, progress)
  require not progress.has(:seen)
  claim every hold in 0..route.holds.size {
    can_touch(route, hold, span)
      == (progress[left_grip(hold)] != :unseen or progress[right_grip(route, hold)] != :unseen)
  }

  prove every walk: Walk {
    if is_attempt(route, walk.positions, span) {
      has_seen(route, progress, walk.positions[walk.positions.size - 1])
    }
  } by {
    stays_seen(route, span, progress, walk.positions, walk.positions.size - 1)
  }
}
