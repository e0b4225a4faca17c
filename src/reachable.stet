// Finds the holds that a climber with a given span can't get to.
import ./grid { Squared }
import ./grips { Grip, grip_count, is_in_reach, is_reachable, left_grip, right_grip }
import ./route { Position, Route, Walk, can_touch, has_hold, is_attempt, width }

part proofs/reachable

type Progress = unseen | seen | explored

// Returns the holds that neither hand can get on by any moves from the start, in the file's order.
pub fn out_of_reach(route: Route, span: Squared) -> List<Size> {
  claim terminates
  claim never panics
  claim every hold in result { hold < route.holds.size }
  claim every i in 1..result.size { result[i - 1] < result[i] }
  claim every hold in 0..route.holds.size { result.has(hold) == not can_touch(route, hold, span) }

  progress = explore(route, span)
  proof seen_means_touched(route, span, progress)
  var holds = List<Size>()
  for hold in 0..route.holds.size {
    invariant every listed in holds { listed < hold }

    if progress[grips.left(hold)] is :unseen and progress[grips.right(route, hold)] is :unseen {
      holds.push(hold)
    }
  }

  holds
}

// Explores every grip that the climber can get to, and leaves the others unseen.
fn explore(route: Route, span: Squared) -> List<Progress> {
  claim terminates
  claim are_sound(route, span, result) and are_complete(route, span, result)
  claim not result.has(:seen)

  var progress = List.filled(grips.count(route), Progress.unseen)
  if route.stretch(route.start) > span { return progress }

  progress[grips.left(route.start.left)] = :seen
  progress[grips.right(route, route.start.right)] = :seen
  proof grips.witness(route, Walk { positions: [route.start] }, span)
  while progress.find(:seen) is some(grip) {
    invariant are_sound(route, span, progress) and are_complete(route, span, progress)
    decreases progress.count(each => each != :explored)

    proof grips.partners_are_reachable(route, grip, span)
    progress[grip] = :explored
    see_partners(route, span, grip, edit progress)
  }

  progress
}

// Marks each unseen grip that's in reach of this one as seen.
fn see_partners(route: Route, span: Squared, grip: Grip, edit progress: [Progress]) {
  require grip < progress.size == grips.count(route)
  claim every other in 0..progress.size {
    progress[other]
      == if (old progress)[other] == :unseen and is_in_reach(route, span, grip, other) {
        Progress.seen
      } else {
        (old progress)[other]
      }
  }

  claim progress.count(each => each != :explored) == (old progress).count(each => each != :explored)

  (first, end) = grips.partners(route, grip)
  for partner in first..end {
    if progress[partner] is not :unseen { continue }
    if grips.link(route, grip, partner) is some(stretch) and stretch <= span {
      progress[partner] = :seen
    }
  }
}
