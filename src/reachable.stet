// Finds the holds that a climber with a given span can't get to.
import ./grid { Squared }
import ./grips { Grip }
import ./route { Route }

type Progress = unseen | seen | explored

// Returns the holds that neither hand can get on by any moves from the start, in the file's order.
pub fn out_of_reach(route: Route, span: Squared) -> List<Size> {
  progress = explore(route, span)
  var holds = List<Size>()
  for hold in 0..route.holds.size {
    if progress[hold] is :unseen and progress[route.holds.size + hold] is :unseen {
      holds.push(hold)
    }
  }

  holds
}

// Explores every grip that the climber can get to, and leaves the others unseen.
fn explore(route: Route, span: Squared) -> List<Progress> {
  var progress = List.filled(grips.count(route), Progress.unseen)
  if route.stretch(route.start) > span { return progress }

  progress[grips.left(route.start)] = :seen
  progress[grips.right(route, route.start)] = :seen
  while progress.find(:seen) is some(grip) {
    progress[grip] = :explored
    see_partners(route, span, grip, edit progress)
  }

  progress
}

// Marks each unseen grip that's in reach of this one as seen.
fn see_partners(route: Route, span: Squared, grip: Grip, edit progress: [Progress]) {
  require grip < progress.size == grips.count(route)

  (first, end) = grips.partners(route, grip)
  for partner in first..end {
    if progress[partner] is not :unseen { continue }
    if grips.link(route, grip, partner) is some(stretch) and stretch <= span {
      progress[partner] = :seen
    }
  }
}
