// Finds the rows that are to blame when an import would break a booking.
import ../obstacles { Obstacle, obstacles_in, turned_in }
import ../project { Project }
import ./matching { Change }
import ./problems { Problem }

// `after` has all the changes, since one row may make room in a booking for another's value.
pub fn booking_problems(changes: [Change], before: Project, after: Project) -> List<Problem> {
  var problems = List<Problem>()
  for found in take obstacles_in(after) {
    obstacle = Frozen.of(found)
    for change in changes {
      if change.id is some(id) and is_to_blame(id, obstacle.value, before, after) {
        problems.push(Problem { row: change.row, fault: :breaks_booking(obstacle) })
      }
    }
  }

  problems
}

// An import changes no limit, so only a higher value can put a booking over one.
fn is_to_blame(id: Int, obstacle: Obstacle, before: Project, after: Project) -> Bool {
  match obstacle.cause {
    :object(at_fault, _) => at_fault == id
    :resized(crate) => crate.pieces.any(piece => piece.artwork.id == id)
      and turned_in(crate, before).any(artwork => artwork.id == id)
    :over(_) => obstacle.booking.has_object(id) and value_in(after, id) > value_in(before, id)
  }
}

fn value_in(entered: Project, id: Int) -> Int {
  entered.artwork(id)?.details.value else panic("a booked object has a value")
}
