// Finds the loops that lie below a door, where someone may drill for its sill. That's no fault.
import ./contacts
import ./obstacles
import ./pipe { Pipe }
import ./plan { Area, Plan }

// Returns the positions of the pipes that would be faults if the door were a drilling zone.
pub fn loops_below(plan: Plan, pipes: [Pipe], door: Area) -> List<Size> {
  claim are_below(result, pipes, door, plan)

  var below = List<Size>()
  for index, pipe in pipes {
    if runs_under(plan, pipe, door) { below.push(index) }
  }

  below
}

fn runs_under(plan: Plan, pipe: Pipe, door: Area) -> Bool {
  claim result == not obstacles.clears_zone(pipe, door, plan)

  margin = plan.settings.zone_margin()
  pipe.pieces.any(piece => {
    not contacts.with_outline(piece, door.outline, piece.with_doubt(margin)).is_empty()
  })
}

// The positions are those of the pipes that don't clear the door, each once and in order.
pub spec fn are_below(positions: [Size], pipes: [Pipe], door: Area, plan: Plan) -> Bool {
  (every at in 1..positions.size { positions[at - 1] < positions[at] })
    and (every position in positions { position < pipes.size })
    and every index, pipe in pipes {
      positions.has(index) == not obstacles.clears_zone(pipe, door, plan)
    }
}
