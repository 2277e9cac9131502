// Decides what a report shows: all of the plan, or just what bears on the rooms being poured.
import ./pipe { Pipe }
import ./plan { Area, Plan }
import ./plane { Line, tolerance }
import ./statements { Invalid }

// Chosen rooms are given by their positions, in the plan's order.
pub type Sheet = whole | chosen(rooms: List<Size>)

// With no names, it's the whole report.
pub fn choose(plan: Plan, names: [Text]) -> Sheet {
  if names.is_empty() { return :whole }
  if names.first_where(name => not plan.rooms.any(room => room.name == name)) is some(unknown) {
    fail Invalid { line: none, reason: "no room named {unknown}" }
  }

  var rooms = List<Size>()
  for index, room in plan.rooms {
    if names.has(room.name) { rooms.push(index) }
  }

  :chosen(rooms)
}

pub fn Sheet.shows_room(self, room: Size) -> Bool {
  :chosen(rooms) = self else return true
  rooms.has(room)
}

pub fn Sheet.shows_loop(self, plan: Plan, pipe: Pipe) -> Bool {
  :chosen(rooms) = self else return true
  pipe.pieces.any(piece => runs_through(plan, piece.line, rooms))
}

// This cuts the line and finds each part's room as passes.stet does for a drilling fault.
fn runs_through(plan: Plan, line: Line, rooms: [Size]) -> Bool {
  if rooms.all(room => line.bounds().distance_to(plan.rooms[room].outline.bounds) > tolerance) {
    return false
  }

  plan.cut_at_walls(line).any(part => {
    plan.room_around(part.at(0.5)) is some(room) and rooms.has(room)
  })
}

pub fn Sheet.shows_door(self, plan: Plan, door: Area) -> Bool {
  :chosen(rooms) = self else return true
  rooms.any(room => door.outline.touches_edge_of(plan.rooms[room].outline))
}
