// Decides what a report shows: all of the plan, or just what bears on the rooms being poured.
import ./pipe { Pipe }
import ./plan { Area, Plan }
import ./plane { Line, tolerance }
import ./statements { Invalid }

// Chosen rooms are given by their positions, in the plan's order.
pub type Sheet = whole | chosen(rooms: List<Size>)

// With no names, it's the whole report.
pub fn choose(plan: Plan, names: [Text]) -> Sheet {
  // A name that's mistyped never gets a sheet that lacks its room, and good names always get one.
  claim succeeds == every name in names { has_room_named(plan, name) }
  claim if succeeds { is_sheet_for(result, plan, names) }
  claim if succeeds {
    every index, room in plan.rooms {
      result.shows_room(index) == (names.is_empty() or names.has(room.name))
    }
  }

  if names.is_empty() { return :whole }
  if names.first_where(name => not plan.rooms.any(room => room.name == name)) is some(unknown) {
    fail Invalid { line: none, reason: "no room named {unknown}" }
  }

  var rooms = List<Size>()
  for index, room in plan.rooms {
    if names.has(room.name) { rooms.push(index) }
  }

  :chosen(rooms)
}

spec fn has_room_named(plan: Plan, name: Text) -> Bool {
  any room in plan.rooms { room.name == name }
}

// The sheet has just the rooms that are named, each once and in the plan's order.
spec fn is_sheet_for(sheet: Sheet, plan: Plan, names: [Text]) -> Bool {
  :chosen(rooms) = sheet else return names.is_empty()
  not names.is_empty()
    and (every at in 1..rooms.size { rooms[at - 1] < rooms[at] })
    and (every room in rooms { room < plan.rooms.size })
    and every index, room in plan.rooms { rooms.has(index) == names.has(room.name) }
}

pub fn Sheet.shows_room(self, room: Size) -> Bool {
  :chosen(rooms) = self else return true
  rooms.has(room)
}

pub fn Sheet.shows_loop(self, plan: Plan, pipe: Pipe) -> Bool {
  :chosen(rooms) = self else return true
  pipe.pieces.any(piece => runs_through(plan, piece.line, rooms))
}

fn runs_through(plan: Plan, line: Line, rooms: [Size]) -> Bool {
  if rooms.all(room => line.bounds().distance_to(plan.rooms[room].outline.bounds) > tolerance) {
    return false
  }

  plan.cut_at_walls(line).any(part => plan.room_of_part(part) is some(room) and rooms.has(room))
}

pub fn Sheet.shows_door(self, plan: Plan, door: Area) -> Bool {
  :chosen(rooms) = self else return true
  rooms.any(room => door.outline.touches_edge_of(plan.rooms[room].outline))
}
