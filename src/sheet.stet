// Decides what a report shows: all of the plan, or just what bears on the rooms being poured.
import ./plan { Plan }
import ./statements { Invalid }

// Chosen rooms are given by their positions, in the plan's order.
pub type Sheet = whole | chosen(rooms: List<Size>)

// With no names, it's the whole report.
pub fn choose(plan: Plan, names: [Text]) -> Sheet {
  if names.is_empty() { return :whole }
  if names.first_where(name => not plan.rooms.any(room => room.name == name)) is some(unknown) {
    fail Invalid { line: none, reason: "no room named {unknown}" }
  }

  var rooms = List<Size>()
  for index, room in plan.rooms {
    if names.has(room.name) { rooms.push(index) }
  }

  :chosen(rooms)
}

pub fn Sheet.shows_room(self, room: Size) -> Bool {
  :chosen(rooms) = self else return true
  rooms.has(room)
}
