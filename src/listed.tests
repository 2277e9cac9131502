// Helpers that read the faults back from a report, since its lists are what an installer acts on.
import ./checker
import ./drawing { point }
import ./grid { Point }
import ./report
import ./samples { bare_plan }

// `room` is a room's name, or "Outside the rooms".
pub data Listed { room: Text, at: Point, words: Text }

// Returns each row of a fault, in a report or a sheet that lists no doors.
pub fn read_faults(printed: Str) -> List<Listed> {
  var listed = List<Listed>(), heading = ""
  for line in printed.lines() {
    if not line.starts_with(" ") { heading = line.cut(':').0 }
    if not line.starts_with(" ") or not line.contains(": ") or line.contains("║") { continue }
    cells = line.split_text("  ").map(cell => cell.trim()).filter(cell => not cell.is_empty())
    [first, at, words] = cells else panic("a fault's row has three cells")

    // The first cell is a label, except among a sheet's other rooms.
    room: Text = if heading == "In other rooms" { first } else { heading }
    listed.push(Listed { room, at: point(at), words })
  }

  listed
}

// Returns the faults in the report on a bare plan, none of whose floor is heated.
pub fn listed_in(text: Str, diameter: Int = 16) -> List<Listed> {
  plan = bare_plan("unheated All: -9999,-9999 9999,9999\n{text}", diameter)
  read_faults(report.write(plan, checker.check(plan)))
}
