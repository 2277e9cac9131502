// Splits a plan's text into statements, such as `room Back hall: 0,0 2000,3000`.
import unicode
import ./grid { Coordinate, Point }

// Why a plan can't be checked. `line` is none if no one line is to blame.
pub data Invalid { line: Int?, reason: Text }

pub data Word { text: Text, line: Int }
pub data Statement { line: Int, keyword: Text, name: Text, words: List<Word> }

// A line with a colon starts a statement, and any other line continues the one above.
pub fn split(text: Str) -> List<Statement> {
  var statements = List<Statement>()

  // The line of a comment since the last statement began, if that could have begun another.
  var commented_out: Int? = none
  for index, whole_line in text.trim_prefix("\u{feff}").lines() {
    line = index + 1

    // This comes before the comment is dropped, since a lone CR there could hide statements.
    if whole_line.char_list().any(c => c != '\t' and c.is_unsafe_to_print()) {
      fail Invalid { line, reason: "the line has a control character in it" }
    }

    (content, comment) = whole_line.cut('#')
    if unicode.words(content).is_empty() and comment is some(note) and note.has(':') {
      commented_out = line
    }

    (heading, after_colon) = content.cut(':')
    if after_colon is not none {
      [keyword, ..] = unicode.words(heading)
        else fail Invalid { line, reason: "expected a keyword before the colon" }

      name = unicode.words(heading)[1..].join(" ")
      statements.push(Statement { line, keyword, name, words: [] })
      commented_out = none
    }

    for word in unicode.words(after_colon else content) {
      edit statement = statements.last()
        else fail Invalid { line, reason: "expected a keyword and a colon" }
      if commented_out is some(other) {
        reason = "this line could belong to the comment on line {other}, which has a colon; "
          + "comment this line out too, or move that comment"
        fail Invalid { line, reason }
      }

      statement.words.push(Word { text: word, line })
    }
  }

  statements
}

pub fn Statement.invalid(self, reason: Str) -> Invalid {
  title = if @name.is_empty() { @keyword } else { "{@keyword} {@name}" }
  Invalid { line: @line, reason: "{title}: {reason}" }
}

pub fn Statement.millimeters(self, least: Int) -> Int {
  claim if succeeds { least <= result <= grid.max_coordinate }

  if @words is [word] and word.text.to_int() is some(n) and least <= n <= grid.max_coordinate {
    return n
  }

  fail @invalid("expected one whole number of millimeters, from {least} to {grid.max_coordinate}")
}

pub fn Statement.points(self) -> List<Point> { @words.map(word => word.point()) }

fn Word.point(self) -> Point {
  (before, after) = @text.cut(',')
  (some(x), some(y)) = (before.to_int(), after?.to_int()) else {
    reason = "expected a point in whole millimeters, like 1200,350, but found '{@text}'"
    fail Invalid { line: @line, reason }
  }

  if Coordinate.of(x) is none or Coordinate.of(y) is none {
    reason = "{@text} has a coordinate that's more than {grid.max_coordinate} mm from 0"
    fail Invalid { line: @line, reason }
  }

  Point { x, y }
}
