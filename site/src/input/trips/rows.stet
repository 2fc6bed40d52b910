// Sorts the lines of the start times into headings and rows of trips, and finds the rows that a
// merged day cell may have left empty.
import ../day_words { DayType, take_day_types }
import ../pieces { Piece }
import ../text_lines { lines_of }
import ./route_codes { code_in }
import ./start_words { is_start }

// A spreadsheet pastes a merged day cell in its top row alone. A row that has no day type, and is
// empty in that cell's column, may be the first that the cell covered, or a later one.
pub type Merging = unmerged | first_covered | later_covered

// A line that says something, as its day types and the rest of its words.
pub data Row {
  line: Piece,
  named: List<DayType>,
  rest: List<Piece>,
  is_heading: Bool,
  merging: Merging,
}

// A broken cell needs no check of its own in this text. It's no day type, route, time or shift, so
// it's refused as any unknown word is.
pub fn rows_of(text: Str, codes: [Text]) -> List<Row> {
  var rows = List<Row>(), day_column: Int? = none, merging = Merging.unmerged
  for text_line in lines_of(text) {
    (line, column) = (text_line.piece, text_line.leading_empty_cells)
    (named, rest) = take_day_types(line)
    is_heading = reads_as_heading(named, rest, codes)
    if not is_heading and named.is_empty() and day_column is some(above) and column > above {
      merging = if merging == :unmerged { :first_covered } else { :later_covered }
    } else {
      has_day_cell =
        not is_heading and not named.is_empty() and named[0].piece.start < rest[0].start
      day_column = if has_day_cell { column } else { none }
      merging = :unmerged
    }

    rows.push(Row { line, named, rest, is_heading, merging })
  }

  rows
}

// A heading has no route and no time. With no day type either, a number is a mistyped time.
fn reads_as_heading(named: [DayType], rest: [Piece], codes: [Text]) -> Bool {
  if rest.any(word => code_in(word, codes) is not none or is_start(word)) { return false }
  not named.is_empty() or not rest.any(is_numeric)
}

fn is_numeric(word: Piece) -> Bool { word.text.bytes.first() is some(first) and first.is_digit() }
