// A merged day cell is only pasted in its first row, so the rows below that aren't read.
import ../../rules/timetable { Day }
import ../../testing/pastes { pasted, refused, shown_at, starts_on }
import ../../testing/spreadsheets { Gap }

test "a row below a merged day cell isn't taken for the heading's days" {
  gap = each(";", "\t")
  source = pasted("Workdays\nA 5:00\nSaturday;A;6:10\n;A;7:20".replace(";", gap))
  expect refused(source) == ["Start times 4: A"]
  expect shown_at("Akát", source) == ["5:00", "5:00", "6:10", ""]
}

test "empty cells that no day cell could cover leave a row with the heading's days" {
  source = pasted("Workdays\n;A;5:00\nA;6:10;Saturday\nA;7:20;")
  expect refused(source).is_empty()
  expect shown_at("Akát", source) == ["5:00 7:20", "5:00 7:20", "6:10", ""]
}

test "the mistake below a merged day cell says to write the day type" {
  (text, mistake) = each(
    (
      "PD\nNe;A;6:10\n;A;7:20",
      "A|This row's day cell is empty, so it could be for the days of the row above, or of the heading. Write the day type in each row.",
    ),
    ("Ne;A;6:10\n;A;7:20", "A|Put a day type, such as “Workdays”, on or above this line."),
  )

  expect starts_on(:saturday, text) == [mistake]
}

// Some rows of start times. A merged day cell is only pasted in the first of its rows.
type Height = Int where 1 <= it <= 3
type Block = merged_saturday(Height) | no_day | sunday_last | indented_under_heading
type Blocks = List<Block> where it.size <= 6

fn rows_of(block: Block) -> List<(Text, Day)> {
  match block {
    :merged_saturday(height) =>
      List.filled_by(height, at => (if at == 0 { "So|A|TIME" } else { "|A|TIME" }, Day.saturday))
    :no_day => [("A|TIME|", :school_day)]
    :sunday_last => [("|A|TIME|Ne", :sunday)]
    :indented_under_heading => [("Školní dny\n|A|TIME", :school_day)]
  }
}

test "no trip beside a merged day cell is shown on other days, and the clerk is told of each cell" (
  blocks: Blocks,
  gap: Gap,
  has_margin: Bool,
  has_remarks: Bool,
) {
  var text = "Školní dny\nA 4:00", meant: List<(Int, Day)> = [(4, :school_day)]
  var doubtful = List<Int>(), hour = 4
  for block in blocks {
    for at, (row, day) in rows_of(block) {
      hour += 1
      if has_remarks { text.add("\n||\n# early") }
      text.add("\n{if has_margin { "|" } else { "" }}{row.replace("TIME", "{hour}:00")}")
      if at == 0 { meant.push((hour, day)) }
      if at == 1 { doubtful.push(text.lines().size) }
    }
  }

  reading = pasted(text.replace("|", gap.text)).read()
  trips = reading.timetable.routes[0].trips.map(trip => (trip.times[0] / 60, trip.day))
  expect trips.sorted_by(it => it.0) == meant
  expect reading.mistakes.map(it => Int(it.1.piece?.line else 0)) == doubtful
}
