// No heading of the start times is passed over, and no trip goes under the wrong one. This test
// draws headings, trips and remarks in any order.
import ./testing/pastes { pasted }
import ./rules/timetable { Day }

table Row  | text: Str          | day: Day? {
  saturday | "Saturday"         | :saturday
  sunday   | "Ne:"              | :sunday
  holidays | "\tPrázdniny\t"    | :school_holiday
  dated    | "Prázdniny 2027"   | none
  numbered | "2. část;Saturday" | none
  worded   | "Sunday mornings"  | none
  trip     | "A"                | none
  remark   | "# Sunday"         | none
  blank    | ";;"               | none
}

fn is_refused_heading(row: Row) -> Bool { row is :dated | :numbered | :worded }

type Rows = List<Row> where it.size <= 10

test "each heading has the trips below it, or else the clerk is told of it" (rows: Rows) {
  var lines: List<Text> = ["School days", "A 4:00"]
  var meant: List<(Int, Int)> = [(4, Int(Day.school_day))]
  var day: Day? = :school_day, without_trips: Int? = none, doubtful = List<Int>()
  for at, row in rows {
    lines.push(if row is :trip { "A {5 + at}:00" } else { row.text })
    if row is :trip {
      if day is some(known) { meant.push((5 + at, Int(known))) }
      without_trips = none
    } else if row is not :remark | :blank {
      if without_trips is some(line) { doubtful.push(line) }
      if is_refused_heading(row) { doubtful.push(lines.size) }
      without_trips = if is_refused_heading(row) { none } else { lines.size }
      day = row.day
    }
  }

  reading = pasted(lines.join("\n")).read()
  trips = reading.timetable.routes[0].trips
  expect trips.map(trip => (trip.times[0] / 60, Int(trip.day))).sorted() == meant
  expect reading.mistakes.map(it => Int(it.1.piece?.line else 0)) == doubtful
}
