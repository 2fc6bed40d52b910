// No heading of the start times is passed over, and no trip goes under the wrong one.
import test_tabs { css }
import ../../testing/pastes { pasted, refused, shown_at, starts_on }
import ../../testing/print_steps { retype_trips, summary }
import ../../testing/steps { open_small_line, poster_text }

test "day types side by side in a heading are refused, with the trips below them" {
  trips = each(
    "\tWorkdays\tSaturday\tSunday\nA\t5:00\t6:10\t7:20",
    ";Workdays;Saturday\nA;5:00;6:10",
    "Workdays  Saturday\nA 5:00 6:10",
    "Workdays,  Saturday\nA 5:00 6:10",
    "Workdays\u{a0} Saturday\nA 5:00 6:10",
    "School days, Prázdniny\tSaturday\nA 5:00 6:10",
  )

  expect refused(pasted(trips)) == ["Start times 1: Saturday"]
  expect shown_at("Akát", pasted("Sunday\nA 4:00\n{trips}")) == ["", "", "", "4:00"]
}

test "a gap that parts no two day types isn't taken for a column" {
  (trips, shown) = each(
    ("\tSo , Ne\t\t\nA 5:00", ["", "", "5:00", "5:00"]),
    ("So, School  days, Ne\nA 5:00", ["5:00", "", "5:00", "5:00"]),
    ("Saturday\tSo\nA\t5:00\t6:10", ["", "", "5:00 6:10", ""]),
    ("A 5:00-5:10 So every 10", ["", "", "5:00 5:10", ""]),
  )

  expect refused(pasted(trips)).is_empty()
  expect shown_at("Akát", pasted(trips)) == shown.map(it => "{it}")
}

test "a heading that's followed by another heading is refused" {
  (trips, mistakes) = each(
    ("Saturday\n# and\nSunday\nA 6:10", "1: Saturday"),
    ("So, Ne\n\nPD\nPrázdniny\nA 6:10", "1: So, Ne|3: PD"),
    ("Saturday\nPrázdniny 2027\nA 6:10", "1: Saturday|2: 2027"),
    ("Prázdniny 2027\nSaturday\nA 6:10", "1: 2027"),
  )

  expect refused(pasted(trips)).join("|").replace("Start times ", "") == mistakes
}

test "a heading may end the text, or stand above a line that has its own day type" {
  expect refused(pasted(each("Workdays\nA 5:00\nSaturday", "Saturday\nSunday A 5:00"))).is_empty()
}

test "the trips below a heading with a number in it aren't taken for the heading before" {
  source = pasted("Workdays\nA 5:00\nPrázdniny 2027\nA 7:20")
  expect refused(source) == ["Start times 3: 2027"]
  expect shown_at("Akát", source) == ["5:00", "5:00", "", ""]
}

test "a heading's mistake is explained, and its word is pointed at" {
  (text, mistake) = each(
    ("Saturday\nSundy\nA 6:00\nA 6:00", "Sundy|“Sundy” isn't a day type or a route."),
    (
      "Workdays\tSaturday:\nA 5:00 6:10",
      "Saturday:|Day types can't head columns. Give each day type its own heading, or join them with a comma if they share their trips.",
    ),
    (
      "So\nNe\nA 6:10",
      "So|This heading has no trips, since another follows it. If they share their trips, join them on one line with a comma. Otherwise give this one its trips, or remove it.",
    ),
  )

  expect starts_on(:saturday, text) == [mistake]
}

test "day types pasted as columns are pointed at, and stop the printing" with test_tabs {
  tab = open_small_line()
  retype_trips(tab, "Daily A 4:00\n\tWorkdays\tSaturday\tSunday\nA\t5:00\t6:10\t7:20")
  expect summary(tab) == "The timetable has 1 mistake" and not tab.is_visible("Print all")
  tab.click("Go to the timetable")
  expect tab.texts(css(".mistakes li")) == [
    "Start times, line 2 Day types can't head columns. Give each day type its own heading, or join them with a comma if they share their trips.",
  ]
  expect poster_text(tab) == ["Every day", "4 00"]
}

// The next test draws headings, trips and remarks in any order.
table RowKind | text: Str          | day: Day? {
  saturday    | "Saturday"         | :saturday
  sunday      | "Ne:"              | :sunday
  holidays    | "\tPrázdniny\t"    | :school_holiday
  dated       | "Prázdniny 2027"   | none
  numbered    | "2. část;Saturday" | none
  worded      | "Sunday mornings"  | none
  trip        | "A"                | none
  remark      | "# Sunday"         | none
  blank       | ";;"               | none
}

fn is_refused_heading(row: RowKind) -> Bool { row is :dated | :numbered | :worded }

type Rows = List<RowKind> where it.size <= 10

test "each heading has the trips below it, or else the clerk is told of it" (rows: Rows) {
  var lines: List<Text> = ["School days", "A 4:00"]
  var meant: List<(Int, Int)> = [(4, Int(Day.school_day))]
  var day: Day? = :school_day, without_trips: Int? = none, doubtful = List<Int>()
  for at, row in rows {
    lines.push(if row is :trip { "A {5 + at}:00" } else { row.text })
    if row is :trip {
      if day is some(known) { meant.push((5 + at, Int(known))) }
      without_trips = none
    } else if row is not :remark | :blank {
      if without_trips is some(line) { doubtful.push(line) }
      if is_refused_heading(row) { doubtful.push(lines.size) }
      without_trips = if is_refused_heading(row) { none } else { lines.size }
      day = row.day
    }
  }

  reading = pasted(lines.join("\n")).read()
  trips = reading.timetable.routes[0].trips
  expect trips.map(trip => (trip.times[0] / 60, Int(trip.day))).sorted() == meant
  expect reading.mistakes.map(it => Int(it.1.piece?.line else 0)) == doubtful
}
