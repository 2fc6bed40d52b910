// A shift moves each trip of its line by just that much, and no other. This test draws lines with
// and without shifts, and compares the trips with a count on the clock.
import ./input/source { Source }
import ./rules/clock { DayStart }

// Hours into the service day. Shifts here cross its two ends, midnight and the band, and make trips
// meet.
table Hour | of_day: Int {
  first    | 0
  second   | 1
  third    | 2
  late     | 20
  last     | 23
}

table Minute | of_hour: Int {
  sharp      | 0
  just_after | 1
  last_even  | 58
}

table Amount | minutes: Int {
  zero       | 0
  one        | 1
  two        | 2
  half_hour  | 30
  most       | 59
}

table Sign | text: Str | factor: Int {
  plus     | "+"       | 1
  hyphen   | "-"       | -1
  dash     | "–"       | -1
  minus    | "−"       | -1
}

table Layout | text: Str {
  typed      | "DAY ROUTE TIMES SHIFT"
  route_last | "DAY TIMES ROUTE SHIFT # not +7"
  day_last   | "ROUTE\tTIMES\tDAY\tSHIFT\t\t"
  cells      | ";DAY;ROUTE;TIMES;;SHIFT;;"
}

type Entry = single(Minute) | series

data Row {
  is_sunday: Bool,
  is_short: Bool,
  hour: Hour,
  entry: Entry,
  is_marked: Bool,
  shift: (Sign, Amount)?,
  layout: Layout,
}

type Rows = List<Row> where it.size <= 5

fn on_the_clock(time: Int) -> Text { "{time / 60 % 24}:{(time % 60).zero_pad(2)}" }

// The row's starts as they're written, in minutes since the midnight before the service day.
fn starts_of(row: Row, day_start: Int) -> List<Int> {
  hour = (day_start + row.hour.of_day) * 60
  match row.entry {
    :single(minute) => [hour + minute.of_hour]
    :series => [hour, hour + 29, hour + 58]
  }
}

fn text_of(row: Row, day_start: Int) -> Text {
  first = starts_of(row, day_start)[0]
  series = if row.entry is :series { "-{on_the_clock(first + 59)} every 29" } else { "" }
  row.layout.text
    .replace("DAY", if row.is_sunday { "Ne" } else { "So" })
    .replace("ROUTE", if row.is_short { "K" } else { "A" })
    .replace("TIMES", "{on_the_clock(first)}{series}{if row.is_marked { "P" } else { "" }}")
    .replace("SHIFT", row.shift.map(((sign, amount)) => "{sign.text}{amount.minutes}") else "")
}

// A trip's route, day, times at its first two stops, marks and line.
type Seen = (Text, Text, Int, Int, Text, Int)

test "each trip starts just its own line's shift from the written time, or the clerk is told" (
  rows: Rows,
  day_start: DayStart,
) {
  band = (day_start + 2) * 60
  reading = Source {
    routes: "Direction: Dub\nA: Akát > Buk > Dub\nK: Akát > Buk",
    running_times: "Daily {day_start}:00 {on_the_clock(band)}\nAkát > Buk  0 1\nBuk > Dub  0",
    trips: rows.map(row => text_of(row, day_start)).join("\n"),
    notes: "P: Fridays only.",
    day_start,
  }.read()

  var meant = List<Seen>()
  for at, row in rows {
    route: Text = if row.is_short { "K" } else { "A" }
    day: Text = if row.is_sunday { "sunday" } else { "saturday" }
    by = row.shift.map(((sign, amount)) => sign.factor * amount.minutes) else 0
    for start in starts_of(row, day_start).map(written => written + by) {
      if start < day_start * 60
          or meant.any(it => it.0 == route and it.1 == day and it.2 == start) {
        expect reading.mistakes.first().map(it => Int(it.1.piece?.line else 0)) == at + 1
        return
      }

      // A first band that's headed 0:00 holds again from midnight.
      ride = Int(start >= band and (day_start > 0 or start < 24 * 60))
      marks: Text = if row.is_marked { "P" } else { "" }
      meant.push((route, day, start, start + ride, marks, at + 1))
    }
  }

  var seen = List<Seen>()
  for route in reading.timetable.routes {
    for trip in route.trips {
      (times, marks) = (trip.times, trip.marks.join(""))
      seen.push((route.code, trip.day.name, times[0], times[1], marks, trip.source_line))
    }
  }

  expect reading.mistakes.is_empty()
  expect seen.sorted() == meant.sorted()
}
