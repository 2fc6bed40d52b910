// A shift moves each trip of its line by just that much, and no other.
import test_tabs { css }
import ../../testing/pastes { starts_on }
import ../../testing/print_steps { listed, open_recorded, retype_trips, summary }
import ../../testing/sample_lines { dub_line, noted_line }
import ../../testing/steps { go_to, open_line, paste, poster_at, refusals }
import ../source { Source }
import ../trip_list

test "every minute from 0 to 59 is read, with a plus or any of the minus signs" {
  minutes = each(0..60)
  expect parse("+{minutes}") == minutes and parse("+{minutes.zero_pad(2)}") == minutes
  for minus in ["-", "–", "−"] { expect parse("{minus}{minutes}") == -minutes }
}

test "only a sign with whole minutes up to 59 is a shift" {
  word =
    each("", "3", "+", "+60", "−60", "+1.5", "+3P", "+0:03", "+-3", "--3", "+99999999999999999999")
  expect parse(word) is none
}

test "a shift moves each trip of its own line, with its marks" {
  expect starts_on(:sunday, "Daily\nA 6:00 7:00-7:30 po 30X +3\nA 8:00\n9:00P;10;Ne;−2;; # early")
    == ["A 6:03", "A 7:03X", "A 7:33X", "A 8:00", "10 8:58P"]
}

test "a moved trip stays with its service day, across midnight and past the day's end" {
  expect starts_on(:sunday, "Ne A 23:58 2:58 29:59 +5\nNe B 3:05 0:01 27:00 -5") == [
    "A 0:03 (after midnight)",
    "A 3:03 (after midnight)",
    "A 6:04 (after midnight)",
    "B 3:00",
    "B 23:56",
    "B 2:55 (after midnight)",
  ]

  expect trip_list.read("Ne A 22:59 +59", ["A"], 23).starts.keys().map(it => Int(it.time))
    == [47 * 60 + 58]
}

test "no trip is moved to before its service day" {
  expect starts_on(:sunday, "Ne A 7:00 3:04-4:00 every 30 -5") == [
    "3:04-4:00|The shift would move the 3:04 trip to before 3:00, when its service day begins. Write a smaller shift, or begin the service day earlier.",
  ]

  list = trip_list.read("Ne A 0:00 -1", ["A"], 0)
  expect list.starts.is_empty()
  expect list.mistakes is [only] and only.message.ends_with("begins. Write a smaller shift.")
}

test "a route's code is still a code if it looks like a shift" {
  (text, start) = each(
    ("So -1 7:00", "-1 7:00"),
    ("So 7:00 -1", "-1 7:00"),
    ("7:00 -1 So", "-1 7:00"),
    ("So 7:00-7:05 every 10 -1", "-1 7:00"),
    ("So 7:00 -1 +3", "-1 7:03"),
    ("So -1 7:00 -1", "-1 6:59"),
    ("So 7:00 -1 -1", "-1 6:59"),
    ("So 10 7:00 -1", "10 6:59"),
    ("So 7:00 10 -1", "10 6:59"),
  )

  list = trip_list.read(text, ["10", "-1"], 3)
  expect list.mistakes.is_empty()
  expect list.starts.keys().map(it => "{it.code} {clock.show(it.time)}") == [start]
}

test "a mistake with a shift points at a word, and says what to write" {
  not_a_shift =
    "isn't a shift. Write a plus or a minus with whole minutes from 0 to 59, such as +3 or -2."
  not_last = "can't follow a shift. Write just one shift, as the last word of its line."
  no_times = "A shift can't be on a heading or a line with no times. Write it at the end of each line of trips that it should move."
  not_a_time = "isn't a time, such as 6:05 or “6:00-8:00 every 10”."
  how_often = "8:00|Say how often in minutes, as in “6:00-8:00 every 10”."
  spacing = "is a shift, write it as one word, with a space before it."
  (text, mistake) = each(
    ("Daily A 7:00 +60", "+60|“+60” {not_a_shift}"),
    ("Daily A 7:00 +1.5", "+1.5|“+1.5” {not_a_shift}"),
    ("Daily A 7:00 +3P", "+3P|“+3P” {not_a_shift}"),
    ("Daily 7:00 A -0:03", "-0:03|“-0:03” {not_a_shift}"),
    ("Daily A 7:00 +3 +2", "+3|“+2” {not_last}"),
    ("Daily A 7:00 +3 8:00", "+3|“8:00” {not_last}"),
    ("Daily A 7:00 +1,5", "+1|“5” {not_last}"),
    ("Daily 7:00 +3 A", "+3|“A” {not_last}"),
    ("Daily +3 A 7:00", "+3|“A” {not_last}"),
    ("A 7:00 +3 Saturday", "+3|“Saturday” {not_last}"),
    ("Daily +3\nA 7:00", "+3|{no_times}"),
    ("Daily\n−2\nA 7:00", "−2|{no_times}"),
    ("Daily A +3", "A|Give the start times of route A on its line."),
    ("Daily A 6:00-8:00 every +10", how_often),
    ("Daily 6:00-8:00 every 10 +3", "6:00-8:00|Say which route this is. The routes are A, B, 10."),
    ("Daily A 7:00 + 3", "+|“+” {not_a_time} If “+3” {spacing}"),
    ("Daily;A;7:00+3;;", "7:00+3|“7:00+3” {not_a_time} If “+3” {spacing}"),
    ("Daily A 7:00–2", "2|“2” {not_a_time} If “–2” {spacing}"),
    ("Daily A 6:00-8:00 every 10+3", "{how_often} If “+3” {spacing}"),
    ("Daily A 6:00 - 8:00", "-|“-” {not_a_time}"),
    ("So + Ne\nA 7:00", "+|“+” isn't a day type or a route."),
  )

  expect starts_on(:saturday, text) == [mistake]
}

// The next test draws lines with and without shifts, and compares the trips with a count on the
// clock.

// Hours into the service day. Shifts here cross its two ends, midnight and the band, and make trips
// meet.
table Hour | of_day: Int {
  first    | 0
  second   | 1
  third    | 2
  late     | 20
  last     | 23
}

table Minute | of_hour: Int {
  sharp      | 0
  just_after | 1
  last_even  | 58
}

table Amount | minutes: Int {
  zero       | 0
  one        | 1
  two        | 2
  half_hour  | 30
  most       | 59
}

table Sign | text: Str | factor: Int {
  plus     | "+"       | 1
  hyphen   | "-"       | -1
  dash     | "–"       | -1
  minus    | "−"       | -1
}

table Layout | text: Str {
  typed      | "DAY ROUTE TIMES SHIFT"
  route_last | "DAY TIMES ROUTE SHIFT # not +7"
  day_last   | "ROUTE\tTIMES\tDAY\tSHIFT\t\t"
  cells      | ";DAY;ROUTE;TIMES;;SHIFT;;"
}

type Entry = single(Minute) | series

data Row {
  is_sunday: Bool,
  is_short: Bool,
  hour: Hour,
  entry: Entry,
  is_marked: Bool,
  shift: (Sign, Amount)?,
  layout: Layout,
}

type Rows = List<Row> where it.size <= 5

fn on_the_clock(time: Int) -> Text { "{time / 60 % 24}:{(time % 60).zero_pad(2)}" }

// The row's starts as they're written, in minutes since the midnight before the service day.
fn written_starts(row: Row, day_start: Int) -> List<Int> {
  hour = (day_start + row.hour.of_day) * 60
  match row.entry {
    :single(minute) => [hour + minute.of_hour]
    :series => [hour, hour + 29, hour + 58]
  }
}

fn text_of(row: Row, day_start: Int) -> Text {
  first = written_starts(row, day_start)[0]
  series = if row.entry is :series { "-{on_the_clock(first + 59)} every 29" } else { "" }
  row.layout.text
    .replace("DAY", if row.is_sunday { "Ne" } else { "So" })
    .replace("ROUTE", if row.is_short { "K" } else { "A" })
    .replace("TIMES", "{on_the_clock(first)}{series}{if row.is_marked { "P" } else { "" }}")
    .replace("SHIFT", row.shift.map(((sign, amount)) => "{sign.text}{amount.minutes}") else "")
}

// A trip's route, day, times at its first two stops, marks and line.
type Seen = (Text, Text, Int, Int, Text, Int)

test "each trip starts just its own line's shift from the written time, or the clerk is told" (
  rows: Rows,
  day_start: DayStart,
) {
  band = (day_start + 2) * 60
  reading = Source {
    routes: "Direction: Dub\nA: Akát > Buk > Dub\nK: Akát > Buk",
    running_times: "Daily {day_start}:00 {on_the_clock(band)}\nAkát > Buk  0 1\nBuk > Dub  0",
    trips: rows.map(row => text_of(row, day_start)).join("\n"),
    notes: "P: Fridays only.",
    day_start,
  }.read()

  var meant = List<Seen>()
  for at, row in rows {
    route: Text = if row.is_short { "K" } else { "A" }
    day: Text = if row.is_sunday { "sunday" } else { "saturday" }
    by = row.shift.map(((sign, amount)) => sign.factor * amount.minutes) else 0
    for start in written_starts(row, day_start).map(written => written + by) {
      if start < day_start * 60
          or meant.any(it => it.0 == route and it.1 == day and it.2 == start) {
        expect reading.mistakes.first().map(it => Int(it.1.piece?.line else 0)) == at + 1
        return
      }

      // A first band that's headed 0:00 holds again from midnight.
      ride = Int(start >= band and (day_start > 0 or start < 24 * 60))
      marks: Text = if row.is_marked { "P" } else { "" }
      meant.push((route, day, start, start + ride, marks, at + 1))
    }
  }

  var seen = List<Seen>()
  for route in reading.timetable.routes {
    for trip in route.trips {
      (times, marks) = (trip.times, trip.marks.join(""))
      seen.push((route.code, trip.day.name, times[0], times[1], marks, trip.source_line))
    }
  }

  expect reading.mistakes.is_empty()
  expect seen.sorted() == meant.sorted()
}

test "a shift moves its own line's trips at every stop, and Stages traces them to that line"
    with test_tabs {
  tab = open_line(dub_line("Workdays\nA 7:00 7:58 +3\nK 8:30"))
  weekend = "Saturdays, Sundays and public holidays|No departures"
  short_run = "C|Goes only as far as Cedr."
  expect poster_at(tab, "Akát") == "Workdays|7 03|8 01 30C|{weekend}|{short_run}"
  expect poster_at(tab, "Cedr") == "Workdays|7 08|8 06|{weekend}"
  expect poster_at(tab, "Buk") == "Workdays|7 05|8 03 32C|{weekend}|{short_run}"

  go_to(tab, "Stages")
  expect tab.texts(css(".trips tbody tr:first-child > *")).join("|")
    == "7:05|School day||Dub|A|7:03 from Akát|line 2"
}

test "any minus moves each trip of a series earlier, with its marks" with test_tabs {
  tab = open_line(noted_line("Daily A 6:00-8:00 every 60P 9:15X {each("-2", "–2", "−2")}"))
  notes = "P|Fridays only.|X|Not on 24 December."
  expect poster_at(tab, "Akát") == "Every day|5–7 58P|9 13X|{notes}"
  expect poster_at(tab, "Buk") == "Every day|6–8 00P|9 15X|{notes}"
}

test "a moved trip takes the running times that hold when it makes its rides" with test_tabs {
  (trips, rows) = each(
    ("Daily A 6:58 +2", ["7 00", "7 06", "7 09"]),
    ("Daily A 7:00 -1", ["6 59", "7 01", "7 04"]),
  )

  tab = open_line(dub_line(trips))
  paste(tab, "Running times", "Daily 4:00 7:00\nAkát > Buk  2 6\nBuk > Cedr  3\nCedr > Dub  4")
  for at, stop in ["Akát", "Buk", "Cedr"] { expect poster_at(tab, stop) == "Every day|{rows[at]}" }
}

test "empty cells and a remark can follow a shift" with test_tabs {
  tab = open_line(dub_line("Saturday;A;6:10;+59;;\n6:10 A Sunday +59 # for the train"))
  expect poster_at(tab, "Akát")
    == "Workdays|No departures|Saturdays, Sundays and public holidays|7 09"
}

test "whether a trip is there twice goes by the moved times" with test_tabs {
  tab = open_line(dub_line("Daily A 7:00\nDaily A 7:00 +10"))
  expect tab.texts(css(".verdict")) == ["No mistakes. 3 routes and 3 posters."]
  expect poster_at(tab, "Akát") == "Every day|7 00 10"
  paste(tab, "Start times", "Daily A 7:10\nDaily A 7:00 +10")
  expect refusals(tab) == ["Start times, line 2"]
  expect tab.has_text(css(".mistakes"), "Line 1 already has the 7:10 trip of route A")
}

test "a shift that can't be used is listed at its line, and stops the printing" with test_tabs {
  set_time_limit(120s)
  tab = open_line(dub_line("Daily A 7:00"))
  for trips in [
    "Daily A 7:00 +60", "Daily A 7:00 +3 +2", "Daily A 7:00 +3 8:00", "Daily A 7:00 + 3",
    "Daily A 7:00+3", "Daily A 7:00 +1.5", "Daily A 7:00 +3P", "Daily A 6:00-8:00 every +10",
    "Daily A +3", "Daily +3\nA 7:00", "A 7:00 +3 Daily", "Daily A 3:01 -5",
  ] {
    paste(tab, "Start times", trips)
    expect refusals(tab) == ["Start times, line 1"]
  }
}

test "a shift makes just those posters due that would read differently, and stays in the text"
    with test_tabs {
  set_time_limit(120s)
  tab = open_recorded(dub_line("Daily A 7:03\nDaily S 9:00"), button: "Print 3 posters")
  retype_trips(tab, "Daily A 7:00 +3\nDaily S 9:00 +0")
  expect summary(tab) == "Every poster is up to date"

  retype_trips(tab, "Daily A 7:00 +3\nDaily S 9:00 +5")
  expect listed(tab) == ["Cedr | Dub | Changed | Every day: added 9:05; removed 9:00."]

  tab.reload()
  go_to(tab, "Timetable")
  expect tab.value("Text of the start times") == "Daily A 7:00 +3\nDaily S 9:00 +5"
}
