import ../testing/pastes { pasted, refused, shown_at }
import ./source { Source }

fn table_of(text: Str) -> RunningTimes {
  read(text, route_list.read("Direction: North\nA: P > Q > Sobota"), 3)
}

fn minutes(table: RunningTimes, from: Str, to: Str, day: Day, time: Str) -> Int? {
  (try table.leg(from, to, day)).minutes_at(try clock.parse(time))
}

test "each day type has its own bands, which may run past midnight" {
  table = table_of("Workdays\t\t0:00\t6:30\t0:30\nP\tQ\t2\t4\t1\nWeekend\nP > Q  3")
  expect table.mistakes.is_empty()
  expect ["6:29", "6:30", "24:29", "24:30"].map(
    time => minutes(table, "P", "Q", :school_holiday, time) else 0
  ) == [2, 4, 4, 1]
  expect minutes(table, "P", "Q", :sunday, "6:30") == 3
}

test "the way back takes as long, unless it has its own row" {
  table = table_of("P > Q  2\nQ > Sobota  3\nSobota > Q  5")
  expect minutes(table, "Q", "P", :sunday, "6:00") == 2
  expect minutes(table, "Q", "Sobota", :sunday, "6:00") == 3
  expect minutes(table, "Sobota", "Q", :sunday, "6:00") == 5
  expect minutes(table, "P", "Sobota", :sunday, "6:00") is none
}

test "a mistake in the running times is explained once, and its word is pointed at" {
  (text, word, message) = each(
    ("Workdys 4:00 6:00\nP > Q  1 2", "Workdys", "“Workdys” isn't a day type or a time."),
    ("4:00 9:00 6:00", "6:00", "The bands have to be in order, in a day that begins at 3:00."),
    (
      "0:00 2:30 19:00\nP > Q  2 6 4",
      "2:30",
      "“0:00” and “2:30” are both before 3:00, when the service day begins. Put first the band that holds then, headed 3:00.",
    ),
    (
      "PD 4:00 9:00 So 4:00",
      "So",
      "“So” stands between two times, so it isn't clear which it's for. Give each day type its own line.",
    ),
    ("So Ne 9:00 6:00", "6:00", "The bands have to be in order, in a day that begins at 3:00."),
    ("P > q  2", "q", "No route calls at “q”. Did you mean “Q”?"),
    ("4:00 6:00\nP > Q  1,5", "1,5", "“1,5” isn't a running time in whole minutes."),
    (
      "4:00 6:00\nP > Q;;5",
      "5",
      "“5” follows an empty cell, so it could be for just one band. Give a figure for each band, or put it right after the stops for the whole day.",
    ),
    ("P > Q  -1", "-1", "“-1” isn't a running time in whole minutes."),
    ("P > Q  2\nSunday\nP > Q  3", "P > Q  3", "This ride already has running times for Sundays."),
    (
      "P > Q 2",
      "P > Q 2",
      "Write two stops and then the minutes, with two spaces, a tab or a semicolon before those.",
    ),
    (
      "4:00 6:00 9:00\nP > Q  1 2",
      "1 2",
      "The heading has 3 bands, and this row has 2 figures. Give one for each band, or one for the whole day.",
    ),
  )

  expect table_of(text).mistakes.map(it => "{it.piece?.text else ""}|{it.message}")
    == ["{word}|{message}"]
}

test "the way back takes the time of its own day type" {
  table = table_of("School days\nP > Q  2\nPrázdniny\nP > Q  3\nSo\nP > Q  4")
  expect Day.all.map(day => minutes(table, "Q", "P", day, "6:00"))
    == [some(2), some(3), some(4), none]
}

test "bands with no day type are refused below a heading that has only some days" {
  times = "Workdays\n4:00 6:30\nAkát > Buk  2 6\nBuk > Dub  3"
  source = pasted("Daily A 7:00", running_times: times)
  expect refused(source) == ["Running times 2: 4:00"]
  expect shown_at("Buk", source) == ["", "", "", ""]
}

// The next test draws headings with and without day types and bands, and gives each a row whose
// figure tells which heading it's under.

table Days | text: Str {
  unnamed  | ""
  daily    | "Daily"
  workdays | "Workdays"
  weekend  | "So, Ne"
}

table includes(days: Days, day: Day) -> Bool {
  :unnamed or :daily | _                              => true
  :workdays          | :school_day or :school_holiday => true
  :weekend           | :saturday or :sunday           => true
  _                  | _                              => false
}

data Heading { days: Days, has_bands: Bool }
type Headings = List<Heading> where 1 <= it.size <= 4

fn running_times_under(headings: Headings) -> Text {
  var text = ""
  for at, heading in headings {
    bands = if heading.has_bands { "4:00 6:30" } else { "" }
    text.add("{heading.days.text} {bands}\nAkát > Buk {at}  {at + 1}\n")
  }

  text
}

test "a running time only holds on the days that were last named above it" (
  headings: Headings,
  day: Day,
) {
  routes = List.filled_by(headings.size, at => "R{at}: Akát > Buk {at}")
  day_word = ["School days", "School holidays", "Saturday", "Sunday"][Int(day)]
  is_plain = headings.all(it => it.days != :unnamed or not it.has_bands)
    or headings.all(it => it.days is :unnamed | :daily)

  for at in 0..headings.size {
    reading = Source {
      routes: "Direction: Buk\n{routes.join("\n")}",
      running_times: running_times_under(headings),
      trips: "{day_word} R{at} 7:00",
    }.read()

    last_named = headings[..at + 1].last_where(it => it.days != :unnamed)?.days else :unnamed
    if reading.mistakes.is_empty() {
      expect includes(last_named, day)
      expect reading.timetable.routes[at].trips[0].times[1] == 7 * 60 + at + 1
    } else {
      expect not (is_plain and includes(last_named, day))
    }
  }
}

// Trips at 5:00 and 7:00, with this row for the ride from Akát under three bands.
fn with_first_ride(row: Str, gap: Str) -> Source {
  times = "Daily;4:00;7:00;8:00\n{row}\nBuk > Dub;3"
  pasted("Daily A 5:00 7:00", running_times: times.replace(";", gap))
}

test "a lone running time in a later band's column is refused" {
  source = with_first_ride("Akát > Buk;;5;", each(";", "\t"))
  expect refused(source) == ["Running times 2: 5"]
  expect shown_at("Buk", source) == ["", "", "", ""]
}

test "a lone running time holds all day in the first band's column, or if there's one band" {
  source = each(
    with_first_ride("Akát > Buk;5;;", ";"),
    with_first_ride("Akát;;Buk;5;;", "\t"),
    pasted("Daily A 5:00 7:00", running_times: "Akát > Buk;;5\nBuk > Dub;3"),
    pasted("Daily A 5:00 7:00", running_times: "Daily;0:00\nAkát > Buk;;5\nBuk > Dub;3"),
  )

  expect refused(source).is_empty()
  expect shown_at("Buk", source) == List.filled(4, "5:05 7:05")
}

// Whether each band's cell has a figure.
type Cells = List<Bool> where 1 <= it.size <= 4

table Border | text: Str {
  tab        | "\t"
  semicolon  | ";"
  padded     | " ; "
  aligned    | "  \t"
}

test "a figure only holds in its own band, unless it's alone in the first band's cell" (
  cells: Cells,
  border: Border,
  has_stop_cells: Bool,
) {
  // Band 0 begins at 4:00 and takes one minute, band 1 begins at 5:00 and takes two, and so on.
  hours = List.filled_by(cells.size, band => "{4 + band}:00")
  figures = List.filled_by(cells.size, band => if cells[band] { "{band + 1}" } else { "" })
  stops = if has_stop_cells { "Akát;Buk" } else { "Akát > Buk" }
  times = "Daily;{hours.join(";")}\n{stops};{figures.join(";")};\nBuk > Dub;3"
  reading =
    pasted("Sunday A {hours.join(" ")}", running_times: times.replace(";", border.text)).read()

  rides = reading.timetable.routes[0].trips.map(trip => trip.times[1] - trip.times[0])
  lines = reading.mistakes.map(it => Int(it.1.piece?.line else 0))
  if not cells.has(false) {
    expect lines.is_empty() and rides == List.filled_by(cells.size, band => band + 1)
  } else if cells[0] and not cells[1..].has(true) {
    expect lines.is_empty() and rides == List.filled(cells.size, 1)
  } else {
    expect lines == [2] and rides.is_empty()
  }
}
