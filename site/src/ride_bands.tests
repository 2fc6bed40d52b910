// A ride takes the running time of the band in which it leaves, after midnight too. These tests
// draw headings and service days, and compare each ride with a model that follows the clock.
import ./input/source { Source }
import ./testing/pastes { pasted }
import ./rules/clock { DayStart }

// Bands begin on the hour, so that they often tie with each other and with the day's start.
type ClockHour = Int where 0 <= it < 24

// The band that holds in each hour of the day. A band takes over when the clock shows its heading,
// except that the first never comes back while another has yet to begin.
fn bands_through(day: [Int], first: Int, later: [Int]) -> List<Int> {
  var bands = List<Int>(), band = 0
  for hour in day {
    if later.find(hour) is some(at) {
      band = at + 1
    } else if hour == first and band == later.size {
      band = 0
    }

    bands.push(band)
  }

  bands
}

test "each ride takes the time of the band that the clock is in as it leaves" (
  day_start: DayStart,
  first: ClockHour,
  others: List<ClockHour>,
) {
  day = List.filled_by(24, i => (day_start + i) % 24)
  after_first = if first < day_start { day[..] } else { day[first - day_start + 1..] }
  later = after_first.filter(hour => others.has(hour))

  // Band 0 takes one minute, band 1 takes two, and so on.
  heading = "Daily {first}:00 {later.map(hour => "{hour}:00").join(" ")}"
  figures = List.filled_by(later.size + 1, band => "{band + 1}").join(" ")
  source = pasted(
    "Sunday A {day.map(hour => "{hour}:00 {hour}:59").join(" ")}",
    running_times: "{heading}\nAkát > Buk  {figures}\nBuk > Dub  {figures}",
  )

  reading = Source { ..source, day_start }.read()
  trips = reading.timetable.routes[0].trips
  if first < day_start and later.first() is some(second) and second < day_start {
    expect reading.mistakes.map(it => it.1.piece?.text else "") == ["{second}:00"]
    expect trips.is_empty()
    return
  }

  expect reading.mistakes.is_empty()
  expect trips.size == 48

  var bands = bands_through(day, first, later)

  // A trip that outlasts the day's 24 hours stays in the band that ended them, unless that's at
  // midnight and a band is headed so.
  bands.push(if day_start == 0 and first == 0 { 0 } else { bands[23] })
  for trip in trips {
    for stop in 0..2 {
      hours_in = trip.times[stop] / 60 - day_start
      expect trip.times[stop + 1] - trip.times[stop] == bands[hours_in] + 1
    }
  }
}

// The minutes that a ride takes in each hour from 0 to 23, or none if the heading is refused. Each
// band is its hour and its figure.
fn rides_under(bands: [(Int, Int)], day_start: DayStart) -> List<Int>? {
  heading = bands.map(band => "{band.0}:00").join(" ")
  figures = bands.map(band => "{band.1}").join(" ")
  source = pasted(
    List.filled_by(24, hour => "Sunday A {hour}:00").join("\n"),
    running_times: "Daily {heading}\nAkát > Buk  {figures}\nBuk > Dub  3",
  )

  reading = Source { ..source, day_start }.read()
  if not reading.mistakes.is_empty() {
    expect reading.mistakes.map(it => (it.0, Int(it.1.piece?.line else 0))) == [(:running_times, 1)]
    return none
  }

  reading.timetable.routes[0].trips.map(trip => trip.times[1] - trip.times[0])
}

type FewHours = List<ClockHour> where 1 <= it.size <= 4

test "bands in the clock's order hold when they say, or else do once they're written as advised" (
  day_start: DayStart,
  drawn: FewHours,
) {
  bands = Set.of(drawn).keys().sorted().map(hour => (Int(hour), hour + 1))

  // Before any has begun, the morning has the first band and the night still has the last.
  meant = List.filled_by(24, hour => {
    otherwise = if hour >= day_start { bands[0] } else { bands[bands.size - 1] }
    (bands.last_where(band => band.0 <= hour) else otherwise).1
  })

  (night, day) = (bands.filter(it => it.0 < day_start), bands.filter(it => it.0 > day_start))
  if rides_under(bands, day_start) is some(rides) {
    expect rides == meant
  } else {
    expect night.size >= 2
    expect rides_under([(Int(day_start), meant[day_start])] + day + night, day_start) == meant
  }
}

// Whether each band's cell has a figure.
type Cells = List<Bool> where 1 <= it.size <= 4

table Border | text: Str {
  tab        | "\t"
  semicolon  | ";"
  padded     | " ; "
  aligned    | "  \t"
}

test "a figure only holds in its own band, unless it's alone in the first band's cell" (
  cells: Cells,
  border: Border,
  has_stop_cells: Bool,
) {
  // Band 0 begins at 4:00 and takes one minute, band 1 begins at 5:00 and takes two, and so on.
  hours = List.filled_by(cells.size, band => "{4 + band}:00")
  figures = List.filled_by(cells.size, band => if cells[band] { "{band + 1}" } else { "" })
  stops = if has_stop_cells { "Akát;Buk" } else { "Akát > Buk" }
  times = "Daily;{hours.join(";")}\n{stops};{figures.join(";")};\nBuk > Dub;3"
  reading =
    pasted("Sunday A {hours.join(" ")}", running_times: times.replace(";", border.text)).read()

  rides = reading.timetable.routes[0].trips.map(trip => trip.times[1] - trip.times[0])
  lines = reading.mistakes.map(it => Int(it.1.piece?.line else 0))
  if not cells.has(false) {
    expect lines.is_empty() and rides == List.filled_by(cells.size, band => band + 1)
  } else if cells[0] and not cells[1..].has(true) {
    expect lines.is_empty() and rides == List.filled(cells.size, 1)
  } else {
    expect lines == [2] and rides.is_empty()
  }
}
