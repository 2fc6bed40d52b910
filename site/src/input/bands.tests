// A ride takes the running time of the band in which it leaves, after midnight too.
import test_tabs
import ../rules/timetable { Day }
import ../testing/pastes { pasted, refused, shown_at }
import ../testing/sample_lines { dub_line }
import ../testing/steps { open_line, open_small_line, paste, poster_at, poster_text, refusals }
import ./source { Source }

// Buk's Sunday departures, when the ride from Akát takes 2, 6 and 4 minutes in the three bands.
fn at_buk(bands: Str, starts: Str) -> Text {
  source =
    pasted("Daily A {starts}", running_times: "Daily {bands}\nAkát > Buk  2 6 4\nBuk > Dub  3")
  expect refused(source).is_empty()
  shown_at("Buk", source)[Int(Day.sunday)]
}

test "a first band that's headed before the day begins holds in the night too" {
  expect at_buk("0:00 5:00 19:00", "4:30 12:00 23:59 0:00 0:25") == "4:32 12:06 24:02 24:03 24:27"
  expect at_buk("0:30 5:00 19:00", "4:30 0:25 0:30") == "4:32 24:29 24:32"
  expect at_buk("2:00 5:00 1:00", "0:59 1:10 2:00") == "25:05 25:14 26:02"
}

test "a first band doesn't come back if another begins at its time of the night or later" {
  expect at_buk("0:00 5:00 0:30", "4:30 0:25 0:30") == "4:32 24:31 24:34"
  expect at_buk("0:00 5:00 24:00", "4:30 0:25") == "4:32 24:29"
}

test "a first band that's headed within the day doesn't come back" {
  expect at_buk("4:00 7:00 19:00", "3:30 2:50") == "3:32 26:54"
  expect at_buk("3:00 7:00 19:00", "3:00 27:00") == "3:02 27:04"
}

test "a band headed 0:00 holds after midnight in a day that begins then too" {
  times = "Daily 0:00 5:00 19:00\nAkát > Buk  2 6 4\nBuk > Dub  3"
  source = Source { ..pasted("Ne A 0:25 23:50 24:25", running_times: times), day_start: 0 }
  expect shown_at("Buk", source) == ["", "", "", "0:27 23:54 24:27"]
}

// A day that begins at `day_start`, with these bands and figures for the ride from Akát.
fn with_bands(day_start: DayStart, bands: Str, figures: Str, trips: Str) -> Source {
  times = "Daily {bands}\nAkát > Buk  {figures}\nBuk > Dub  3"
  Source { ..pasted(trips, running_times: times), day_start }
}

test "a heading is refused if its first two bands are both written before the day begins" {
  (day_start, second) = each((5, "4:30"), (3, "2:30"), (5, "4:59"))
  source = with_bands(DayStart(day_start), "0:00 {second}", "2 6", "Daily A 12:00")
  expect refused(source) == ["Running times 1: {second}"]
  expect shown_at("Buk", source) == ["", "", "", ""]
}

test "a heading is read if one of its first two bands begins within the day" {
  night = "Daily A 12:00\nDaily A 0:25 4:45"
  (source, shown) = each(
    (with_bands(4, "0:00 4:30", "2 6", "Daily A 12:00"), "12:06"),
    (with_bands(5, "5:00 0:00 4:30", "6 2 6", night), "12:06 24:27 28:51"),
    (with_bands(5, "0:00 5:00", "2 6", night), "12:06 24:27 28:47"),
  )

  expect refused(source).is_empty()
  expect shown_at("Buk", source) == List.filled(4, "{shown}")
}

// The next tests draw headings and service days, and compare each ride with a model that follows
// the clock.

// Bands begin on the hour, so that they often tie with each other and with the day's start.
type ClockHour = Int where 0 <= it < 24

// The band that holds in each hour of the day. A band takes over when the clock shows its heading,
// except that the first never comes back while another has yet to begin.
fn bands_through(day: [Int], first: Int, later: [Int]) -> List<Int> {
  var bands = List<Int>(), band = 0
  for hour in day {
    if later.find(hour) is some(at) {
      band = at + 1
    } else if hour == first and band == later.size {
      band = 0
    }

    bands.push(band)
  }

  bands
}

test "each ride takes the time of the band that the clock is in as it leaves" (
  day_start: DayStart,
  first: ClockHour,
  others: List<ClockHour>,
) {
  day = List.filled_by(24, i => (day_start + i) % 24)
  after_first = if first < day_start { day[..] } else { day[first - day_start + 1..] }
  later = after_first.filter(hour => others.has(hour))

  // Band 0 takes one minute, band 1 takes two, and so on.
  heading = "Daily {first}:00 {later.map(hour => "{hour}:00").join(" ")}"
  figures = List.filled_by(later.size + 1, band => "{band + 1}").join(" ")
  source = pasted(
    "Sunday A {day.map(hour => "{hour}:00 {hour}:59").join(" ")}",
    running_times: "{heading}\nAkát > Buk  {figures}\nBuk > Dub  {figures}",
  )

  reading = Source { ..source, day_start }.read()
  trips = reading.timetable.routes[0].trips
  if first < day_start and later.first() is some(second) and second < day_start {
    expect reading.mistakes.map(it => it.1.piece?.text else "") == ["{second}:00"]
    expect trips.is_empty()
    return
  }

  expect reading.mistakes.is_empty()
  expect trips.size == 48

  var bands = bands_through(day, first, later)

  // A trip that outlasts the day's 24 hours stays in the band that ended them, unless that's at
  // midnight and a band is headed so.
  bands.push(if day_start == 0 and first == 0 { 0 } else { bands[23] })
  for trip in trips {
    for stop in 0..2 {
      hours_in = trip.times[stop] / 60 - day_start
      expect trip.times[stop + 1] - trip.times[stop] == bands[hours_in] + 1
    }
  }
}

// The minutes that a ride takes in each hour from 0 to 23, or none if the heading is refused. Each
// band is its hour and its figure.
fn rides_under(bands: [(Int, Int)], day_start: DayStart) -> List<Int>? {
  heading = bands.map(band => "{band.0}:00").join(" ")
  figures = bands.map(band => "{band.1}").join(" ")
  source = pasted(
    List.filled_by(24, hour => "Sunday A {hour}:00").join("\n"),
    running_times: "Daily {heading}\nAkát > Buk  {figures}\nBuk > Dub  3",
  )

  reading = Source { ..source, day_start }.read()
  if not reading.mistakes.is_empty() {
    expect reading.mistakes.map(it => (it.0, Int(it.1.piece?.line else 0))) == [(:running_times, 1)]
    return none
  }

  reading.timetable.routes[0].trips.map(trip => trip.times[1] - trip.times[0])
}

type FewHours = List<ClockHour> where 1 <= it.size <= 4

test "bands in the clock's order hold when they say, or else do once they're written as advised" (
  day_start: DayStart,
  drawn: FewHours,
) {
  bands = Set.of(drawn).keys().sorted().map(hour => (Int(hour), hour + 1))

  // Before any has begun, the morning has the first band and the night still has the last.
  meant = List.filled_by(24, hour => {
    otherwise = if hour >= day_start { bands[0] } else { bands[bands.size - 1] }
    (bands.last_where(band => band.0 <= hour) else otherwise).1
  })

  (night, day) = (bands.filter(it => it.0 < day_start), bands.filter(it => it.0 > day_start))
  if rides_under(bands, day_start) is some(rides) {
    expect rides == meant
  } else {
    expect night.size >= 2
    expect rides_under([(Int(day_start), meant[day_start])] + day + night, day_start) == meant
  }
}

test "a night run is timed by the band that's headed 0:00" with test_tabs {
  tab = open_small_line()
  paste(tab, "Running times", "Daily 0:00 5:00 19:00\nAkát > Buk  2 6 4\nBuk > Vozovna  3")
  paste(tab, "Start times", "Daily V 23:50 0:25")
  tab.click("Next poster")
  expect poster_text(tab).first_items(4) == ["Every day", "23 54", "after midnight", "0 27"]
}

test "two bands before the service day begins are listed at their line, and stop the printing"
    with test_tabs {
  var line = dub_line("Daily A 12:00")
  line.source.day_start = 5
  tab = open_line(line)
  rest = "Buk > Cedr  3\nCedr > Dub  4"
  paste(tab, "Running times", "Daily 0:00 4:30\nAkát > Buk  2 6\n{rest}")
  expect refusals(tab) == ["Running times, line 1"]
  paste(tab, "Running times", "Daily 5:00 0:00 4:30\nAkát > Buk  6 2 6\n{rest}")
  expect poster_at(tab, "Buk") == "Every day|12 06"
}
