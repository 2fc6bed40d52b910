// Reads the running times. A heading has the day types and the time at which each band begins, and
// a row has two stops and the minutes between them in each band:
//
//     Workdays            4:00  6:30  8:30
//     Nádraží > Divadlo   2     3     2
import ../rules/clock { DayStart, Time }
import ../rules/timetable { Day, Leg }
import ./bands { Bands }
import ./day_words { check_joined, days_meant, plural, take_day_types }
import ./pieces { Mistake, Piece }
import ./route_list { RouteList }
import ./text_lines { lines_of }

pub type RunningTimes {
  legs: Map<(Text, Text, Day), Leg> = Map(),
  pub readonly mistakes: List<Mistake> = [],
}

// What a heading says of the rows below it.
data Section { days: List<Day>, bands: Bands }

// A ride that isn't listed takes as long as the same one in the other direction.
pub fn RunningTimes.leg(self, from: Text, to: Text, day: Day) -> Leg? {
  if @legs.get((from, to, day)) is some(leg) { return leg }
  @legs.get((to, from, day))
}

// A broken cell needs no check of its own in this text. It's no day type, time, stop or figure, so
// it's refused as any unknown word is.
pub fn read(text: Str, routes: RouteList, day_start: DayStart) -> RunningTimes {
  var table = RunningTimes {}

  // A refused heading has no section, so its rows aren't taken for the heading before it.
  var section: Section? = Section { days: Day.all.list(), bands: bands.one_all_day() }
  for text_line in lines_of(text) {
    line = text_line.piece
    if is_heading(line, routes) {
      section = read_heading(line, section, day_start) catch mistake {
        table.mistakes.push(mistake)
        none
      }
    } else if section is some(known) {
      table.add_row(line, known, routes) catch mistake { table.mistakes.push(mistake) }
    }
  }

  table
}

fn is_heading(line: Piece, routes: RouteList) -> Bool {
  if line.phrases().first() is some(first) and routes.calls_at(first.name()) { return false }
  (_, rest) = take_day_types(line)
  rest.is_empty() or rest.any(is_band_start)
}

fn is_band_start(word: Piece) -> Bool { clock.parse(word.text) is not none }

fn read_heading(line: Piece, above: Section?, day_start: DayStart) -> Section {
  (named, rest) = take_day_types(line)
  if named.is_empty() and above is some(earlier) and earlier.days.size < Day.all.size {
    fail rest[0].mistake(
      "These bands could be for the days above, or for every day. Put their day type on this line."
    )
  }

  days = if named.is_empty() {
    Day.all.list()
  } else {
    days_meant(named, rest.filter(is_band_start))
  }

  section = Section { days, bands: bands.read(rest, day_start) }
  check_joined(line, named, rest)
  section
}

fn RunningTimes.add_row(edit self, line: Piece, section: Section, routes: RouteList) {
  [from, to, _, ..] = line.phrases() else fail line.mistake(
    "Write two stops and then the minutes, with two spaces, a tab or a semicolon before those."
  )

  for stop in [from, to] {
    if not routes.calls_at(stop.name()) { fail routes.unknown_stop(stop) }
  }

  leg = section.bands.leg(read_minutes(line, to, section.bands.size()))
  for day in section.days {
    key = (from.name(), to.name(), day)
    if @legs.has(key) {
      fail line.mistake("This ride already has running times for {plural(day)}.")
    }

    @legs[key] = leg
  }
}

// A row's figures, of which there's one for each band, or just one.
fn read_minutes(line: Piece, second_stop: Piece, band_count: Int) -> List<Time> {
  after_stops = line.after(second_stop)
  figures = after_stops.figures()
  if figures.size != 1 and figures.size != band_count {
    fail after_stops.mistake(
      "The heading has {band_count.with_noun("band", "bands")}, and this row has {figures.size.with_noun("figure", "figures")}. Give one for each band, or one for the whole day."
    )
  }

  minutes = figures.map(figure => {
    parse_minutes(figure.text)
      else fail figure.mistake("“{figure.text}” isn't a running time in whole minutes.")
  })

  if figures is [only] and band_count > 1 and line.has_empty_cell(second_stop, only) {
    fail only.mistake(
      "“{only.text}” follows an empty cell, so it could be for just one band. Give a figure for each band, or put it right after the stops for the whole day."
    )
  }

  minutes
}

fn parse_minutes(text: Str) -> Time? { Time.of(try text.parse_digits(10)) }
