// Reads the running times. A heading has the day types and the time at which each band begins, and
// a row has two stops and the minutes between them in each band:
//
//     Workdays            4:00  6:30  8:30
//     Nádraží > Divadlo   2     3     2
import ../rules/clock { DayStart, Time }
import ../rules/timetable { Band, Day, Leg }
import ./day_words { check_joined, days_meant, plural, take_day_types }
import ./pieces { Mistake, Piece }
import ./route_list { RouteList }
import ./text_lines { lines_of }

pub type RunningTimes {
  legs: Map<(Text, Text, Day), Leg> = Map(),
  pub readonly mistakes: List<Mistake> = [],
}

// `night` is when the first band comes back at the day's end, if it does.
type Heading { days: List<Day>, starts: List<Time>, night: Time? = none }
  claim every later in 0..@starts.size {
    every earlier in 0..later { @starts[earlier] < @starts[later] }
  }
  claim if @night is some(from) {
    every start in @starts { start < from }
  }

// A ride that isn't listed takes as long as the same one in the other direction.
pub fn RunningTimes.leg(self, from: Text, to: Text, day: Day) -> Leg? {
  if @legs.get((from, to, day)) is some(leg) { return leg }
  @legs.get((to, from, day))
}

pub fn read(text: Str, routes: RouteList, day_start: DayStart) -> RunningTimes {
  var table = RunningTimes {}
  var heading: Heading? = Heading { days: Day.all.list(), starts: [0] }

  // A broken cell needs no check here. It's no day type, time, stop or figure, so it's refused as
  // any unknown word is.
  for text_line in lines_of(text) {
    line = text_line.piece
    if is_heading(line, routes) {
      heading = read_heading(line, heading, day_start) catch mistake {
        table.mistakes.push(mistake)
        none
      }
    } else if heading is some(known) {
      table.add_row(line, known, routes) catch mistake { table.mistakes.push(mistake) }
    }
  }

  table
}

fn is_heading(line: Piece, routes: RouteList) -> Bool {
  if line.phrases().first() is some(first) and routes.calls_at(first.name()) { return false }
  (_, rest) = take_day_types(line)
  rest.is_empty() or rest.any(is_time)
}

fn is_time(word: Piece) -> Bool { clock.parse(word.text) is not none }

fn read_heading(line: Piece, above: Heading?, day_start: DayStart) -> Heading {
  (named, rest) = take_day_types(line)
  days = days_meant(named, rest.filter(is_time))
  if days.is_empty() and above is some(earlier) and earlier.days.size < Day.all.size {
    fail rest[0].mistake(
      "These bands could be for the days above, or for every day. Put their day type on this line."
    )
  }

  var starts = List<Time>(), night: Time? = none
  for word in rest {
    written =
      clock.parse(word.text) else fail word.mistake("“{word.text}” isn't a day type or a time.")

    start = clock.in_service_day(written, day_start)

    // A first band that's headed 0:00, or before the day begins, holds at both of its ends.
    if starts.is_empty() and (written == 0 or written < day_start * 60) {
      starts.push(0)
      night = written + clock.minutes_a_day
      continue
    }

    // The second would wait for the night too, and the first would hold all day.
    if starts.size == 1 and night is not none and written < day_start * 60 {
      fail word.mistake(
        "“{rest[0].text}” and “{word.text}” are both before {day_start}:00, when the service day begins. Put first the band that holds then, headed {day_start}:00."
      )
    }

    if starts.last() is some(previous) and start <= previous {
      fail word.mistake("The bands have to be in order, in a day that begins at {day_start}:00.")
    }

    // The first band doesn't come back if another begins at its time of the night or later.
    if night is some(from) and start >= from { night = none }
    starts.push(start)
  }

  check_joined(line, named, rest)
  if starts.is_empty() { starts.push(0) }
  Heading { days: if days.is_empty() { Day.all.list() } else { days }, starts, night }
}

fn RunningTimes.add_row(edit self, line: Piece, heading: Heading, routes: RouteList) {
  [from, to, _, ..] = line.phrases() else fail line.mistake(
    "Write two stops and then the minutes, with two spaces, a tab or a semicolon before those."
  )

  for stop in [from, to] {
    if not routes.calls_at(stop.name()) { fail routes.unknown_stop(stop) }
  }

  leg = read_leg(line, to, heading)
  for day in heading.days {
    key = (from.name(), to.name(), day)
    if @legs.has(key) {
      fail line.mistake("This ride already has running times for {plural(day)}.")
    }

    @legs[key] = leg
  }
}

fn read_leg(line: Piece, second_stop: Piece, heading: Heading) -> Leg {
  (cells, starts) = (line.after(second_stop), heading.starts)
  words = cells.figures()
  if words.size != 1 and words.size != starts.size {
    fail cells.mistake(
      "The heading has {starts.size.with_noun("band", "bands")}, and this row has {words.size.with_noun("figure", "figures")}. Give one for each band, or one for the whole day."
    )
  }

  var bands = List<Band>()
  for i, word in words {
    minutes = read_minutes(word.text)
      else fail word.mistake("“{word.text}” isn't a running time in whole minutes.")
    bands.push(Band { from: starts[i], minutes })
  }

  if words is [only] and starts.size > 1 and line.has_empty_cell(second_stop, only) {
    fail only.mistake(
      "“{only.text}” follows an empty cell, so it could be for just one band. Give a figure for each band, or put it right after the stops for the whole day."
    )
  }

  if heading.night is some(from) { bands.push(Band { from, minutes: bands[0].minutes }) }
  Leg(bands)
}

fn read_minutes(text: Str) -> Time? { Time.of(try text.parse_digits(10)) }
