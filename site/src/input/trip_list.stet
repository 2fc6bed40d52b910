// Reads the start times. A line of day types is a heading for the lines below it, and a line of
// trips may have day types of its own instead:
//
//     Workdays
//     A   4:35  4:55  5:10-7:50 every 10
//     B   7:25P  school days  +3
import ../rules/clock { DayStart, Time }
import ../rules/timetable { Day }
import ./day_words { DayType, check_joined, days_meant, plural, take_day_types }
import ./pieces { Mistake, Piece }
import ./trips/shifts { Shift, moved, take_shift }
import ./text_lines { lines_of }
import ./trips/route_codes { code_in, take_code }
import ./trips/start_times { StartTime, Written }
import ./trips/start_words { is_start }

pub data Start { code: Text, day: Day, time: Time }

pub data TripList { starts: Map<Start, Written> = Map(), mistakes: List<Mistake> = [] }

// Each start is on one of the routes, and none is left before the service day's beginning.
pub spec fn TripList.fits(self, codes: [Text], day_start: DayStart) -> Bool {
  every start, _ in @starts { codes.has(start.code) and start.time >= day_start * 60 }
}

pub fn read(text: Str, codes: [Text], day_start: DayStart) -> TripList {
  claim result.fits(codes, day_start)

  // A refused heading has no days, so the trips below it aren't taken for the heading before it.
  var list = TripList {}, heading: List<Day>? = none
  rows = rows_of(text, codes)
  for at, row in rows {
    if row.is_heading {
      heading = read_heading(row, rows.get(at + 1)) catch mistake {
        list.mistakes.push(mistake)
        List<Day>()
      }
    } else {
      list.add_line(row, heading, codes, day_start) catch mistake {
        list.mistakes.push(shifts.with_hint(mistake, row.line))
      }
    }
  }

  list
}

// A line that says something, as its day types and the rest of its words.
data Row {
  line: Piece,
  named: List<DayType>,
  rest: List<Piece>,
  is_heading: Bool,
  // How many rows up there's a day cell that may be merged down to this one, or else 0.
  below_day_cell: Int,
}

fn rows_of(text: Str, codes: [Text]) -> List<Row> {
  var rows = List<Row>(), day_column: Int? = none, below_day_cell = 0

  // A broken cell needs no check here. It's no day type, route, time or shift, so it's refused as
  // any unknown word is.
  for text_line in lines_of(text) {
    (line, column) = (text_line.piece, text_line.leading_empty_cells)
    (named, rest) = take_day_types(line)
    is_heading = reads_as_heading(named, rest, codes)
    if not is_heading and named.is_empty() and day_column is some(above) and column > above {
      below_day_cell += 1
    } else {
      has_day_cell =
        not is_heading and not named.is_empty() and named[0].piece.start < rest[0].start
      day_column = if has_day_cell { column } else { none }
      below_day_cell = 0
    }

    rows.push(Row { line, named, rest, is_heading, below_day_cell })
  }

  rows
}

// A heading has no route and no time. With no day type either, a number is a mistyped time.
fn reads_as_heading(named: [DayType], rest: [Piece], codes: [Text]) -> Bool {
  if rest.any(word => code_in(word, codes) is not none or is_start(word)) { return false }
  not named.is_empty() or not rest.any(is_numeric)
}

fn read_heading(row: Row, below: read Row?) -> List<Day> {
  Row { line, named, rest, .. } = row
  if rest.first() is some(word) {
    if shifts.is_signed(word) {
      fail word.mistake(
        "A shift can't be on a heading or a line with no times. Write it at the end of each line of trips that it should move."
      )
    }

    fail word.mistake("“{word.text}” isn't a day type or a route.")
  }

  // Different day types side by side may each head a column of their own.
  are_different = named.any(day_type => day_type.days != named[0].days)
  for at in 1..named.size {
    if are_different and line.has_column_gap(named[at - 1].piece, named[at].piece) {
      fail named[at].piece.mistake(
        "Day types can't head columns. Give each day type its own heading, or join them with a comma if they share their trips."
      )
    }
  }

  days = days_meant(named, [])
  check_joined(line, named, rest)
  if below is some(next) and next.is_heading and not next.named.is_empty() {
    fail line.spanning(named[0].piece, named[named.size - 1].piece).mistake(
      "This heading has no trips, since another follows it. If they share their trips, join them on one line with a comma. Otherwise give this one its trips, or remove it."
    )
  }

  days
}

fn is_numeric(word: Piece) -> Bool { word.text.bytes.first() is some(first) and first.is_digit() }

fn TripList.add_line(edit self, row: Row, heading: List<Day>?, codes: [Text], day_start: DayStart) {
  claim if (old self).fits(codes, day_start) { @fits(codes, day_start) }

  // Whatever this line says, each start from another line stays as it was.
  claim every start, written in old @starts {
    written.word.line == row.line.line or @starts.get(start) == written
  }

  Row { line, named, .. } = row
  (shift, words) = take_shift(row.rest, line, codes)
  (code, rest) = take_code(words, codes)
  days = if named.is_empty() { heading } else { days_meant(named, rest.filter(is_start)) }
  days_run =
    days else fail words[0].mistake("Put a day type, such as “Workdays”, on or above this line.")
  times = start_times.read(rest, day_start)

  // The first row that a merged cell leaves empty has the mistake, and the others are left out.
  if row.below_day_cell > 1 { return }
  if row.below_day_cell == 1 {
    fail words[0].mistake(
      "This row's day cell is empty, so it could be for the days of the row above, or of the heading. Write the day type in each row."
    )
  }

  @add_trips(code, days_run, times, shift, day_start)
  check_joined(line, named, words) catch mistake {
    @starts.retain((_, written) => written.word.line != line.line)
    fail mistake
  }
}

fn TripList.add_trips(
  edit self,
  code: Text,
  days: [Day],
  times: [StartTime],
  shift: Shift,
  day_start: DayStart,
) {
  // No trip is lost: each starts just the shift from its time, on each day, with its marks.
  claim if succeeds {
    every listed in times {
      every day in days { @has_start(code, day, listed.time + shift, listed.written) }
    }
  }

  // None is made up.
  claim every start, written in @starts {
    (old @starts).has(start)
      or (start.code == code and days.has(start.day) and any listed in times {
        start.time == listed.time + shift and written == listed.written
      })
  }

  // No other trip moves.
  claim every start, written in old @starts { @starts.get(start) == written }

  for StartTime { time, written } in moved(times, shift, day_start) {
    for day in days {
      start = Start { code, day, time }
      if @starts.get(start) is some(earlier) {
        fail written.word.mistake(
          "Line {earlier.word.line} already has the {clock.show(time)} trip of route {code} on {plural(day)}."
        )
      }

      @starts[start] = written
    }
  }
}

spec fn TripList.has_start(self, code: Text, day: Day, minute: Int, written: Written) -> Bool {
  Time.of(minute) is some(time) and @starts.get(Start { code, day, time }) == written
}
