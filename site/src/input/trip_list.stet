// Reads the start times. A line of day types is a heading for the lines below it, and a line of
// trips may have day types of its own instead:
//
//     Workdays
//     A   4:35  4:55  5:10-7:50 every 10
//     B   7:25P  school days  +3
import ../rules/clock { DayStart, Time }
import ../rules/timetable { Day }
import ./day_words { check_joined, days_meant, plural }
import ./pieces { Mistake }
import ./trips/headings { read_heading }
import ./trips/route_codes { take_code }
import ./trips/rows { Row, rows_of }
import ./trips/shifts { Shift, moved, take_shift }
import ./trips/start_times { StartTime, Written }
import ./trips/start_words { is_start }

pub data Start { code: Text, day: Day, time: Time }

pub data TripList { starts: Map<Start, Written> = Map(), mistakes: List<Mistake> = [] }

// Each start is on one of the routes, and none is left before the service day's beginning.
pub spec fn TripList.fits(self, codes: [Text], day_start: DayStart) -> Bool {
  every start, _ in @starts { codes.has(start.code) and start.time >= day_start * 60 }
}

pub fn read(text: Str, codes: [Text], day_start: DayStart) -> TripList {
  claim result.fits(codes, day_start)

  // A refused heading has no days, so the trips below it aren't taken for the heading before it.
  var list = TripList {}, heading: List<Day>? = none
  rows = rows_of(text, codes)
  for at, row in rows {
    if row.is_heading {
      heading = read_heading(row, rows.get(at + 1)) catch mistake {
        list.mistakes.push(mistake)
        List<Day>()
      }
    } else {
      list.add_line(row, heading, codes, day_start) catch mistake {
        list.mistakes.push(shifts.with_hint(mistake, row.line))
      }
    }
  }

  list
}

fn TripList.add_line(edit self, row: Row, heading: List<Day>?, codes: [Text], day_start: DayStart) {
  claim if (old self).fits(codes, day_start) { @fits(codes, day_start) }

  // Whatever this line says, each earlier start stays as it was.
  claim every start, written in old @starts { @starts.get(start) == written }

  trips = read_trips(row, heading, codes, day_start) else return

  // A trip that can't be added is the more exact mistake, so add_trips is left to tell of it.
  check_joined(row.line, row.named, row.rest) catch mistake {
    if @can_add(trips, day_start) { fail mistake }
  }

  @add_trips(trips, day_start)
}

// What one line says, before its shift has moved anything.
data Trips { code: Text, days: List<Day>, times: List<StartTime>, shift: Shift }

// It's none for a row that's left out because of a mistake above it.
fn read_trips(row: Row, heading: List<Day>?, codes: [Text], day_start: DayStart) -> Trips? {
  claim if succeeds and result is some(trips) { codes.has(trips.code) }

  (shift, words) = take_shift(row.rest, row.line, codes)
  (code, rest) = take_code(words, codes)
  meant = if row.named.is_empty() { heading } else { days_meant(row.named, rest.filter(is_start)) }
  days =
    meant else fail words[0].mistake("Put a day type, such as “Workdays”, on or above this line.")
  times = start_times.read(rest, day_start)
  match row.merging {
    :unmerged => Trips { code, days, times, shift }
    :first_covered => fail words[0].mistake(
      "This row's day cell is empty, so it could be for the days of the row above, or of the heading. Write the day type in each row."
    )
    :later_covered => none
  }
}

// Whether the shift keeps each of these trips in its service day, and none would be there twice.
fn TripList.can_add(self, trips: Trips, day_start: DayStart) -> Bool {
  times = moved(trips.times, trips.shift, day_start) catch _ { return false }
  var seen = Set<Start>()
  for StartTime { time, .. } in times {
    for day in trips.days {
      start = Start { code: trips.code, day, time }
      if @starts.has(start) or not seen.add(start) { return false }
    }
  }

  true
}

// It fails at a trip that's there twice, and keeps those before it for the preview.
fn TripList.add_trips(edit self, trips: Trips, day_start: DayStart) {
  // No trip is lost: each starts just the shift from its time, on each day, with its marks.
  claim if succeeds {
    every listed in trips.times {
      every day in trips.days {
        @has_start(trips.code, day, listed.time + trips.shift, listed.written)
      }
    }
  }

  // None is made up.
  claim every start, written in @starts {
    (old @starts).has(start)
      or (start.code == trips.code and trips.days.has(start.day) and any listed in trips.times {
        start.time == listed.time + trips.shift and written == listed.written
      })
  }

  // No other trip moves.
  claim every start, written in old @starts { @starts.get(start) == written }

  for StartTime { time, written } in moved(trips.times, trips.shift, day_start) {
    for day in trips.days {
      start = Start { code: trips.code, day, time }
      if @starts.get(start) is some(earlier) {
        fail written.word.mistake(
          "Line {earlier.word.line} already has the {clock.show(time)} trip of route {trips.code} on {plural(day)}."
        )
      }

      @starts[start] = written
    }
  }
}

spec fn TripList.has_start(self, code: Text, day: Day, minute: Int, written: Written) -> Bool {
  Time.of(minute) is some(time) and @starts.get(Start { code, day, time }) == written
}
