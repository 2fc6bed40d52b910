// Reads the times that head the running times' bands, such as "4:00 6:30 8:30".
import ../rules/clock { DayStart, Time }
import ../rules/timetable { Band, Leg }
import ./pieces { Piece }

// `starts` has the time at which each band begins, though the first also holds before its own.
// `night` is when the first comes back at the day's end, if it does.
pub type Bands { starts: List<Time>, night: Time? }
  claim every later in 0..@starts.size {
    every earlier in 0..later { @starts[earlier] < @starts[later] }
  }
  claim if @night is some(from) {
    every start in @starts { start < from }
  }

pub fn one_all_day() -> Bands { Bands { starts: [0], night: none } }

pub fn read(words: [Piece], day_start: DayStart) -> Bands {
  first = words.first() else return one_all_day()

  // The first band holds in the morning, so only the later ones can be in the night.
  var starts: List<Time> = [read_time(first)]
  for word in words[1..] {
    written = read_time(word)

    // The second would wait for the night, and the first would hold all day.
    if starts is [only] and only < day_start * 60 and written < day_start * 60 {
      fail word.mistake(
        "“{first.text}” and “{word.text}” are both before {day_start}:00, when the service day begins. Put first the band that holds then, headed {day_start}:00."
      )
    }

    start = clock.in_service_day(written, day_start)
    if start <= starts[starts.size - 1] {
      fail word.mistake("The bands have to be in order, in a day that begins at {day_start}:00.")
    }

    starts.push(start)
  }

  Bands { starts, night: night_of(starts, day_start) }
}

fn read_time(word: Piece) -> Time {
  clock.parse(word.text) else fail word.mistake("“{word.text}” isn't a day type or a time.")
}

// A first band that's headed 0:00, or before the day begins, holds again from its own time in the
// night, unless another begins then or later.
fn night_of(starts: [Time], day_start: DayStart) -> Time? {
  is_early = starts[0] == 0 or starts[0] < day_start * 60
  night = starts[0] + clock.minutes_a_day
  if is_early and starts.all(start => start < night) { night } else { none }
}

pub fn Bands.size(self) -> Int { @starts.size }

// A ride that takes these minutes in each band, or its only figure in all of them.
pub fn Bands.leg(self, minutes: [Time]) -> Leg {
  var bands = List<Band>()
  for at, figure in minutes { bands.push(Band { from: @starts[at], minutes: figure }) }
  if @night is some(from) { bands.push(Band { from, minutes: minutes[0] }) }
  Leg(bands)
}
