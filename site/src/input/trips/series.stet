// A series, such as "6:00-8:00 every 10", gives many trips in three words.
import text_search
import ../../rules/clock { DayStart, Time }
import ../pieces { Piece }
import ./start_words { ClockTime, read_marks, read_time, unmarked }

pub data Series { from: ClockTime, to: ClockTime, times: List<Time> }

pub fn is_every(word: Piece) -> Bool { text_search.fold(word.text) is "every" | "po" }

pub fn read(first: Piece, last: Piece, following: [Piece], day_start: DayStart) -> Series {
  claim if succeeds {
    every time in result.times { time >= day_start * 60 }
  }

  (from, to) = (read_time(first, day_start), read_time(last, day_start))
  for end in [first, last] {
    if read_marks(end).is_empty() { continue }
    fail end.mistake(
      "A mark can't be on an end of a series. Write it after the interval, as in “every 10{end.cut_letters().1}”, or give that trip its own time."
    )
  }

  if to.in_day < from.in_day {
    fail last.mistake("This series ends before it starts, in a day that begins at {day_start}:00.")
  }

  // Otherwise both ends of 0:00-24:00 would be the same midnight, and the day's trips would be
  // lost.
  if from.as_written != from.in_day and to.as_written == to.in_day {
    fail last.mistake(
      "This series runs through {day_start}:00, when a new day begins. Split it there."
    )
  }

  if to.in_day == from.in_day {
    fail last.mistake("This series ends as it starts. End it with the time of its last trip.")
  }

  interval = read_interval(following)
    else fail last.mistake("Say how often in minutes, as in “{first.text}-{last.text} every 10”.")
  Series { from, to, times: evenly_spaced(from.in_day, to.in_day, interval) }
}

// A series includes its end, if the interval lands on it.
fn evenly_spaced(from: Time, to: Time, interval: Int) -> List<Time> {
  require from <= to and interval > 0
  claim result.size > 0 and result[0] == from
  claim every i in 1..result.size { result[i] == result[i - 1] + interval }
  claim every time in result { from <= time <= to }
  claim result[result.size - 1] + interval > to

  List.filled_by((to - from) / interval + 1, i => from + i * interval)
}

fn read_interval(words: [Piece]) -> Int? {
  [word, figure, ..] = words else return none
  minutes = try unmarked(figure).text.parse_digits(10)
  if is_every(word) and minutes > 0 { minutes } else { none }
}
