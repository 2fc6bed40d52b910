// Reads the times on one line of trips, such as "4:35N 5:10-7:50 every 10".
import ../../rules/clock { DayStart, Time }
import ../pieces { Piece }
import ./night_runs
import ./series { Series }
import ./start_words { ClockTime, ends_of, is_start, read_marks, read_time }

// The word that gave a start, and its marks in alphabetical order. `marked` is the word that has
// those, which in a series is the interval.
pub data Written { word: Piece, marks: List<Text>, marked: Piece }

pub data StartTime { time: Time, written: Written }

pub fn read(words: [Piece], day_start: DayStart) -> List<StartTime> {
  claim if succeeds {
    every start in result { start.time >= day_start * 60 }
  }

  var starts = List<StartTime>(), listed = List<ClockTime>(), at = 0
  while at < words.size {
    word = words[at]
    if ends_of(word) is [first, last] and is_start(word) {
      Series { from, to, times } = series.read(first, last, words[at + 1..], day_start)
      written = Written { word, marks: read_marks(words[at + 2]), marked: words[at + 2] }
      for time in times { starts.push(StartTime { time, written }) }
      listed.append([from, to])
      at += 3
    } else {
      single = read_time(word, day_start)
      written = Written { word, marks: read_marks(word), marked: word }
      starts.push(StartTime { time: single.in_day, written })
      listed.push(single)
      at += 1
    }
  }

  night_runs.check(listed, day_start)
  starts
}
