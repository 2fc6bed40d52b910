// A night run stays with its service day. These tests draw lines of start times and the hour at
// which the day begins, and compare the trips with what the clerk meant.
import ./rules/clock { DayStart }
import ./testing/pastes { starts_of }

const hour = 60
const day = 24 * hour

fn written(time: Int) -> Text { "{time / hour}:{(time % hour).zero_pad(2)}" }

type ClockTime = Int where 0 <= it < day
type Wait = Int where 0 < it < 12 * hour

test "runs that are listed in order by the clock are shown in that order, or the clerk is told" (
  day_start: DayStart,
  first: ClockTime,
  waits: List<Wait>,
) {
  var meant: List<Int> = [day_start * hour + first]
  for wait in waits.first_items(4) { meant.push(meant[meant.size - 1] + wait) }
  meant.retain(time => time < 47 * hour)
  if meant.is_empty() { return }

  starts = starts_of(meant.map(time => written(time % day)).join(" "), day_start)
  if meant.all(time => time < day_start * hour + day) {
    expect starts == meant
  } else {
    expect starts is none
  }
}

// Whole hours, so that a step back is often just 12 hours. A series has trips at its first end
// alone, so that its last trip can't be taken for its last end.
type WrittenHour = Int where 0 <= it < 36
data Entry { from: WrittenHour, is_series: Bool }
type Entries = List<Entry> where 1 <= it.size <= 4

test "a line is only refused for a step back of over 12 hours, or a time from 30:00 on" (
  day_start: DayStart,
  entries: Entries,
) {
  var words = List<Text>(), ends = List<Int>(), starts = List<Int>()
  for entry in entries {
    start = if entry.from < day_start { entry.from + 24 } else { entry.from }
    if starts.has(start) { continue }
    starts.push(start)
    ends.push(entry.from)
    if entry.is_series and entry.from + 1 != day_start {
      ends.push(entry.from + 1)
      words.push("{entry.from}:00-{entry.from + 1}:00 every 90")
    } else {
      words.push("{entry.from}:00")
    }
  }

  in_day = ends.map(end => if end < day_start { end + 24 } else { end })
  steps = List.filled_by(in_day.size - 1, at => in_day[at + 1] - in_day[at])
  if ends.any(end => end >= 30) or steps.any(step => step < -12) {
    expect starts_of(words.join(" "), day_start) is none
  } else {
    expect starts_of(words.join(" "), day_start) == starts.map(start => start * hour)
  }
}
