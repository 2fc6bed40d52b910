// A night run stays with its service day.
import ../../testing/pastes { pasted, refused, shown_at, starts_of, starts_on }
import ../source { Source }

test "a night run that's listed past the start of the day isn't taken for a morning one" {
  trips = each(
    "Saturday A 23:30 0:30 2:30 3:30",
    "Saturday A 23:30 3:30",
    "Saturday A 22:00-2:00 every 60 3:00",
    "Saturday A 0:30 4:30",
    "Daily A 18:01 6:00",
  )

  expect refused(pasted(trips)) == ["Start times 1: {trips.cut_last(' ').1 else ""}"]
  expect shown_at("Akát", pasted(trips)) == ["", "", "", ""]
}

test "in a day that begins at 0:00, a run that's listed past midnight isn't taken for a morning one" {
  source = Source { ..pasted("Saturday A 23:30 0:30"), day_start: 0 }
  expect refused(source) == ["Start times 1: 0:30"]
}

test "a start or an end of a series that's written as 30:00 or later is refused" {
  (trips, word) = each(
    ("Daily A 35:10", "35:10"),
    ("Daily A 30:00", "30:00"),
    ("Daily A 23:00-30:00 every 60", "30:00"),
  )

  expect refused(pasted(trips)) == ["Start times 1: {word}"]
}

test "night runs may be written up to 29:59, and a list may step back by 12 hours" {
  source = pasted("""
    Saturday A 23:30 0:30 2:30 27:30
    Saturday A 3:30
    Sunday A 18:00 6:00 29:59
    Workdays A 23:00-28:00 every 60
    """)

  nightly = "23:00 24:00 25:00 26:00 27:00 28:00"
  expect refused(source).is_empty()
  expect shown_at("Akát", source)
    == [nightly, nightly, "3:30 23:30 24:30 26:30 27:30", "6:00 18:00 29:59"]
}

test "a night run's mistake is explained, and its word is pointed at" {
  (text, mistake) = each(
    (
      "So A 3:30 23:30 2:30 3:30",
      "3:30|“3:30” is over 12 hours earlier than “2:30”, in a day that begins at 3:00. Write 27:30 for the night, or give it a separate line for the morning.",
    ),
    (
      "So A 18:01 6:00-7:00 every 30",
      "6:00|“6:00” is over 12 hours earlier than “18:01”, in a day that begins at 3:00. Give it a separate line, or begin the service day later if it's a night run.",
    ),
    (
      "So A 35:10",
      "35:10|“35:10” is too late for a start. Write it as the clock shows it, or as 24:00 to 29:59 for a night run.",
    ),
  )

  expect starts_on(:saturday, text) == [mistake]
}

// The rest draw lines of start times and the hour at which the day begins, and compare the trips
// with what the clerk meant.
const hour = 60
const day = 24 * hour

fn written(time: Int) -> Text { "{time / hour}:{(time % hour).zero_pad(2)}" }

type MinuteOfDay = Int where 0 <= it < day
type Wait = Int where 0 < it < 12 * hour

test "runs that are listed in order by the clock are shown in that order, or the clerk is told" (
  day_start: DayStart,
  first: MinuteOfDay,
  waits: List<Wait>,
) {
  var meant: List<Int> = [day_start * hour + first]
  for wait in waits.first_items(4) { meant.push(meant[meant.size - 1] + wait) }
  meant.retain(time => time < 47 * hour)
  if meant.is_empty() { return }

  starts = starts_of(meant.map(time => written(time % day)).join(" "), day_start)
  if meant.all(time => time < day_start * hour + day) {
    expect starts == meant
  } else {
    expect starts is none
  }
}

// Whole hours, so that a step back is often just 12 hours. A series has trips at its first end
// alone, so that its last trip can't be taken for its last end.
type WrittenHour = Int where 0 <= it < 36
data Entry { from: WrittenHour, is_series: Bool }
type Entries = List<Entry> where 1 <= it.size <= 4

test "a line is only refused for a step back of over 12 hours, or a time from 30:00 on" (
  day_start: DayStart,
  entries: Entries,
) {
  var words = List<Text>(), ends = List<Int>(), starts = List<Int>()
  for entry in entries {
    start = if entry.from < day_start { entry.from + 24 } else { entry.from }
    if starts.has(start) { continue }
    starts.push(start)
    ends.push(entry.from)
    if entry.is_series and entry.from + 1 != day_start {
      ends.push(entry.from + 1)
      words.push("{entry.from}:00-{entry.from + 1}:00 every 90")
    } else {
      words.push("{entry.from}:00")
    }
  }

  in_day = ends.map(end => if end < day_start { end + 24 } else { end })
  steps = List.filled_by(in_day.size - 1, at => in_day[at + 1] - in_day[at])
  if ends.any(end => end >= 30) or steps.any(step => step < -12) {
    expect starts_of(words.join(" "), day_start) is none
  } else {
    expect starts_of(words.join(" "), day_start) == starts.map(start => start * hour)
  }
}
