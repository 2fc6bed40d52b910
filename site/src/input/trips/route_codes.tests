// A line of trips names its route before its times or after them.
import ../../rules/clock
import ../../testing/pastes { starts_on }
import ../trip_list

test "rows from a spreadsheet have one trip each" {
  expect starts_on(:saturday, "So\t05:10:00\tA\nSo\t10\t05:20:00") == ["A 5:10", "10 5:20"]
}

test "a route's code is still a code if it looks like a marked time or an interval" {
  list =
    trip_list.read("So 1.10A 6:00\nSo 7:00 1.10A\nSo 8:00-8:05 every 10P 10P", ["1.10A", "10P"], 3)
  expect list.mistakes.is_empty()
  expect list.starts.map((start, it) => "{start.code} {clock.show(start.time)}{it.marks.join("")}")
    == ["1.10A 6:00", "1.10A 7:00", "10P 8:00P"]
}

test "a line without its route or its times is explained, and a word is pointed at" {
  (text, mistake) = each(
    ("Daily C 6:00", "C|There's no route C. The routes are A, B, 10."),
    ("Daily 6:00", "6:00|Say which route this is. The routes are A, B, 10."),
    ("Daily 6:00-7:00 every 10", "6:00-7:00|Say which route this is. The routes are A, B, 10."),
    ("Daily A", "A|Give the start times of route A on its line."),
  )

  expect starts_on(:saturday, text) == [mistake]
}
