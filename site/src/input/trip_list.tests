import ../testing/pastes { shown_at, starts_on }
import ../testing/sample_lines { dub_line }

test "a line's own days don't carry on to the next" {
  text = "Workdays\nB 7:25 school days\nA: 8:00, 8.30\nSunday\nA 9:00"
  expect starts_on(:school_day, text) == ["B 7:25", "A 8:00", "A 8:30"]
  expect starts_on(:school_holiday, text) == ["A 8:00", "A 8:30"]
  expect starts_on(:saturday, text).is_empty()
  expect starts_on(:sunday, text) == ["A 9:00"]
}

test "rows from a spreadsheet have one trip each" {
  expect starts_on(:saturday, "So\t05:10:00\tA\nSo\t10\t05:20:00") == ["A 5:10", "10 5:20"]
}

test "a series runs through midnight, and stops at its end" {
  expect starts_on(:sunday, "Daily A 6:00-6:45 po 20 23:30–0:30 every 30") == [
    "A 6:00",
    "A 6:20",
    "A 6:40",
    "A 23:30",
    "A 0:00 (after midnight)",
    "A 0:30 (after midnight)",
  ]
}

test "marks follow a time or an interval, in any order" {
  expect starts_on(:sunday, "Daily A 6:00 6.10XP 06:20:00PXP 7:00-7:30 po 30X 8:00\nNe;9:00Z;10")
    == ["A 6:00", "A 6:10PX", "A 6:20PX", "A 7:00X", "A 7:30X", "A 8:00", "10 9:00Z"]
}

test "a route's code is still a code if it looks like a marked time or an interval" {
  list = read("So 1.10A 6:00\nSo 7:00 1.10A\nSo 8:00-8:05 every 10P 10P", ["1.10A", "10P"], 3)
  expect list.mistakes.is_empty()
  expect list.starts.map((start, it) => "{start.code} {clock.show(start.time)}{it.marks.join("")}")
    == ["1.10A 6:00", "1.10A 7:00", "10P 8:00P"]
}

test "a mistake with a mark is explained, and a marked time is a time for every rule" {
  not_a_mark = "isn't a mark. Write a capital from A to Z, but not I or O."
  on_an_end = "A mark can't be on an end of a series. Write it after the interval, as in “every 10P”, or give that trip its own time."
  (text, mistake) = each(
    ("Daily A 7:00p", "7:00p|“p” {not_a_mark}"),
    ("Daily 7:00PO A", "7:00PO|“O” {not_a_mark}"),
    ("Daily A 6:00-8:00 every 10I", "10I|“I” {not_a_mark}"),
    (
      "Daily A 7:00 P",
      "P|“P” isn't a time, such as 6:05 or “6:00-8:00 every 10”. Write a mark right after its time, as in 6:05P.",
    ),
    ("Daily A 6:00-8:00P every 60", "8:00P|{on_an_end}"),
    ("Daily A 6:00P-8:00 every 60", "6:00P|{on_an_end}"),
    ("Daily 7:00P", "7:00P|Say which route this is. The routes are A, B, 10."),
    ("Ne A 7:00 7:00P", "7:00P|Line 1 already has the 7:00 trip of route A on Sundays."),
    (
      "Saturday A 23:30P 3:30P",
      "3:30|“3:30” is over 12 hours earlier than “23:30”, in a day that begins at 3:00. Write 27:30 for the night, or give it a separate line for the morning.",
    ),
    (
      "So A 35:10P",
      "35:10|“35:10” is too late for a start. Write it as the clock shows it, or as 24:00 to 29:59 for a night run.",
    ),
    (
      "A Workdays 5:00P Saturday 6:10P",
      "Saturday|“Saturday” stands between two times, so it isn't clear which it's for. Give each day type its own line.",
    ),
  )

  expect starts_on(:saturday, text) == [mistake]
}

test "a mistake is explained, and its word is pointed at" {
  (text, mistake) = each(
    ("A 6:00", "A|Put a day type, such as “Workdays”, on or above this line."),
    ("Daily C 6:00", "C|There's no route C. The routes are A, B, 10."),
    ("Daily 6:00", "6:00|Say which route this is. The routes are A, B, 10."),
    ("Daily 6:00-7:00 every 10", "6:00-7:00|Say which route this is. The routes are A, B, 10."),
    ("Daily A", "A|Give the start times of route A on its line."),
    ("Daily A 6:00 6:75", "6:75|“6:75” isn't a time, such as 6:05 or “6:00-8:00 every 10”."),
    ("Daily A 6:00-7:00", "7:00|Say how often in minutes, as in “6:00-7:00 every 10”."),
    ("Daily A 6:00-7:00 every 0", "7:00|Say how often in minutes, as in “6:00-7:00 every 10”."),
    (
      "Daily A 2:00-4:00 every 5",
      "4:00|This series ends before it starts, in a day that begins at 3:00.",
    ),
    (
      "Daily A 0:00-24:00 every 30",
      "24:00|This series runs through 3:00, when a new day begins. Split it there.",
    ),
    (
      "So A 3:30 23:30 2:30 3:30",
      "3:30|“3:30” is over 12 hours earlier than “2:30”, in a day that begins at 3:00. Write 27:30 for the night, or give it a separate line for the morning.",
    ),
    (
      "So A 18:01 6:00-7:00 every 30",
      "6:00|“6:00” is over 12 hours earlier than “18:01”, in a day that begins at 3:00. Give it a separate line, or begin the service day later if it's a night run.",
    ),
    (
      "So A 35:10",
      "35:10|“35:10” is too late for a start. Write it as the clock shows it, or as 24:00 to 29:59 for a night run.",
    ),
    ("Sunday\nA 0:10\nA 24:10", "24:10|Line 2 already has the 0:10 trip of route A on Sundays."),
  )

  expect starts_on(:saturday, text) == [mistake]
}

test "a shift moves each trip of its own line, with its marks" {
  expect starts_on(:sunday, "Daily\nA 6:00 7:00-7:30 po 30X +3\nA 8:00\n9:00P;10;Ne;−2;; # early")
    == ["A 6:03", "A 7:03X", "A 7:33X", "A 8:00", "10 8:58P"]
}

test "a moved trip stays with its service day, across midnight and past the day's end" {
  expect starts_on(:sunday, "Ne A 23:58 2:58 29:59 +5\nNe B 3:05 0:01 27:00 -5") == [
    "A 0:03 (after midnight)",
    "A 3:03 (after midnight)",
    "A 6:04 (after midnight)",
    "B 3:00",
    "B 23:56",
    "B 2:55 (after midnight)",
  ]

  expect read("Ne A 22:59 +59", ["A"], 23).starts.keys().map(it => Int(it.time)) == [47 * 60 + 58]
}

test "no trip is moved to before its service day" {
  expect starts_on(:sunday, "Ne A 7:00 3:04-4:00 every 30 -5") == [
    "3:04-4:00|The shift would move the 3:04 trip to before 3:00, when its service day begins. Write a smaller shift, or begin the service day earlier.",
  ]

  list = read("Ne A 0:00 -1", ["A"], 0)
  expect list.starts.is_empty()
  expect list.mistakes is [only] and only.message.ends_with("begins. Write a smaller shift.")
}

test "a route's code is still a code if it looks like a shift" {
  (text, start) = each(
    ("So -1 7:00", "-1 7:00"),
    ("So 7:00 -1", "-1 7:00"),
    ("7:00 -1 So", "-1 7:00"),
    ("So 7:00-7:05 every 10 -1", "-1 7:00"),
    ("So 7:00 -1 +3", "-1 7:03"),
    ("So -1 7:00 -1", "-1 6:59"),
    ("So 7:00 -1 -1", "-1 6:59"),
    ("So 10 7:00 -1", "10 6:59"),
    ("So 7:00 10 -1", "10 6:59"),
  )

  list = read(text, ["10", "-1"], 3)
  expect list.mistakes.is_empty()
  expect list.starts.keys().map(it => "{it.code} {clock.show(it.time)}") == [start]
}

test "a mistake with a shift points at a word, and says what to write" {
  not_a_shift =
    "isn't a shift. Write a plus or a minus with whole minutes from 0 to 59, such as +3 or -2."
  not_last = "can't follow a shift. Write just one shift, as the last word of its line."
  no_times = "A shift can't be on a heading or a line with no times. Write it at the end of each line of trips that it should move."
  not_a_time = "isn't a time, such as 6:05 or “6:00-8:00 every 10”."
  how_often = "8:00|Say how often in minutes, as in “6:00-8:00 every 10”."
  spacing = "is a shift, write it as one word, with a space before it."
  (text, mistake) = each(
    ("Daily A 7:00 +60", "+60|“+60” {not_a_shift}"),
    ("Daily A 7:00 +1.5", "+1.5|“+1.5” {not_a_shift}"),
    ("Daily A 7:00 +3P", "+3P|“+3P” {not_a_shift}"),
    ("Daily 7:00 A -0:03", "-0:03|“-0:03” {not_a_shift}"),
    ("Daily A 7:00 +3 +2", "+3|“+2” {not_last}"),
    ("Daily A 7:00 +3 8:00", "+3|“8:00” {not_last}"),
    ("Daily A 7:00 +1,5", "+1|“5” {not_last}"),
    ("Daily 7:00 +3 A", "+3|“A” {not_last}"),
    ("Daily +3 A 7:00", "+3|“A” {not_last}"),
    ("A 7:00 +3 Saturday", "+3|“Saturday” {not_last}"),
    ("Daily +3\nA 7:00", "+3|{no_times}"),
    ("Daily\n−2\nA 7:00", "−2|{no_times}"),
    ("Daily A +3", "A|Give the start times of route A on its line."),
    ("Daily A 6:00-8:00 every +10", how_often),
    ("Daily 6:00-8:00 every 10 +3", "6:00-8:00|Say which route this is. The routes are A, B, 10."),
    ("Daily A 7:00 + 3", "+|“+” {not_a_time} If “+3” {spacing}"),
    ("Daily;A;7:00+3;;", "7:00+3|“7:00+3” {not_a_time} If “+3” {spacing}"),
    ("Daily A 7:00–2", "2|“2” {not_a_time} If “–2” {spacing}"),
    ("Daily A 6:00-8:00 every 10+3", "{how_often} If “+3” {spacing}"),
    ("Daily A 6:00 - 8:00", "-|“-” {not_a_time}"),
    ("So + Ne\nA 7:00", "+|“+” isn't a day type or a route."),
  )

  expect starts_on(:saturday, text) == [mistake]
}

test "a trip that's there twice is refused, and the preview keeps the trips before it" {
  source = dub_line("Daily A 6:00 7:00 7:00 8:00").source
  expect source.read().mistakes.map(it => it.1.message)
    == ["Line 1 already has the 7:00 trip of route A on school days."]
  expect shown_at("Akát", source) == ["6:00 7:00", "6:00 7:00", "6:00 7:00", "6:00 7:00"]
}

test "a line whose day types aren't joined has no trips that a later line could repeat" {
  source = dub_line("So Ne A 7:00\nSo A 7:00").source
  expect source.read().mistakes is [(_, only)]
    and only.piece?.line == 1
    and only.message.starts_with("“So” and “Ne” would add up")
  expect shown_at("Akát", source) == ["", "", "7:00", ""]
}

test "a trip that can't be added is told of before day types that aren't joined" {
  (text, mistake) = each(
    ("PD A 6:00\nPD So A 6:00", "6:00|Line 1 already has the 6:00 trip of route A on school days."),
    ("Ne PD A 6:00 6:00", "6:00|Line 1 already has the 6:00 trip of route A on school days."),
    (
      "So Ne A 3:01 -5",
      "3:01|The shift would move the 3:01 trip to before 3:00, when its service day begins. Write a smaller shift, or begin the service day earlier.",
    ),
  )

  expect starts_on(:saturday, text) == [mistake]
}
