import ../testing/pastes { shown_at, starts_on }
import ../testing/sample_lines { dub_line }

test "a line's own days don't carry on to the next" {
  text = "Workdays\nB 7:25 school days\nA: 8:00, 8.30\nSunday\nA 9:00"
  expect starts_on(:school_day, text) == ["B 7:25", "A 8:00", "A 8:30"]
  expect starts_on(:school_holiday, text) == ["A 8:00", "A 8:30"]
  expect starts_on(:saturday, text).is_empty()
  expect starts_on(:sunday, text) == ["A 9:00"]
}

test "a line with no days, a mistyped time or a trip written twice is explained" {
  (text, mistake) = each(
    ("A 6:00", "A|Put a day type, such as “Workdays”, on or above this line."),
    ("Daily A 6:00 6:75", "6:75|“6:75” isn't a time, such as 6:05 or “6:00-8:00 every 10”."),
    ("Sunday\nA 0:10\nA 24:10", "24:10|Line 2 already has the 0:10 trip of route A on Sundays."),
  )

  expect starts_on(:saturday, text) == [mistake]
}

test "a trip that's there twice is refused, and the preview keeps the trips before it" {
  source = dub_line("Daily A 6:00 7:00 7:00 8:00").source
  expect source.read().mistakes.map(it => it.1.message)
    == ["Line 1 already has the 7:00 trip of route A on school days."]
  expect shown_at("Akát", source) == ["6:00 7:00", "6:00 7:00", "6:00 7:00", "6:00 7:00"]
}

test "a line whose day types aren't joined has no trips that a later line could repeat" {
  source = dub_line("So Ne A 7:00\nSo A 7:00").source
  expect source.read().mistakes is [(_, only)]
    and only.piece?.line == 1
    and only.message.starts_with("“So” and “Ne” would add up")
  expect shown_at("Akát", source) == ["", "", "7:00", ""]
}

test "a trip that can't be added is told of before day types that aren't joined" {
  (text, mistake) = each(
    ("PD A 6:00\nPD So A 6:00", "6:00|Line 1 already has the 6:00 trip of route A on school days."),
    ("Ne PD A 6:00 6:00", "6:00|Line 1 already has the 6:00 trip of route A on school days."),
    (
      "So Ne A 3:01 -5",
      "3:01|The shift would move the 3:01 trip to before 3:00, when its service day begins. Write a smaller shift, or begin the service day earlier.",
    ),
  )

  expect starts_on(:saturday, text) == [mistake]
}
