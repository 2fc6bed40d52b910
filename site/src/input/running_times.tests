fn table_of(text: Str) -> RunningTimes {
  read(text, route_list.read("Direction: North\nA: P > Q > Sobota"), 3)
}

fn minutes(table: RunningTimes, from: Str, to: Str, day: Day, time: Str) -> Int? {
  (try table.leg(from, to, day)).minutes_at(try clock.parse(time))
}

test "each day type has its own bands, which may run past midnight" {
  table = table_of("Workdays\t\t0:00\t6:30\t0:30\nP\tQ\t2\t4\t1\nWeekend\nP > Q  3")
  expect table.mistakes.is_empty()
  expect ["6:29", "6:30", "24:29", "24:30"].map(
    time => minutes(table, "P", "Q", :school_holiday, time) else 0
  ) == [2, 4, 4, 1]
  expect minutes(table, "P", "Q", :sunday, "6:30") == 3
}

test "the way back takes as long, unless it has its own row" {
  table = table_of("P > Q  2\nQ > Sobota  3\nSobota > Q  5")
  expect minutes(table, "Q", "P", :sunday, "6:00") == 2
  expect minutes(table, "Q", "Sobota", :sunday, "6:00") == 3
  expect minutes(table, "Sobota", "Q", :sunday, "6:00") == 5
  expect minutes(table, "P", "Sobota", :sunday, "6:00") is none
}

test "a mistake is explained once, and its word is pointed at" {
  (text, word, message) = each(
    ("Workdys 4:00 6:00\nP > Q  1 2", "Workdys", "“Workdys” isn't a day type or a time."),
    ("4:00 9:00 6:00", "6:00", "The bands have to be in order, in a day that begins at 3:00."),
    (
      "0:00 2:30 19:00\nP > Q  2 6 4",
      "2:30",
      "“0:00” and “2:30” are both before 3:00, when the service day begins. Put first the band that holds then, headed 3:00.",
    ),
    (
      "PD 4:00 9:00 So 4:00",
      "So",
      "“So” stands between two times, so it isn't clear which it's for. Give each day type its own line.",
    ),
    ("So Ne 9:00 6:00", "6:00", "The bands have to be in order, in a day that begins at 3:00."),
    ("P > q  2", "q", "No route calls at “q”. Did you mean “Q”?"),
    ("4:00 6:00\nP > Q  1,5", "1,5", "“1,5” isn't a running time in whole minutes."),
    (
      "4:00 6:00\nP > Q;;5",
      "5",
      "“5” follows an empty cell, so it could be for just one band. Give a figure for each band, or put it right after the stops for the whole day.",
    ),
    ("P > Q  -1", "-1", "“-1” isn't a running time in whole minutes."),
    ("P > Q  2\nSunday\nP > Q  3", "P > Q  3", "This ride already has running times for Sundays."),
    (
      "P > Q 2",
      "P > Q 2",
      "Write two stops and then the minutes, with two spaces, a tab or a semicolon before those.",
    ),
    (
      "4:00 6:00 9:00\nP > Q  1 2",
      "1 2",
      "The heading has 3 bands, and this row has 2 figures. Give one for each band, or one for the whole day.",
    ),
  )

  expect table_of(text).mistakes.map(it => "{it.piece?.text else ""}|{it.message}")
    == ["{word}|{message}"]
}

test "the way back takes the time of its own day type" {
  table = table_of("School days\nP > Q  2\nPrázdniny\nP > Q  3\nSo\nP > Q  4")
  expect Day.all.map(day => minutes(table, "Q", "P", day, "6:00"))
    == [some(2), some(3), some(4), none]
}
