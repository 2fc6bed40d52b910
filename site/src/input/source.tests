import ../rules/fixtures { at }

fn small() -> Source {
  Source {
    routes: "Direction: North\nA: P > Q > R\nB: P > Q",
    running_times: "Workdays 4:00 7:00\nP > Q  2 3\nQ > R  4 6\nWeekend\nP > Q  1",
    trips: "School days\nA 6:58\nSaturday\nB 0:10",
  }
}

fn messages(source: Source) -> List<Text> {
  source.read().mistakes.map(((part, mistake)) => "{part.title}: {mistake.message}")
}

test "each trip gets the running times of its own day and time" {
  reading = small().read()
  expect reading.mistakes.is_empty()
  expect reading.timetable.routes.map(route => route.trips) == [
    [Trip { day: :school_day, times: [at("6:58"), at("7:00"), at("7:06")], source_line: 2 }],
    [Trip { day: :saturday, times: [at("24:10"), at("24:11")], source_line: 4 }],
  ]
}

test "a trip that can't be timed is never dropped in silence" {
  expect messages(Source { ..small(), trips: "Sunday A 6:00 7:00" })
    == ["Running times: There's no running time for “Q > R” on Sundays."]
  expect messages(Source { ..small(), running_times: "" })
    == ["Running times: There's no running time for “P > Q”."]
  expect messages(Source {
    ..small(),
    trips: "Workdays A 22:58",
    day_start: 23,
    running_times: "P > Q  2\nQ > R  60",
  }) == ["Start times: This trip would run past a second midnight."]
}

test "a broken route is reported without the mistakes that follow from it" {
  expect messages(Source { ..small(), routes: "Direction: North\nA: P" })
    == ["Routes: A route needs at least two stops, with > between them."]
}

test "no text makes the readers panic" (source: Source) { _ = source.read() }

test "no jumble of their own words makes the readers panic" (picks: List<u8>, part: Part) {
  words = [
    "A", "B", "P", "R", "6:00", "0:30", "47:59", "-", "every", "2", "school", "days", "So", ":",
    ">", "...", "Depot", "Direction", "é", ",", " ", " ", "\t", "\n", "before", "All", "#", "+",
    "−", " +59",
  ]
  var source = small()
  source.text_of(part).add("\n" + picks.map(pick => "{words[Int(pick) % words.size]}").join(""))
  _ = source.read()
}
