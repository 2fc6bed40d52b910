import test_tabs { css }
import ../rules/fixtures { at }
import ../testing/print_steps { on_paper, retype_trips, summary }
import ../testing/sample_lines { small_running_times }
import ../testing/steps { open_small_line, paste }

fn small() -> Source {
  Source {
    routes: "Direction: North\nA: P > Q > R\nB: P > Q",
    running_times: "Workdays 4:00 7:00\nP > Q  2 3\nQ > R  4 6\nWeekend\nP > Q  1",
    trips: "School days\nA 6:58\nSaturday\nB 0:10",
  }
}

fn messages(source: Source) -> List<Text> {
  source.read().mistakes.map(((part, mistake)) => "{part.title}: {mistake.message}")
}

test "each trip gets the running times of its own day and time" {
  reading = small().read()
  expect reading.mistakes.is_empty()
  expect reading.timetable.routes.map(route => route.trips) == [
    [Trip { day: :school_day, times: [at("6:58"), at("7:00"), at("7:06")], source_line: 2 }],
    [Trip { day: :saturday, times: [at("24:10"), at("24:11")], source_line: 4 }],
  ]
}

test "a trip that can't be timed is never dropped in silence" {
  expect messages(Source { ..small(), trips: "Sunday A 6:00 7:00" })
    == ["Running times: There's no running time for “Q > R” on Sundays."]
  expect messages(Source { ..small(), running_times: "" })
    == ["Running times: There's no running time for “P > Q”."]
  expect messages(Source {
    ..small(),
    trips: "Workdays A 22:58",
    day_start: 23,
    running_times: "P > Q  2\nQ > R  60",
  }) == ["Start times: This trip would run past a second midnight."]
}

test "a broken route is reported without the mistakes that follow from it" {
  expect messages(Source { ..small(), routes: "Direction: North\nA: P" })
    == ["Routes: A route needs at least two stops, with > between them."]
}

test "no text makes the readers panic" (source: Source) { _ = source.read() }

test "no jumble of their own words makes the readers panic" (picks: List<u8>, part: Part) {
  words = [
    "A", "B", "P", "R", "6:00", "0:30", "47:59", "-", "every", "2", "school", "days", "So", ":",
    ">", "...", "Depot", "Direction", "é", ",", " ", " ", "\t", "\n", "before", "All", "#", "+",
    "−", " +59",
  ]
  var source = small()
  source.text_of(part).add("\n" + picks.map(pick => "{words[Int(pick) % words.size]}").join(""))
  _ = source.read()
}

test "each kind of doubtful paste is listed at its line, and stops the printing" with test_tabs {
  set_time_limit(120s)
  tab = open_small_line()
  paste(tab, "Running times", small_running_times.replace("  2 5 2", "\t\t5\t"))
  retype_trips(tab, "So\nNe\nA 23:30 3:30\nA 35:10\nA 7:05 ne prázdniny\nSo\tA\t6:10\n\tA\t7:20")
  expect summary(tab) == "The timetable has 6 mistakes" and not tab.is_visible("Print all")
  tab.click("Go to the timetable")
  expect tab.texts(css(".mistakes .link"))
    == [1, 3, 4, 5, 7].map(line => "Start times, line {line}") + ["Running times, line 2"]
  expect on_paper(tab) == ["There are no posters to print until the timetable is complete."]
}
