import ../rules/fixtures { at, on, route, timetable_of }
import ../rules/stages
import ../rules/timetable { Route, Timetable }
import ../sheet/heading { Heading }
import ../testing/sample_lines { dub_line, usual_notes }

fn first_of(timetable: Timetable) -> Printed {
  Printed { heading: Heading {}, poster: stages.all_posters(timetable)[0] }
}

fn first_poster(routes: [Route]) -> Printed { first_of(timetable_of(routes)) }

fn usual() -> Route { route("A B C", on(Day.all, "6:00 7:00")) }

test "days with the same change are listed together" {
  now = first_poster([
    route(
      "A B C",
      on([:school_day, :school_holiday], "6:00 7:05")
        + on([:saturday], "6:00 7:00 24:10")
        + on([:sunday], "6:00"),
    ),
    route("A B", on([:sunday], "7:00")),
  ])

  expect describe(first_poster([usual()]), now) == [
    "Workdays: added 7:05; removed 7:00.",
    "Saturdays: added 0:10 (after midnight).",
    "Sundays and public holidays: rerouted 7:00.",
  ]
  expect fresh(first_poster([usual()]).poster, now.poster) == Set.of([
    (Day.school_day, at("7:05")),
    (Day.school_holiday, at("7:05")),
    (Day.saturday, at("24:10")),
    (Day.sunday, at("7:00")),
  ])
}

test "a second trolleybus in the same minute is a change, and a long list is cut short" {
  now = first_poster([usual(), route("A B", on(Day.all, "6:00 8:00 9:00 10:00 11:00 12:00"))])
  expect describe(first_poster([usual()]), now)
    == ["Every day: added 6:00, 8:00, 9:00, 10:00 and 2 more."]
}

test "a change to the ride times, stops, depots or line details is named" {
  before = first_poster([usual()])
  var slower = copy before, longer = copy before, to_depot = copy before
  slower.poster.rides[1].most += 1
  longer.poster.earlier.push("Z")
  to_depot.poster.depots.push("C")
  expect describe(before, before).is_empty()
  expect describe(before, slower) == ["The ride times have changed."]
  expect describe(before, longer) == ["The list of stops has changed."]
  expect describe(before, to_depot) == ["The footnotes or depots have changed."]
  expect describe(before, Printed { ..before, heading: Heading { number: "5" } })
    == ["The line's number, operator or language has changed."]
}

fn noted_poster(trips: Str, notes: Str = usual_notes) -> Printed {
  first_of(dub_line(trips, notes: notes).source.read().timetable)
}

test "a departure is only said to have changed marks if nothing else about it has" {
  (before, now, told) = each(
    ("So A 7:00P 0:10", "So A 7:00X 0:10P", "changed marks at 7:00, 0:10 (after midnight)"),
    ("So A 6:00 7:00P", "So A 6:00 7:05X", "added 7:05; removed 7:00"),
    ("So A 6:00 7:00P", "So A 6:00\nSo K 7:00", "rerouted 7:00"),
    ("So A 7:00", "So A 7:00P\nSo K 7:00", "added 7:00; changed marks at 7:00"),
    ("So A 7:00P\nSo K 7:00", "So A 7:00\nSo K 7:00P", "changed marks at 7:00, 7:00"),
  )

  expect describe(noted_poster(before), noted_poster(now)) == ["Saturdays: {told}."]
}

test "a note is only reworded if both papers have it, and the “All” notes have an order" {
  before = noted_poster("So A 7:00PX", notes: "P: 1\nX: 2\nC: 3\nAll: 4\nAll: 5")
  now = noted_poster("So A 7:00PXC", notes: "X: 1\nP: 2\nC: 9\nAll: 5\nAll: 4")
  expect describe(before, now) == [
    "Saturdays: changed marks at 7:00.",
    "Note P has been reworded.",
    "Note X has been reworded.",
    "The “All” notes have changed.",
  ]
}

test "a batch that was edited by hand can't make the list of changes panic" (before: Printed) {
  _ = describe(before, first_poster([usual()]))
}
