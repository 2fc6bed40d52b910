import ./clock
import ./fixtures { north, on, route, stops, timetable_of }
import ./poster { Ride }

fn small_line() -> Timetable {
  timetable_of([
    route("A B C D", on(Day.all, "6:00 7:00 8:00") + on([:saturday, :sunday], "23:59")),
    route("A B C", on([:school_day], "7:30")),
    route("A B Depot", on([:saturday, :sunday], "24:30")),
  ])
}

fn row(first_hour: clock.Hour, last_hour: clock.Hour, entries: [(clock.Minute, Text?)]) -> Row {
  Row {
    first_hour,
    last_hour,
    entries: entries.map(((minute, letter)) => Entry { minute, letter }),
  }
}

test "a whole poster, worked out by hand" {
  expect make_poster(small_line(), north("B")) == Poster {
    place: north("B"),
    earlier: ["A"],
    usual: ["C", "D"],
    rides: [Ride { least: 2, most: 2 }, Ride { least: 4, most: 4 }],
    depots: ["Depot"],
    columns: [
      Column {
        days: [:school_day],
        rows: [row(6, 6, [(2, none)]), row(7, 7, [(2, none), (32, "C")]), row(8, 8, [(2, none)])],
      },
      Column { days: [:school_holiday], rows: [row(6, 8, [(2, none)])] },
      Column {
        days: [:saturday, :sunday],
        rows: [row(6, 8, [(2, none)]), row(24, 24, [(1, none), (32, "D")])],
      },
    ],
    footnotes: [
      Footnote { letter: "C", kept: 1, instead: [], rejoined: 0 },
      Footnote { letter: "D", kept: 0, instead: ["Depot"], rejoined: 0 },
    ],
  }
}

test "the stops where trips only end have no poster, and no footnote is left over" {
  posters = all_posters(small_line())
  expect posters.map(poster => poster.place.stop) == stops("A B C")
  expect posters[2].footnotes.is_empty() and posters[2].columns.size == 2
}

test "a trip from the depot needs no footnote once it has joined the line" {
  line =
    timetable_of([route("A B C", on(Day.all, "6:00")), route("Depot B C", on(Day.all, "5:00"))])
  expect all_posters(line).all(poster => poster.footnotes.is_empty())
  expect make_poster(line, north("Depot")).usual == stops("B C")
}

test "a first route with no trips isn't shown as the usual way" {
  line = timetable_of([route("A B C", []), route("A B", on(Day.all, "5:00"))])
  expect all_posters(line).map(poster => poster.destination()) == ["B"]
}

test "a detour with as many stops doesn't count toward the ride times" {
  detour = timetable.Route {
    code: "X",
    direction: "North",
    stops: stops("A X C"),
    trips: [timetable.Trip { day: :sunday, times: [400, 409, 420], source_line: 1 }],
  }

  line = timetable_of([route("A B C", on(Day.all, "6:00")), detour])
  expect make_poster(line, north("A")).rides.map(ride => ride.most) == [2, 4]
}
