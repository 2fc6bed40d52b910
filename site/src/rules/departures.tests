import ./fixtures { departure, north, on, route, timetable_of }

test "a stop has the trips of its own day, in order, with a night run last" {
  line = timetable_of([
    route("A B C D", on([:saturday], "23:59 6:00") + on([:sunday], "7:00")),
    route("B C", on([:saturday], "6:30")),
  ])

  expect departures_from(line, north("B"), :saturday)
    == [departure("6:02", "C D"), departure("6:30", "C"), departure("24:01", "C D")]
  expect departures_from(line, north("B"), :sunday) == [departure("7:02", "C D")]
  expect departures_from(line, Place { direction: "South", stop: "B" }, :sunday).is_empty()
}

test "a short run doesn't depart from the stop where it ends" {
  line = timetable_of([route("A B C", on([:sunday], "6:00")), route("A B", on([:sunday], "7:00"))])
  expect departures_from(line, north("B"), :sunday) == [departure("6:02", "C")]
  expect places(line) == [north("A"), north("B")]
}

test "a circular route leaves its terminus once, and a stop that it passes twice has both" {
  line = timetable_of([route("A B C B A", on([:sunday], "6:00"))])
  expect departures_from(line, north("A"), :sunday) == [departure("6:00", "B C B A")]
  expect departures_from(line, north("B"), :sunday)
    == [departure("6:02", "C B A"), departure("6:06", "A")]
}

test "a route with no trips needs no posters" {
  expect places(timetable_of([route("A B", [])])).is_empty()
}
