import ../rules/stages

test "the example reads without a mistake, and has 12 posters in each direction" {
  reading = line().source.read()
  expect reading.mistakes.is_empty()
  posters = stages.all_posters(reading.timetable)
  expect posters.size == 24
  expect posters.count(poster => poster.place.direction == "Hlavní nádraží") == 12
}

test "the example has a marked trip, but no note that would outlast a paste over it" {
  pasted = Source {
    ..line().source,
    routes: "Direction: Dub\nA: Buk > Dub",
    running_times: "Buk > Dub  2",
    trips: "So A 7:00",
  }

  expect pasted.read().mistakes.is_empty()
  expect stages.all_posters(pasted.read().timetable)
    .all(it => it.notes.is_empty() and it.notices.is_empty())
  expect stages.all_posters(line().source.read().timetable)
      .count(it => it.notes.any(note => note.mark == "P"))
    == 6
}

test "the example as it was saved before it had notes has no more posters due" {
  saved = Source { routes, running_times, trips: trips.replace("7:25P", "7:25") }
  source = each(saved, line().source)
  expect source.read().mistakes.is_empty()
  expect last_batch().due(line().heading, stages.all_posters(source.read().timetable)).size == 12
}
