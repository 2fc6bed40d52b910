import ../rules/stages

test "the example reads without a mistake, and has 12 posters in each direction" {
  reading = line().source.read()
  expect reading.mistakes.is_empty()
  posters = stages.all_posters(reading.timetable)
  expect posters.size == 24
  expect posters.count(poster => poster.place.direction == "Hlavní nádraží") == 12
}
