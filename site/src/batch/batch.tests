import ../rules/fixtures { north, on, route, timetable_of }
import ../rules/timetable { Day, Route }

const line_4 = Heading { number: "4" }

fn posters_of(routes: [Route]) -> List<Poster> { stages.all_posters(timetable_of(routes)) }

fn printed(routes: [Route]) -> Batch {
  var batch = Batch {}
  for poster in posters_of(routes) { batch.record(line_4, poster) }
  batch
}

fn whole() -> Route { route("A B C D", on(Day.all, "6:00 7:00")) }

test "a new short run changes only the stops that it leaves" {
  posters =
    posters_of([whole(), route("B C", on([:sunday], "6:30")), route("E D", on([:sunday], "6:30"))])
  expect posters.map(it => printed([whole()]).status(line_4, it))
    == [:unchanged, :changed, :unchanged, :new]
}

test "the order in which trips and variants are written changes nothing" {
  (one, other) = (route("A B Dub", on(Day.all, "6:00")), route("A B Depot", on(Day.all, "6:00")))
  reordered = posters_of([route("A B C D", on(Day.all, "7:00 6:00")), other, one])
  expect printed([whole(), one, other]).due(line_4, reordered).is_empty()
}

test "a new line number changes every poster" {
  expect printed([whole()]).due(Heading { number: "5" }, posters_of([whole()])).size == 3
}

test "a stop that has lost its departures is listed until its poster is taken down" {
  var batch = printed([whole()])
  shortened = posters_of([route("A B C", on(Day.all, "6:00"))])
  expect batch.withdrawn(shortened) == [north("C")]
  batch.take_down(north("C"))
  expect batch.withdrawn(shortened).is_empty() and batch.printed.size == 2
}

test "an invented poster is compared with, but only a recorded one is to be taken down" {
  posters = posters_of([whole()])
  var batch = Batch {}
  for poster in posters { batch.invent(line_4, poster) }
  batch.record(line_4, posters[1])
  expect json.try_decode<Batch>(json.encode(batch)) == batch
  expect batch.due(line_4, posters).is_empty() and batch.withdrawn([]) == [north("B")]
  expect batch.without_invented().due(line_4, posters) == [posters[0], posters[2]]
  batch.take_down(north("B"))
  expect posters.map(it => batch.status(line_4, it)) == [:unchanged, :new, :unchanged]
}

test "a batch is the same after it has been saved" {
  batch = printed([whole(), route("A B Depot", on([:sunday], "24:10"))])
  expect json.try_decode<Batch>(json.encode(batch)) == batch
}

test "a batch that the first version saved is still read" {
  saved = concat([
    `{"printed":[[{"direction":"North","stop":"A"},{"heading":{"number":"4","operator":"",`,
    `"language":"czech"},"poster":{"place":{"direction":"North","stop":"A"},"earlier":[],`,
    `"usual":["B"],"rides":[{"least":2,"most":2}],"depots":["Depot"],"columns":[{"days":`,
    `["school_day","school_holiday","saturday","sunday"],"rows":[{"first_hour":6,"last_hour":6,`,
    `"entries":[{"minute":0}]},{"first_hour":24,"last_hour":24,"entries":[{"minute":10,`,
    `"letter":"D"}]}]}],"footnotes":[{"letter":"D","kept":0,"instead":["Depot"],"rejoined":0}]}}]],`,
    `"last_printed_on":"2026-12-07"}`,
  ])

  var batch = printed([route("A B", on(Day.all, "6:00")), route("A Depot", on(Day.all, "24:10"))])
  batch.last_printed_on = time.Date.of(2026, 12, 7)
  expect json.try_decode<Batch>(saved.utf8_lossy()) == batch
}
