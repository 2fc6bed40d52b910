// A passenger reads the sheets of drawn lines, in Czech and in English, and has to find just what
// the trolleybuses do. The page is slow to open, so one test gives many lines to the functions that
// choose the words, and two give a few to the page and read what its printer gets.
import test_tabs { BrowserTab, css }
import ../input/source { Source }
import ../rules/poster { Poster }
import ../rules/stages
import ../rules/timetable { Day }
import ../state/line { Line }
import ../testing/model {
  Mark, Pace, Plan, Run, Seen, Stop, all_driven, calls, direction, name, notes_at, runs_of,
  stops_of, written,
}
import ../testing/steps { go_to, open_line }
import ./heading { Heading }
import ./passenger { Boarding, Listed, Passenger, Words }
import ./wording { Language }

// It follows drawn lines all the way from the pasted text, whose reading the proofs don't cover.
test "the posters hold just the departures that the trolleybuses make" (
  plans: List<Plan>,
  pace: Pace,
) {
  reading = written(plans, pace).read()
  expect reading.mistakes.is_empty()

  var on_posters = List<Seen>()
  for poster in stages.all_posters(reading.timetable) {
    for day in Day.all {
      for it in poster.read(day) {
        notes = it.marks
          .flat_map(mark => poster.notes.filter(note => note.mark == mark))
          .map(note => "{note.mark} {note.words}")
        on_posters.push(
          (poster.place.direction, poster.place.stop, Int(day), it.time, it.onward, notes)
        )
      }
    }
  }

  expect on_posters.sorted() == all_driven(plans, pace)
}

// Trips come in hourly series on several days, so that hours collapse and days combine. They begin
// near the peak, midnight or the change of service day.
table Onset   | hour: Int {
  small_hours | 1
  morning     | 5
  evening     | 22
}

type DayBits = Int where 1 <= it < 16
type Minute = Int where 0 <= it < 60
type Repeats = Int where 1 <= it <= 4

data Series {
  days: DayBits,
  onset: Onset,
  minute: Minute,
  repeats: Repeats,
  marks: List<Mark> = [],
}

type SeriesList = List<Series> where 1 <= it.size <= 3
data Service { is_inbound: Bool, first: Stop, later: List<Stop>, series: SeriesList }
type Services = List<Service> where 1 <= it.size <= 6

const depot = 3

fn plan_of(service: Service) -> Plan {
  var runs = List<Run>()
  for series in service.series {
    for day in Day.all {
      if (series.days >> Int(day)) % 2 == 0 { continue }
      for i in 0..series.repeats {
        runs.push(Run {
          day,
          start: (series.onset.hour + i) % 24 * 60 + series.minute,
          marks: series.marks,
        })
      }
    }
  }

  Plan { is_inbound: service.is_inbound, first: service.first, later: service.later, runs }
}

fn source_of(plans: [Plan], pace: Pace) -> Source {
  var source = written(plans, pace)
  if plans.any(plan => stops_of(plan).has(depot)) { source.routes += "Depot: {name(depot)}" }
  source
}

// All that one sheet tells: its stop, the stops that it lists, and each departure.
type Told = (Text, List<Listed>, List<Boarding>)

// A trolleybus that sets off from a stop, with the minutes that it takes to each one after it.
data Leaving { day: Day, minute: Int, onward: List<Text>, rides: List<Int>, notes: List<Text> }

fn should_tell(plans: [Plan], pace: Pace) -> List<Told> {
  var by_place = Map<(Text, Text), List<Leaving>>()
  for plan in plans {
    names = stops_of(plan).map(name)
    for run in runs_of(plan) {
      minutes = calls(plan, run, pace)
      for at in 0..names.size - 1 {
        by_place.get_or_insert((direction(plan), names[at]), []).push(Leaving {
          day: run.day,
          minute: minutes[at],
          onward: names[at + 1..].list(),
          rides: minutes[at + 1..].map(arrival => arrival - minutes[at]),
          notes: notes_at(at, plan, run),
        })
      }
    }
  }

  by_place.map(((_, stop), leavings) => (stop, usual_stops(leavings), boardings(leavings))).sorted()
}

fn usual_stops(leavings: [Leaving]) -> List<Listed> {
  usual = leavings[0].onward
  List.filled_by(usual.size, at => {
    rides = leavings.filter(it => it.onward == usual).map(it => it.rides[at]).sorted()
    (usual[at], rides[0], rides[rides.size - 1])
  })
}

fn boardings(leavings: [Leaving]) -> List<Boarding> {
  leavings
    .map(it => (Int(it.day), it.minute, it.onward, it.onward.last() == name(depot), it.notes))
    .sorted()
}

fn told(sheets: [Words], language: Language) -> List<Told> {
  reader = Passenger { is_czech: language == :czech }
  sheets.map(it => (it.stop, reader.stops_listed(it), reader.boardings(it).sorted())).sorted()
}

// The words that a poster gets, put together as sheet.stet does it.
fn worded(poster: Poster, language: Language) -> Words {
  columns = poster.columns.map(column => {
    var lines: List<Text> = [language.days(column.days)]
    if column.rows.is_empty() { lines.push(language.say(:no_service)) }
    for row in column.rows {
      if row.is_after_midnight() { lines.push_unique(language.say(:after_midnight)) }
      entries =
        row.entries.map(it => "{it.minute.zero_pad(2)}{wording.letters(it.letter, it.marks)}")
      lines.push("{wording.hours(row)} {entries.join(" ")}")
    }

    lines
  })

  ahead = List.filled_by(poster.usual.size, at => {
    mark = if poster.depots.has(poster.usual[at]) { " ({language.say(:depot)})" } else { "" }
    "{wording.ride(poster.rides[at])} {poster.usual[at]}{mark}"
  })

  Words {
    stop: poster.place.stop,
    towards: "{language.say(:towards)} {poster.destination()}",
    ahead,
    columns,
    notes: language.legend(poster),
    key: language.key(poster),
  }
}

test "a poster's words tell a passenger just what the trolleybuses do" (
  services: Services,
  pace: Pace,
  language: Language,
) {
  plans = services.map(plan_of)
  reading = source_of(plans, pace).read()
  expect reading.mistakes.is_empty()
  sheets = stages.all_posters(reading.timetable).map(poster => worded(poster, language))
  expect told(sheets, language) == should_tell(plans, pace)
}

// Each sheet that the printer gets after Print all.
fn printed(source: Source, language: Language) -> List<Words> {
  tab = open_line(Line { heading: Heading { number: "4", language }, source })
  go_to(tab, "Print")
  tab.click("Print all")
  tab.set_printing(true)
  count = tab.count(css(".for-printer article"))
  List.filled_by(count, i => words_on(tab, ".for-printer article:nth-of-type({i + 1})"))
}

fn words_on(tab: BrowserTab, sheet: Str) -> Words {
  Words {
    stop: tab.texts(css("{sheet} .stop-name")).join(" "),
    towards: tab.texts(css("{sheet} .destination > *")).join(" "),
    ahead: tab.texts(css("{sheet} .here ~ li")),
    columns: List.filled_by(tab.count(css("{sheet} .day")), i => {
      tab.texts(css("{sheet} .day:nth-child({i + 1}) :is(h3, p)"))
    }),
    notes: tab.texts(css("{sheet} .notes :is(dt, dd)")).chunks(2).map(it => (it[0], it[1])),
    key: tab.texts(css("{sheet} .key")).join(" "),
  }
}

test "the printed sheets tell a passenger just what the trolleybuses do" (
  services: Services,
  pace: Pace,
  language: Language,
) with test_tabs {
  set_time_limit(120s)
  plans = services.map(plan_of)
  expect told(printed(source_of(plans, pace), language), language) == should_tell(plans, pace)
}

fn outbound(first: Stop, later: List<Stop>, series: Series) -> Service {
  Service { is_inbound: false, first, later, series: [series] }
}

// A few drawn lines could leave out a kind of title, row or footnote, so this one has them all.
test "the printed sheets are true to a line with a loop, short runs, detours, night runs and marks"
    with test_tabs {
  set_time_limit(120s)
  language = each(Language.czech, Language.english)
  plans = [
    outbound(0, [1, 2, 1, 0], Series {
      days: 0b0111,
      onset: :morning,
      minute: 58,
      repeats: 4,
      marks: [:train, :bus],
    }),
    outbound(0, [1, 2, 1], Series { days: 0b0001, onset: :morning, minute: 58, repeats: 1 }),
    outbound(0, [2, 1, 0], Series {
      days: 0b0100,
      onset: :evening,
      minute: 5,
      repeats: 4,
      marks: [:low_floor, :fridays],
    }),
    outbound(0, [1, 0], Series { days: 0b0010, onset: :small_hours, minute: 59, repeats: 3 }),
    outbound(0, [1, 3, 2, 3], Series { days: 0b0011, onset: :evening, minute: 59, repeats: 2 }),
    outbound(1, [2, 3, 0], Series { days: 0b1111, onset: :morning, minute: 0, repeats: 1 }),
    Service {
      ..outbound(2, [3], Series { days: 0b0011, onset: :evening, minute: 30, repeats: 4 }),
      is_inbound: true,
    },
  ].map(plan_of)

  expect told(printed(source_of(plans, 2), language), language) == should_tell(plans, 2)
}
