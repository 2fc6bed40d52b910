// Runs the four stages, to make every poster of a line.
import ./clock { hours_a_service_day }
import ./day_groups { DayGroup, combine }
import ./departures { Departure, Place, departures_from, is_served_by, places, trips_making }
import ./footnotes { Footnote, footnotes_for, letters_differ }
import ./hours { Entry, Row, are_in_order, collapse }
import ./lists { distinct }
import ./marks { Notes }
import ./poster {
  Column, MarkNote, Poster, goes_by, has_each_day_once, lead_somewhere, times_in_rows,
}
import ./rides { are_true_rides, is_usual_way, rides_along, usual_way }
import ./timetable { Day, Timetable }

// Reading the poster gives each departure just as many times as trips make it, which is never for
// one that no trip makes.
pub spec fn is_true_to(poster: Poster, timetable: Timetable) -> Bool {
  every day: Day {
    every departure: Departure {
      poster.times_shown(departure, day) == trips_making(departure, timetable, poster.place, day)
    }
  }
}

// The list of stops is the usual way, with the minutes that its trips take.
pub spec fn has_true_stops(poster: Poster, timetable: Timetable) -> Bool {
  is_usual_way(poster.earlier, poster.usual, timetable, poster.place)
    and are_true_rides(poster.rides, poster.usual, timetable, poster.place)
}

// Of the stops that a passenger can ride to, it takes just the depots for depots.
pub spec fn has_true_depots(poster: Poster, timetable: Timetable) -> Bool {
  (every stop in poster.usual { poster.depots.has(stop) == timetable.depots.has(stop) })
    and every footnote in poster.footnotes {
      every stop in footnote.instead { poster.depots.has(stop) == timetable.depots.has(stop) }
    }
}

// It explains just the marks that it shows, in the clerk's words, and has the notes for all
// posters.
pub spec fn has_true_notes(poster: Poster, notes: Notes) -> Bool {
  poster.notices == notes.notices
    and (every mark: Text {
      poster.notes.any(it => it.mark == mark) == poster.shows(mark)
    })
    and every shown in poster.notes {
      notes.by_mark.get(shown.mark) is some(note) and note.words == shown.words
    }
}

pub fn all_posters(timetable: Timetable) -> List<Poster> {
  claim every poster in result { is_true_to(poster, timetable) and poster.is_unambiguous() }
  claim every poster in result { poster.always_leads_somewhere() }
  claim every poster in result { has_true_stops(poster, timetable) }
  claim every poster in result { has_true_depots(poster, timetable) }
  claim every poster in result { has_true_notes(poster, timetable.notes) }

  // There's one poster for each place that a trip leaves, and none where trips only end.
  claim every place: Place {
    result.count(poster => poster.place == place)
      == if any route in timetable.routes { is_served_by(place, route) } { 1 } else { 0 }
  }

  places(timetable).map(place => make_poster(timetable, place))
}

// The same rule, about the reader that the page itself uses to count and to compare departures.
pub proof fn posters_read_back(timetable: Timetable, day: Day, departure: Departure) {
  claim if all_posters(timetable) returns posters {
    every poster in posters {
      if poster.read(day) returns found {
        found.count_of(departure) == trips_making(departure, timetable, poster.place, day)
      }
    }
  }
}

fn make_poster(timetable: Timetable, place: Place) -> Poster {
  claim result.place == place
  claim is_true_to(result, timetable)
  claim result.is_unambiguous()
  claim result.always_leads_somewhere()
  claim has_true_stops(result, timetable)
  claim has_true_depots(result, timetable)
  claim has_true_notes(result, timetable.notes)

  (earlier, usual) = usual_way(timetable, place)
  groups = day_groups_at(place, timetable)
  ways = unusual_ways(groups, usual)
  marks = marks_on(groups)
  notes = notes_for(marks, timetable.notes)
  footnotes = footnotes_for(ways, usual, marks)
  columns = columns_for(groups, ways, footnotes, usual)
  prove has_each_day_once(columns)
  depots = timetable.depots.filter(depot => usual.has(depot) or ways.any(way => way.has(depot)))
  rides = rides_along(usual, timetable, place)
  poster = Poster {
    place,
    earlier,
    usual,
    rides,
    depots: depots.sorted(),
    columns,
    footnotes,
    notes,
    notices: timetable.notes.notices,
  }

  // The poster shows just the groups' departures, and so just their marks.
  prove every day: Day {
    every group in groups {
      if group.days.has(day) {
        every departure: Departure {
          poster.times_shown(departure, day) == group.departures.count_of(departure)
        }
      }
    }
  }

  prove every group in groups {
    every departure in group.departures { poster.times_shown(departure, group.days[0]) > 0 }
  }

  prove every mark in marks { poster.shows(mark) }
  prove every mark: Text {
    if poster.shows(mark) { marks.has(mark) }
  }

  poster
}

// Each day is in one group, which has just its departures.
fn day_groups_at(place: Place, timetable: Timetable) -> List<DayGroup> {
  claim every day: Day {
    any at, group in result {
      group.days.has(day) and every i, other in result { i == at or not other.days.has(day) }
    }
  }

  claim every group in result {
    every day in group.days {
      every departure: Departure {
        group.departures.count_of(departure) == trips_making(departure, timetable, place, day)
      }
    }
  }

  claim every group in result { group.days.size > 0 }

  combine(Day.all.map(day => departures_from(timetable, place, day)))
}

fn columns_for(
  groups: [DayGroup],
  ways: [List<Text>],
  footnotes: [Footnote],
  usual: [Text],
) -> List<Column> {
  proved require explains(footnotes, ways, usual)
  proved require every group in groups {
    every departure in group.departures { departure.onward == usual or ways.has(departure.onward) }
  }

  claim result.size == groups.size
  claim every at, column in result { column.days == groups[at].days and are_in_order(column.rows) }
  claim every column in result {
    every row in column.rows { lead_somewhere(row.entries, footnotes, usual) }
  }

  claim every at, column in result {
    every departure: Departure {
      times_in_rows(departure, column.rows, footnotes, usual)
        == groups[at].departures.count_of(departure)
    }
  }

  groups.map(group => {
    Column { days: group.days, rows: rows_for(group.departures, ways, footnotes, usual) }
  })
}

// Each mark that these departures have, in alphabetical order.
fn marks_on(groups: [DayGroup]) -> List<Text> {
  claim every mark: Text {
    result.has(mark) == any group in groups {
      any departure in group.departures { departure.marks.has(mark) }
    }
  }

  claim every j in 0..result.size {
    every i in 0..j { result[i] != result[j] }
  }

  distinct(groups.flat_map(group => group.departures.flat_map(it => it.marks)).sorted())
}

fn notes_for(marks: [Text], notes: Notes) -> List<MarkNote> {
  claim result.size == marks.size
  claim every at, shown in result {
    shown.mark == marks[at]
      and notes.by_mark.get(shown.mark) is some(note)
      and note.words == shown.words
  }

  var shown = List<MarkNote>()
  for mark in marks {
    shown.push(MarkNote { mark, words: notes.by_mark[mark].words })
  }

  shown
}

// They're sorted so that a poster's letters depend on nothing but its own departures.
fn unusual_ways(groups: [DayGroup], usual: [Text]) -> List<List<Text>> {
  claim every group in groups {
    every departure in group.departures {
      departure.onward == usual or result.has(departure.onward)
    }
  }

  var ways = List<List<Text>>()
  for group in groups {
    for departure in group.departures {
      if departure.onward != usual and not ways.has(departure.onward) {
        ways.push(departure.onward)
      }
    }
  }

  ways.sorted()
}

fn rows_for(
  departures: [Departure],
  ways: [List<Text>],
  footnotes: [Footnote],
  usual: [Text],
) -> List<Row> {
  proved require explains(footnotes, ways, usual)
  proved require every departure in departures {
    departure.onward == usual or ways.has(departure.onward)
  }

  claim are_in_order(result)
  claim every row in result { lead_somewhere(row.entries, footnotes, usual) }
  claim every departure: Departure {
    times_in_rows(departure, result, footnotes, usual) == departures.count_of(departure)
  }

  var hours = List.filled(hours_a_service_day, List<Entry>())
  for done, next in departures {
    invariant every entries in hours { lead_somewhere(entries, footnotes, usual) }
    invariant every departure: Departure {
      hours[departure.time / 60].count(entry => {
        entry.minute == departure.time % 60
          and entry.marks == departure.marks
          and goes_by(entry.letter, departure.onward, footnotes, usual)
      }) == departures[..done].count_of(departure)
    }

    letter = letter_for(next.onward, ways, footnotes, usual)
    hours[next.time / 60].push(Entry { minute: next.time % 60, letter, marks: next.marks })
  }

  collapse(hours)
}

spec fn explains(footnotes: [Footnote], ways: [List<Text>], usual: [Text]) -> Bool {
  footnotes.size == ways.size
    and letters_differ(footnotes)
    and every i, footnote in footnotes { footnote.means(ways[i], usual) }
}

fn letter_for(way: List<Text>, ways: [List<Text>], footnotes: [Footnote], usual: [Text]) -> Text? {
  proved require explains(footnotes, ways, usual)
  proved require way == usual or ways.has(way)
  claim every onward: List<Text> { goes_by(result, onward, footnotes, usual) == (onward == way) }

  footnotes[try ways.find(way)].letter
}
