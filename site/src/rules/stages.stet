// Runs the four stages, to make every poster of a line.
import ./clock { hours_a_service_day }
import ./day_groups { DayGroup, combine }
import ./departures { Departure, Place, departures_from, is_served_by, places, trips_making }
import ./footnotes { Footnote, footnotes_for, letters_differ }
import ./hours { Entry, Row, are_in_order, collapse }
import ./marks { Notes }
import ./poster { Column, Poster, goes_by, lead_somewhere, times_in_rows }
import ./rides { are_true_rides, is_usual_way, rides_along, usual_way }
import ./timetable { Day, Timetable }

// Reading the poster gives each departure just as many times as trips make it, which is never for
// one that no trip makes.
pub spec fn is_true_to(poster: Poster, timetable: Timetable) -> Bool {
  every day: Day {
    every departure: Departure {
      poster.times_shown(departure, day) == trips_making(departure, timetable, poster.place, day)
    }
  }
}

// The list of stops is the usual way, with the minutes that its trips take.
pub spec fn has_true_stops(poster: Poster, timetable: Timetable) -> Bool {
  is_usual_way(poster.earlier, poster.usual, timetable, poster.place)
    and are_true_rides(poster.rides, poster.usual, timetable, poster.place)
}

// Of the stops that a passenger can ride to, it takes just the depots for depots.
pub spec fn has_true_depots(poster: Poster, timetable: Timetable) -> Bool {
  (every stop in poster.usual { poster.depots.has(stop) == timetable.depots.has(stop) })
    and every footnote in poster.footnotes {
      every stop in footnote.instead { poster.depots.has(stop) == timetable.depots.has(stop) }
    }
}

// It explains just the marks that it shows, in the clerk's words, and has the notes for all
// posters.
pub spec fn has_true_notes(poster: Poster, notes: Notes) -> Bool {
  poster.notices == notes.notices
    and (every mark: Text { poster.notes.has(mark) == poster.shows(mark) })
    and every mark, words in poster.notes {
      notes.by_mark.get(mark) is some(note) and note.words == words
    }
}

pub fn all_posters(timetable: Timetable) -> List<Poster> {
  claim every poster in result { is_true_to(poster, timetable) and poster.is_unambiguous() }
  claim every poster in result { poster.always_leads_somewhere() }
  claim every poster in result { has_true_stops(poster, timetable) }
  claim every poster in result { has_true_depots(poster, timetable) }
  claim every poster in result { has_true_notes(poster, timetable.notes) }

  // There's one poster for each place that a trip leaves, and none where trips only end.
  claim every place: Place {
    result.count(poster => poster.place == place)
      == if any route in timetable.routes { is_served_by(place, route) } { 1 } else { 0 }
  }

  places(timetable).map(place => make_poster(timetable, place))
}

// The same rule, about the reader that the page itself uses to count and to compare departures.
pub proof fn posters_read_back(timetable: Timetable, day: Day, departure: Departure) {
  claim if all_posters(timetable) returns posters {
    every poster in posters {
      if poster.read(day) returns found {
        found.count_of(departure) == trips_making(departure, timetable, poster.place, day)
      }
    }
  }
}

fn make_poster(timetable: Timetable, place: Place) -> Poster {
  claim result.place == place
  claim is_true_to(result, timetable)
  claim result.is_unambiguous()
  claim result.always_leads_somewhere()
  claim has_true_stops(result, timetable)
  claim has_true_depots(result, timetable)
  claim has_true_notes(result, timetable.notes)

  (earlier, usual) = usual_way(timetable, place)
  groups = combine(Day.all.map(day => departures_from(timetable, place, day)))
  ways = unusual_ways(groups, usual)
  notes = notes_for(groups, timetable.notes)
  footnotes = footnotes_for(ways, usual, notes.keys())
  columns = groups.map(group => {
    Column { days: group.days, rows: rows_for(group.departures, ways, footnotes, usual) }
  })

  depots = timetable.depots.filter(depot => usual.has(depot) or ways.any(way => way.has(depot)))
  rides = rides_along(usual, timetable, place)
  Poster {
    place,
    earlier,
    usual,
    rides,
    depots: depots.sorted(),
    columns,
    footnotes,
    notes,
    notices: timetable.notes.notices,
  }
}

// The words for each mark that these departures have.
fn notes_for(groups: [DayGroup], notes: Notes) -> Map<Text, Text> {
  claim every mark: Text {
    result.has(mark)
      == (notes.by_mark.has(mark) and any group in groups {
        any departure in group.departures { departure.marks.has(mark) }
      })
  }

  claim every mark, words in result {
    notes.by_mark.get(mark) is some(note) and note.words == words
  }

  var shown = Map<Text, Text>()
  for mark, note in notes.by_mark {
    if groups.any(group => group.departures.any(departure => departure.marks.has(mark))) {
      shown[mark] = note.words
    }
  }

  shown
}

// They're sorted so that a poster's letters depend on nothing but its own departures.
fn unusual_ways(groups: [DayGroup], usual: [Text]) -> List<List<Text>> {
  claim every group in groups {
    every departure in group.departures {
      departure.onward == usual or result.has(departure.onward)
    }
  }

  var ways = List<List<Text>>()
  for group in groups {
    for departure in group.departures {
      if departure.onward != usual and not ways.has(departure.onward) {
        ways.push(departure.onward)
      }
    }
  }

  ways.sorted()
}

fn rows_for(
  departures: [Departure],
  ways: [List<Text>],
  footnotes: [Footnote],
  usual: [Text],
) -> List<Row> {
  proved require explains(footnotes, ways, usual)
  proved require every departure in departures {
    departure.onward == usual or ways.has(departure.onward)
  }

  claim are_in_order(result)
  claim every row in result { lead_somewhere(row.entries, footnotes, usual) }
  claim every departure: Departure {
    times_in_rows(departure, result, footnotes, usual) == departures.count_of(departure)
  }

  var hours = List.filled(hours_a_service_day, List<Entry>())
  for done, next in departures {
    invariant every entries in hours { lead_somewhere(entries, footnotes, usual) }
    invariant every departure: Departure {
      hours[departure.time / 60].count(entry => {
        entry.minute == departure.time % 60
          and entry.marks == departure.marks
          and goes_by(entry.letter, departure.onward, footnotes, usual)
      }) == departures[..done].count_of(departure)
    }

    letter = letter_for(next.onward, ways, footnotes, usual)
    hours[next.time / 60].push(Entry { minute: next.time % 60, letter, marks: next.marks })
  }

  collapse(hours)
}

spec fn explains(footnotes: [Footnote], ways: [List<Text>], usual: [Text]) -> Bool {
  footnotes.size == ways.size
    and letters_differ(footnotes)
    and every i, footnote in footnotes { footnote.means(ways[i], usual) }
}

fn letter_for(way: List<Text>, ways: [List<Text>], footnotes: [Footnote], usual: [Text]) -> Text? {
  proved require explains(footnotes, ways, usual)
  proved require way == usual or ways.has(way)
  claim every onward: List<Text> { goes_by(result, onward, footnotes, usual) == (onward == way) }

  footnotes[try ways.find(way)].letter
}
