// What a poster says, and how a passenger reads it.
import ./clock { Hour }
import ./departures { Departure, Place }
import ./footnotes { Footnote, letters_differ }
import ./hours { Entry, Row, are_in_order }
import ./timetable { Day }

pub data Column { days: List<Day>, rows: List<Row> }

// The least and the most minutes that the ride to a stop takes, over the week.
pub data Ride { least: Int, most: Int }

// The clerk's words for one mark.
pub data MarkNote { mark: Text, words: Text }

// `earlier` and `usual` are the stops before and after this one, for a trip with no letter. There's
// a ride for each of the usual stops. `depots` says which of the stops it names are depots.
// `notes` explains the marks that are shown, in alphabetical order. `notices` are for all posters.
pub data Poster {
  place: Place,
  earlier: List<Text>,
  usual: List<Text>,
  rides: List<Ride>,
  depots: List<Text>,
  columns: List<Column>,
  footnotes: List<Footnote>,
  notes: List<MarkNote> = [],
  notices: List<Text> = [],
}

// How many times a passenger finds this departure, by taking the day's column and the hour's row,
// and then looking up each letter. It has to have just the marks that stand beside its minute.
pub spec fn Poster.times_shown(self, departure: Departure, day: Day) -> Int {
  column = @columns.first_where(column => column.days.has(day)) else return 0
  times_in_rows(departure, column.rows, @footnotes, @usual)
}

// Some departure has this mark.
pub spec fn Poster.shows(self, mark: Text) -> Bool {
  any day: Day {
    any departure: Departure {
      departure.marks.has(mark) and @times_shown(departure, day) > 0
    }
  }
}

pub spec fn times_in_rows(
  departure: Departure,
  rows: [Row],
  footnotes: [Footnote],
  usual: [Text],
) -> Int {
  row = rows.first_where(row => row.covers(departure.time / 60)) else return 0
  times_in_hour(departure, row.entries, footnotes, usual)
}

spec fn times_in_hour(
  departure: Departure,
  entries: [Entry],
  footnotes: [Footnote],
  usual: [Text],
) -> Int {
  entries.count(entry => {
    entry.minute == departure.time % 60
      and entry.marks == departure.marks
      and goes_by(entry.letter, departure.onward, footnotes, usual)
  })
}

pub spec fn goes_by(letter: Text?, onward: [Text], footnotes: [Footnote], usual: [Text]) -> Bool {
  match letter {
    none => onward == usual
    some(shown) => any footnote in footnotes {
      footnote.letter == shown and footnote.means(onward, usual)
    }
  }
}

// There's only one way to read it: each day has one column, no hour has two rows, and no letter has
// two meanings.
pub spec fn Poster.is_unambiguous(self) -> Bool {
  has_each_day_once(@columns)
    and @columns.all(column => are_in_order(column.rows))
    and letters_differ(@footnotes)
    and are_apart(@notes, @footnotes)
}

spec fn are_apart(notes: [MarkNote], footnotes: [Footnote]) -> Bool {
  every at, note in notes {
    (every footnote in footnotes { footnote.letter != note.mark })
      and every earlier in 0..at { notes[earlier].mark != note.mark }
  }
}

pub spec fn has_each_day_once(columns: [Column]) -> Bool {
  every day: Day {
    any at, column in columns {
      column.days.has(day) and every i, other in columns { i == at or not other.days.has(day) }
    }
  }
}

// Whichever minute a passenger picks, its letter is explained, and there's a stop to ride to.
pub spec fn Poster.always_leads_somewhere(self) -> Bool {
  every column in @columns {
    every row in column.rows { lead_somewhere(row.entries, @footnotes, @usual) }
  }
}

pub spec fn lead_somewhere(entries: [Entry], footnotes: [Footnote], usual: [Text]) -> Bool {
  every entry in entries {
    any departure: Departure { goes_by(entry.letter, departure.onward, footnotes, usual) }
  }
}

// Every poster that the stages make is, but one from a damaged file may not be.
pub spec fn Poster.is_legible(self) -> Bool { @is_unambiguous() and @always_leads_somewhere() }

pub fn Poster.destination(self) -> Text { @usual.last() else "" }

// The day's departures, as a passenger reads them. A poster from a damaged file may have a letter
// that leads nowhere, and a passenger would get nothing from that.
pub fn Poster.read(self, day: Day) -> List<Departure> {
  claim if @is_legible() {
    every departure: Departure { result.count_of(departure) == @times_shown(departure, day) }
  }

  column = @columns.first_where(column => column.days.has(day)) else return []
  @read_rows(column.rows)
}

fn Poster.read_rows(self, rows: [Row]) -> List<Departure> {
  spec are_legible = are_in_order(rows) and every row in rows { @explains(row.entries) }
  claim if are_legible {
    every departure: Departure {
      result.count_of(departure) == times_in_rows(departure, rows, @footnotes, @usual)
    }
  }

  var found = List<Departure>()
  for at, row in rows {
    invariant if are_legible {
      every departure: Departure {
        found.count_of(departure) == times_in_rows(departure, rows[..at], @footnotes, @usual)
      }
    }

    found.append(@read_row(row))
  }

  found
}

fn Poster.read_row(self, row: Row) -> List<Departure> {
  claim if @explains(row.entries) {
    every departure: Departure {
      result.count_of(departure)
        == if row.covers(departure.time / 60) {
          times_in_hour(departure, row.entries, @footnotes, @usual)
        } else {
          0
        }
    }
  }

  var found = List<Departure>()
  for hour in row.first_hour..row.last_hour + 1 { found.append(@read_hour(hour, row.entries)) }

  found
}

fn Poster.read_hour(self, hour: Hour, entries: [Entry]) -> List<Departure> {
  claim if @explains(entries) {
    every departure: Departure {
      result.count_of(departure)
        == if departure.time / 60 == hour {
          times_in_hour(departure, entries, @footnotes, @usual)
        } else {
          0
        }
    }
  }

  var found = List<Departure>()
  for entry in entries {
    onward = @onward_by(entry.letter)
    if onward.size > 0 {
      found.push(Departure { time: hour * 60 + entry.minute, onward, marks: entry.marks })
    }
  }

  found
}

spec fn Poster.explains(self, entries: [Entry]) -> Bool {
  letters_differ(@footnotes) and lead_somewhere(entries, @footnotes, @usual)
}

fn Poster.onward_by(self, letter: Text?) -> List<Text> {
  claim if letters_differ(@footnotes) {
    every onward: List<Text> {
      if goes_by(letter, onward, @footnotes, @usual) { result == onward }
    }
  }

  if letter is none { return @usual }
  footnote = @footnotes.first_where(footnote => footnote.letter == letter) else return []
  footnote.onward(@usual)
}
