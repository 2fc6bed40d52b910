// Shows a poster as it stood after each stage, by undoing the later ones. It's only for looking at.
import ../rules/hours { Row }
import ../rules/poster { Column, Poster }
import ../rules/timetable { Day }

pub table Stage | title: Str {
  departures    | "Find the departures"
  day_types     | "Combine day types"
  footnotes     | "Assign footnotes"
  hours         | "Collapse hours"
}

pub fn after(stage: Stage, poster: Poster) -> Poster {
  match stage {
    :hours => poster
    :footnotes => with_every_hour(poster)
    :day_types => without_letters(with_every_hour(poster))
    :departures => with_every_day(without_letters(with_every_hour(poster)))
  }
}

fn with_every_hour(take poster: Poster) -> Poster {
  for edit column in poster.columns {
    var rows = List<Row>()
    for row in column.rows {
      for hour in row.first_hour..=row.last_hour {
        rows.push(Row { first_hour: hour, last_hour: hour, entries: row.entries })
      }
    }

    column.rows = rows
  }

  poster
}

// The clerk's marks stay, since they come with the trips, and keep day types apart.
fn without_letters(take poster: Poster) -> Poster {
  poster.footnotes.clear()
  for edit column in poster.columns {
    for edit row in column.rows {
      for edit entry in row.entries { entry.letter = none }
    }
  }

  poster
}

fn with_every_day(poster: Poster) -> Poster {
  columns = Day.all.flat_map(day => {
    poster.columns.filter(it => it.days.has(day)).map(it => Column { days: [day], rows: it.rows })
  })

  Poster { ..poster, columns }
}

// What the stage did for this poster, in a sentence.
pub fn outcome(stage: Stage, poster: Poster) -> Text {
  match stage {
    :departures => {
      count = Day.all.sum(day => poster.read(day).size)
      "{count.with_noun("departure", "departures")} from this stop, over the four day types."
    }
    :day_types => if poster.columns.size == Day.all.size {
      "No two day types are the same."
    } else {
      "Four day types fit in {poster.columns.size.with_noun("column", "columns")}."
    }
    :footnotes => if poster.footnotes.is_empty() {
      "Every trip goes the same way."
    } else {
      letters = poster.footnotes.map(footnote => footnote.letter).sorted()
      "Trips that go another way get {letters.join(", ")}."
    }
    :hours => {
      (before, now) = (row_count(with_every_hour(poster)), row_count(poster))
      if before == now { "No hour repeats the one before." } else { "{before} rows become {now}." }
    }
  }
}

fn row_count(poster: Poster) -> Int { poster.columns.sum(column => column.rows.size) }
