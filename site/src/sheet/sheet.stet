// Draws one poster. The screen and the printer get the same drawing, at different sizes.
import icons { Icon }
import time
import ../rules/clock { Time }
import ../rules/hours { Entry, Row }
import ../rules/poster { Column, Poster }
import ../rules/timetable { Day }
import ./fit { fit }
import ./heading { Heading }
import ./wording { Language }

// The departures in `fresh` are highlighted.
pub view Sheet(
  poster: Poster,
  heading: Heading,
  valid_from: time.Date?,
  fresh: Set<(Day, Time)> = Set(),
) {
  live language = heading.language
  live legend = @language.legend(poster)
  live layout = fit(poster, @legend.map(((_, meaning)) => meaning) + poster.notices)

  <article
    class="sheet"
    lang={@language.tag}
    aria-label="{poster.place.stop}, {poster.place.direction}"
  >
    <div class="paper">
      <header>
        <p class="line-number"><Icon name={icons.bus_front}/>{heading.number}</p>
        <h2 class="stop-name">{poster.place.stop}</h2>
        <p class="destination">
          <small>{@language.say(:towards)}</small>
          <strong>{poster.destination()}</strong>
        </p>
      </header>
      <div class="stops" style.--size={@layout.stop_size}>
        <p class="caption">{@language.say(:ride_minutes)}</p>
        <Stops poster={poster} language={@language}/>
      </div>
      <div class="days">
        for i, column in poster.columns key i {
          <DayColumn
            column={column}
            language={@language}
            width={@layout.widths[i]}
            type_size={@layout.type_size}
            fresh={fresh}
          />
        }
      </div>
      <div class="notes" style.--size={@layout.note_size}>
        <dl>
          for (letter, meaning) in @legend key letter {
            <div><dt>{letter}</dt><dd>{meaning}</dd></div>
          }
        </dl>
        for i, notice in poster.notices key i { <p>{notice}</p> }
      </div>
      <footer>
        if valid_from is some(day) {
          <strong class="valid-from">"{@language.say(:valid_from)} {@language.date(day)}"</strong>
        }
        <span class="key">{@language.key(poster)}</span>
        <span class="operator">{heading.operator}</span>
      </footer>
    </div>
  </article>
}

view Stops(poster: Poster, language: Language) {
  <ol>
    for i, stop in poster.earlier key i { <li class="passed"><span>{stop}</span></li> }
    <li class="here"><span>{poster.place.stop}</span></li>
    for i, stop in poster.usual key i {
      <li class="ahead">
        <b>{wording.ride(poster.rides[i])}</b>
        " "
        <span>
          {stop}
          if poster.depots.has(stop) { <small>" ({language.say(:depot)})"</small> }
        </span>
      </li>
    }
  </ol>
}

view DayColumn(
  column: Column,
  language: Language,
  width: F64,
  type_size: F64,
  fresh: Set<(Day, Time)>,
) {
  live first_at_night = column.rows.find_where(row => row.is_after_midnight())

  <section
    class="day"
    class.restful={not column.days.has(:school_day) and not column.days.has(:school_holiday)}
    style.flex-grow="{width}"
  >
    <h3>{language.days(column.days)}</h3>
    <div class="hours" style.--size={type_size}>
      if column.rows.is_empty() { <p class="no-service">{language.say(:no_service)}</p> }
      for i, row in column.rows key i {
        if @first_at_night == i {
          <p class="midnight"><Icon name={icons.moon}/>{language.say(:after_midnight)}</p>
        }
        <HourRow row={row} days={column.days} fresh={fresh}/>
      }
    </div>
  </section>
}

// One minute may stand for several days and hours, and is highlighted if it's new in any of them.
fn is_fresh(entry: Entry, row: Row, days: [Day], fresh: Set<(Day, Time)>) -> Bool {
  for hour in row.first_hour..=row.last_hour {
    if days.any(day => fresh.has((day, hour * 60 + entry.minute))) { return true }
  }

  false
}

view HourRow(row: Row, days: [Day], fresh: Set<(Day, Time)>) {
  <p class="hour">
    <b>{wording.hours(row)}</b>
    <span class="minutes">
      for i, entry in row.entries key i {
        letters = wording.letters(entry.letter, entry.marks)
        " "
        <span
          class="entry"
          class.marked={not entry.marks.is_empty()}
          class.fresh={is_fresh(entry, row, days, fresh)}
        >
          {entry.minute.zero_pad(2)}
          if not letters.is_empty() { <sup>{letters}</sup> }
        </span>
      }
    </span>
  </p>
}
