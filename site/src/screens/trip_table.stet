// Traces each departure on a poster back to the trip that makes it.
import fields
import extra/data_table { FilterOption }
import ../rules/clock
import ../rules/departures { leaves }
import ../rules/footnotes { Footnote }
import ../rules/marks { Notes }
import ../rules/poster { Poster }
import ../rules/timetable { Day, Route, Timetable }
import ../sheet/wording
import ../state/desk
import ./editor
import ./screen

// `time` is for sorting, and `shown_time` for reading and searching.
data Call {
  id: Text,
  day: Day,
  time: Int,
  shown_time: Text,
  letters: Text,
  end: Text,
  route: Text,
  origin: Text,
  source_line: Int,
}

pub Call is fields.Fields

table day_title(day: Day) -> Str {
  :school_day     => "School day"
  :school_holiday => "School holiday"
  :saturday       => "Saturday"
  :sunday         => "Sunday"
}

fn calls_behind(poster: Poster, timetable: Timetable) -> List<Call> {
  var calls = List<Call>()
  for route in timetable.routes {
    for at in 0..route.stops.size {
      if leaves(route, at, poster.place) {
        calls.append(calls_at(route, at, poster, timetable.notes))
      }
    }
  }

  calls.sorted_by(call => (Int(call.day), call.time))
}

fn calls_at(route: Route, at: Int, poster: Poster, notes: Notes) -> List<Call> {
  onward = route.stops[at + 1..]
  footnote: read Footnote? = poster.footnotes.first_where(it => it.onward(poster.usual) == onward)
  route.trips.map(trip => Call {
    id: "{route.code} {at} {trip.day.name} {trip.times[0]}",
    day: trip.day,
    time: trip.times[at],
    shown_time: clock.show_in_full(trip.times[at]),
    letters: wording.letters(footnote?.letter, notes.shown(trip.marks, onward)),
    end: route.stops[route.stops.size - 1],
    route: route.code,
    origin: "{clock.show(trip.times[0])} from {route.stops[0]}",
    source_line: trip.source_line,
  })
}

fn show_source(line_number: Int) {
  screen.show(:timetable)
  editor.go_to(:trips, line_number)
}

pub view TripTable(poster: Poster) {
  live calls = calls_behind(poster, desk.reading.timetable)
  live day_options = Day.all.map(day => FilterOption { value: day.name, label: day_title(day) })
  live columns = [
    data_table.column("time", "Leaves", searchable: false, also_shows: ["shown_time"]),
    data_table.column("day", "Day", options: @day_options),
    data_table.column("letters", "Letters"),
    data_table.column("end", "Ends at", filter: true),
    data_table.column("route", "Route", filter: true),
    data_table.column("origin", "Trip starts", sortable: false),
    data_table.column("source_line", "Written on", searchable: false),
  ]
  live table = data_table.table(@calls, call => call.id, @columns)

  <section class="trips">
    <h2>"The trips behind this poster"</h2>
    <data_table.DataTable table={@table} label="Trips">
      view cell(call, field) {
        match field {
          "time" => "{call.shown_time}"
          "day" => "{day_title(call.day)}"
          "source_line" => <button class="link" on.click={show_source(call.source_line)}>
            "line {call.source_line}"
          </button>
          else => "{@table.cell_text(call, field)}"
        }
      }
    </data_table.DataTable>
  </section>
}
