// Chooses the largest type at which a poster fits a sheet of A4, turned sideways. Lengths are in
// millimeters or ems, and have to agree with sheet.css.
import ../rules/poster { Column, Poster }

const columns_width = 205.0
const column_gap = 3.0
const stops_width = 66.0
const stops_height = 140.0

// What's left for rows and footnotes, under the header and the columns' titles.
const rows_height = 132.0

const hour_ems = 3.6
const entry_ems = 2.1
const stop_indent_ems = 4.4
const letter_ems = 0.56
const line_ems = 1.32
const row_padding_ems = 0.2

const note_line_height = 5.4
const note_line_letters = 105

const type_sizes = [7.0, 6.5, 6.0, 5.6, 5.2, 4.8, 4.5, 4.2, 3.9, 3.6, 3.3, 3.0, 2.8, 2.6, 2.4]

// An hour is easier to read on one line, which is worth smaller type down to this size.
const comfortable_size = 3.9

pub data Fit { type_size: F64, stop_size: F64, widths: List<F64> }

// If even the smallest type is too large, the sheet grows, and prints on two pages.
pub fn fit(poster: Poster, notes: [Text]) -> Fit {
  note_lines = notes.sum(note => note.char_count().ceil_div(note_line_letters))
  room = rows_height - F64(note_lines) * note_line_height
  widths = column_widths(poster.columns)
  fitting = type_sizes.filter(size => fits(poster.columns, widths, size, room))
  unwrapped = fitting.first_where(size => {
    size >= comfortable_size and not wraps(poster.columns, widths, size)
  })

  type_size = unwrapped else (fitting.first() else type_sizes[type_sizes.size - 1])
  Fit { type_size, stop_size: stop_size(poster), widths }
}

fn stop_size(poster: Poster) -> F64 {
  stops = poster.earlier + [poster.place.stop] + poster.usual
  longest = stops.map(stop => stop.char_count()).max() else 0
  by_width = stops_width / (stop_indent_ems + letter_ems * F64(longest))
  min(by_width.clamp(2.4, 4.4), stops_height / F64(stops.size) / line_ems)
}

// A column's share of the width follows its busiest hour.
fn column_widths(columns: [Column]) -> List<F64> {
  wishes = columns.map(column => {
    hour_ems + entry_ems * F64(busiest_hour(column).clamp(4, 12))
  })

  room = columns_width - column_gap * F64(columns.size - 1)
  wishes.map(wish => room * wish / wishes.sum())
}

fn busiest_hour(column: Column) -> Int { column.rows.map(row => row.entries.size).max() else 0 }

fn entries_a_line(width: F64, size: F64) -> Int {
  ((width / size - hour_ems) / entry_ems).floor().to_int_clamped(0, 1000)
}

fn wraps(columns: [Column], widths: [F64], size: F64) -> Bool {
  for i, column in columns {
    if busiest_hour(column) > entries_a_line(widths[i], size) { return true }
  }

  false
}

fn fits(columns: [Column], widths: [F64], size: F64, room: F64) -> Bool {
  for i, column in columns {
    per_line = entries_a_line(widths[i], size)
    if per_line < 3 { return false }
    lines = column.rows.sum(row => row.entries.size.ceil_div(per_line))
    night_lines = if column.rows.any(row => row.is_after_midnight()) { 1 } else { 0 }
    ems = F64(lines + night_lines) * line_ems + F64(column.rows.size) * row_padding_ems
    if ems * size > room { return false }
  }

  true
}
