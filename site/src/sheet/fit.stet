// Chooses the largest type at which a poster fits a sheet of A4, turned sideways. Lengths are in
// millimeters or ems, and have to agree with sheet.css.
import ../rules/poster { Column, Poster }

const columns_width = 205.0
const column_gap = 3.0
const title_width = 36.0
const stops_width = 66.0
const stops_height = 140.0

// What's left for rows and footnotes, under the header and the columns' titles.
const rows_height = 132.0

const least_entries_a_line = 3
const hour_ems = 3.6
const entry_ems = 2.1
const stop_indent_ems = 4.4
const letter_ems = 0.56
const line_ems = 1.32
const row_padding_ems = 0.2

const note_line_height = 5.4
const note_line_letters = 105

const type_sizes = [7.0, 6.5, 6.0, 5.6, 5.2, 4.8, 4.5, 4.2, 3.9, 3.6, 3.3, 3.0, 2.8, 2.6, 2.4]

// An hour is easier to read on one line, which is worth smaller type down to this size.
const comfortable_size = 3.9

// The columns share out the whole width in proportion to `widths`.
pub data Fit { type_size: F64, stop_size: F64, widths: List<F64> }

// If even the smallest type is too large, the sheet grows, and prints on two pages.
pub fn fit(poster: Poster, notes: [Text]) -> Fit {
  note_lines = notes.sum(note => note.char_count().ceil_div(note_line_letters))
  room = rows_height - F64(note_lines) * note_line_height
  (type_size, widths) = largest_type(poster.columns, room)
  Fit { type_size, stop_size: stop_size(poster), widths }
}

fn stop_size(poster: Poster) -> F64 {
  stops = poster.earlier + [poster.place.stop] + poster.usual
  longest = stops.map(stop => stop.char_count()).max() else 0
  by_width = stops_width / (stop_indent_ems + letter_ems * F64(longest))
  min(by_width.clamp(2.4, 4.4), stops_height / F64(stops.size) / line_ems)
}

// The size of the type, and the least width that each column needs at that size.
fn largest_type(columns: [Column], height: F64) -> (F64, List<F64>) {
  for size in type_sizes {
    if size < comfortable_size { break }
    widths = columns.map(column => width_for(busiest_hour(column), size))
    is_short_enough = columns.all(it => height_of(it, busiest_hour(it), size) <= height)
    if is_short_enough and are_narrow_enough(widths) { return (size, widths) }
  }

  for size in type_sizes {
    widths = columns.filter_map(column => least_width(column, size, height))
    if widths.size == columns.size and are_narrow_enough(widths) { return (size, widths) }
  }

  (type_sizes[type_sizes.size - 1], columns.map(column => width_for(busiest_hour(column), 1.0)))
}

// It's none if the column is too tall even with each hour on one line.
fn least_width(column: Column, size: F64, height: F64) -> F64? {
  for per_line in least_entries_a_line..=busiest_hour(column) {
    if height_of(column, per_line, size) <= height { return width_for(per_line, size) }
  }

  none
}

fn busiest_hour(column: Column) -> Int {
  max(least_entries_a_line, column.rows.map(row => row.entries.size).max() else 0)
}

fn width_for(entries: Int, size: F64) -> F64 {
  max(title_width, (hour_ems + entry_ems * F64(entries)) * size + 0.5)
}

fn are_narrow_enough(widths: [F64]) -> Bool {
  widths.sum() + column_gap * F64(widths.size - 1) <= columns_width
}

fn height_of(column: Column, per_line: Int, size: F64) -> F64 {
  lines = column.rows.sum(row => row.entries.size.ceil_div(per_line))
  night_lines = if column.rows.any(row => row.is_after_midnight()) { 1 } else { 0 }
  (F64(lines + night_lines) * line_ems + F64(column.rows.size) * row_padding_ems) * size
}
