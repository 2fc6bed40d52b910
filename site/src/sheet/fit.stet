// Chooses the largest type at which a poster fits a sheet of A4, turned sideways. Lengths are in
// millimeters or ems, and have to agree with sheet.css.
import ../rules/hours { Entry, Row }
import ../rules/poster { Column, Poster }

const columns_width = 205.0
const column_gap = 3.0
const title_width = 36.0
const stops_width = 66.0
const stops_height = 140.0

// What's left for rows and footnotes, under the header and the columns' titles.
const rows_height = 132.0

const least_entries_a_line = 3
const hour_ems = 3.6
const entry_ems = F64(plain_tenths) / 10.0
const stop_indent_ems = 4.4
const letter_ems = 0.56
const line_ems = 1.32
const row_padding_ems = 0.2

// A minute with marks is wider than a plain one. These are in tenths of an em.
const plain_tenths = 21
const marked_tenths = 15
const mark_tenths = 8

// A line of notes in their largest type.
const largest_note_size = 3.7
const note_line_height = 5.4
const note_line_letters = 105

const type_sizes = [7.0, 6.5, 6.0, 5.6, 5.2, 4.8, 4.5, 4.2, 3.9, 3.6, 3.3, 3.0, 2.8, 2.6, 2.4]

// An hour is easier to read on one line, which is worth smaller type down to this size.
const comfortable_size = 3.9

// The columns share out the whole width in proportion to `widths`.
pub data Fit { type_size: F64, stop_size: F64, note_size: F64, widths: List<F64> }

// If even the smallest type is too large, the sheet grows, and prints on two pages.
pub fn fit(poster: Poster, notes: [Text]) -> Fit {
  (type_size, widths) =
    largest_type(poster.columns, size => rows_height - notes_height(notes, note_size(poster, size)))
  Fit { type_size, stop_size: stop_size(poster), note_size: note_size(poster, type_size), widths }
}

// The clerk's notes can be of any length, so a poster with some shrinks them with its minutes.
fn note_size(poster: Poster, type_size: F64) -> F64 {
  if poster.notes.is_empty() and poster.notices.is_empty() { return largest_note_size }
  min(type_size, largest_note_size)
}

fn notes_height(notes: [Text], size: F64) -> F64 {
  scale = size / largest_note_size
  lines = notes.sum(note => (F64(note.char_count()) * scale / F64(note_line_letters)).ceil())
  lines * note_line_height * scale
}

fn stop_size(poster: Poster) -> F64 {
  stops = poster.earlier + [poster.place.stop] + poster.usual
  longest = stops.map(stop => stop.char_count()).max() else 0
  by_width = stops_width / (stop_indent_ems + letter_ems * F64(longest))
  min(by_width.clamp(2.4, 4.4), stops_height / F64(stops.size) / line_ems)
}

// The size of the type, and the least width that each column needs at that size.
fn largest_type(columns: [Column], room_at: fn(F64) -> F64) -> (F64, List<F64>) {
  for size in type_sizes {
    if size < comfortable_size { break }
    height = room_at(size)
    widths = columns.map(column => width_for(busiest_hour(column), size))
    is_short_enough = columns.all(it => height_of(it, busiest_hour(it), size) <= height)
    if is_short_enough and are_narrow_enough(widths) { return (size, widths) }
  }

  for size in type_sizes {
    height = room_at(size)
    widths = columns.filter_map(column => least_width(column, size, height))
    if widths.size == columns.size and are_narrow_enough(widths) { return (size, widths) }
  }

  (type_sizes[type_sizes.size - 1], columns.map(column => width_for(busiest_hour(column), 1.0)))
}

// It's none if the column is too tall even with each hour on one line.
fn least_width(column: Column, size: F64, height: F64) -> F64? {
  widest = column.rows.flat_map(row => row.entries.map(tenths_for)).max() else 0
  for per_line in max(least_entries_a_line, widest.ceil_div(plain_tenths))..=busiest_hour(column) {
    if height_of(column, per_line, size) <= height { return width_for(per_line, size) }
  }

  none
}

// How many plain minutes would take as much room as its fullest row.
fn busiest_hour(column: Column) -> Int {
  fullest = column.rows.map(row => row.entries.sum(tenths_for)).max() else 0
  max(least_entries_a_line, fullest.ceil_div(plain_tenths))
}

fn tenths_for(entry: Entry) -> Int {
  if entry.marks.is_empty() { return plain_tenths }
  marked_tenths + mark_tenths * (entry.marks.size + (entry.letter?.size else 0))
}

// How many lines a row takes, if each has room for this many plain minutes.
fn lines_for(row: Row, per_line: Int) -> Int {
  var lines = 0, left = 0
  for entry in row.entries {
    tenths = tenths_for(entry)
    if tenths > left {
      lines += 1
      left = per_line * plain_tenths
    }

    left -= tenths
  }

  lines
}

fn width_for(entries: Int, size: F64) -> F64 {
  max(title_width, (hour_ems + entry_ems * F64(entries)) * size + 0.5)
}

fn are_narrow_enough(widths: [F64]) -> Bool {
  widths.sum() + column_gap * F64(widths.size - 1) <= columns_width
}

fn height_of(column: Column, per_line: Int, size: F64) -> F64 {
  lines = column.rows.sum(row => lines_for(row, per_line))
  night_lines = if column.rows.any(row => row.is_after_midnight()) { 1 } else { 0 }
  (F64(lines + night_lines) * line_ems + F64(column.rows.size) * row_padding_ems) * size
}
