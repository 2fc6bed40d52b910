// Finds what a spreadsheet put in a cell in place of a value: a failed formula such as #REF!, or
// the #### of a figure that's too wide for its column.
import unicode
import ./pieces { Piece }

pub fn first_in(line: Piece) -> Piece? {
  for hash, byte in line.text.bytes {
    if byte == '#' and beginning_at(hash, line) is some(cell) { return cell }
  }

  none
}

// The broken cell that this # begins, if it begins one.
pub fn beginning_at(hash: Int, line: Piece) -> Piece? {
  word = line.part(hash, line.text.size).words()[0]
  hashes = word.text.bytes.skip(0, ascii_set("#"))

  // Anything can touch a failed formula, even another #, so it may be just a part of its word.
  for end in hashes..=word.text.size {
    if word.text.slice(hashes - 1, end) is some(text) and is_failed_formula(text) {
      return word.part(hashes - 1, end)
    }
  }

  // Alone on a line, #### is just a divider.
  if hashes == 1 or hashes < word.text.size { return none }
  cells = line.filled_cells()
  if cells.size > 1 and cells.has(word) { word } else { none }
}

// Most are like #REF! and #NÁZEV?, in whatever language the spreadsheet has.
fn is_failed_formula(text: Str) -> Bool {
  if text is "#N/A" | "#NENÍ_K_DISPOZICI" { return true }
  if not text.ends_with("!") and not text.ends_with("?") { return false }
  text == unicode.upper(text) and text != unicode.lower(text)
}
