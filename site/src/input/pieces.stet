// Cuts pasted text into lines, cells and words, which remember where they were so that a mistake
// can be pointed at.
import unicode

// `line` counts from 1, and `start` is an offset in that line's bytes.
pub data Piece { text: Text, line: Size, start: Size }

// A mistake of omission has no piece to point at.
pub data Mistake { piece: Piece?, message: Text }

pub const no_break_space = "\u{a0}"

// Commas aren't here, since many Czech stops have one in their name.
const cell_borders: List<Text> = ["\t", ";"]
const column_separators: List<Text> = cell_borders + ["  "]
const cell_separators: List<Text> = column_separators + ["->", ">", "→"]
const word_separators: List<Text> = ["\t", ";", ",", " ", no_break_space]
const letters = ascii_set_where(c => c is 'A'..='Z' | 'a'..='z')

// The lines that say something.
pub fn lines_of(text: Str) -> List<Piece> {
  var lines = List<Piece>()
  for index, line in text.lines() {
    piece = Piece { text: line, line: index + 1, start: 0 }.without_remark()
    if not piece.words().is_empty() { lines.push(piece) }
  }

  lines
}

// The lines that aren't blank, with any remarks left in.
pub fn whole_lines_of(text: Str) -> List<Piece> {
  var lines = List<Piece>()
  for index, line in text.lines() {
    piece = Piece { text: line, line: index + 1, start: 0 }.trimmed()
    if not piece.words().is_empty() { lines.push(piece) }
  }

  lines
}

// How many empty cells a row of the pasted text begins with. `lines_of` trims some of them away.
pub fn leading_empty_cells(row: Str) -> Int {
  cells = Piece { text: row, line: 1, start: 0 }.split(cell_borders)
  cells.find_where(cell => not cell.text.is_empty()) else cells.size
}

// A # begins a remark, unless it's a spreadsheet's broken cell. That stays, for a reader to refuse.
fn Piece.without_remark(self) -> Piece {
  if @broken_cell() is none { @split(["#"])[0] } else { @trimmed() }
}

// What begins at the line's first #, if a spreadsheet put it there in place of a value.
pub fn Piece.broken_cell(self) -> Piece? { @broken_cell_at(try @text.find('#')) }

// The same for every #, in a text where one doesn't hide the rest of its line.
pub fn Piece.broken_cells(self) -> List<Piece> {
  var found = List<Piece>()
  for at, byte in @text.bytes {
    if byte == '#' and @broken_cell_at(at) is some(cell) { found.push(cell) }
  }

  found
}

fn Piece.broken_cell_at(self, hash: Int) -> Piece? {
  word = @part(hash, @text.size).words()[0]
  hashes = word.text.bytes.skip(0, ascii_set("#"))

  // Anything can touch a failed formula, even another #, so it may be just a part of its word.
  for end in hashes..=word.text.size {
    if word.text.slice(hashes - 1, end) is some(text) and is_failed_formula(text) {
      return word.part(hashes - 1, end)
    }
  }

  // A figure that's too wide for its column shows as ####. Alone on a line, that's just a divider.
  if hashes == 1 or hashes < word.text.size { return none }
  cells = @spreadsheet_cells()
  if cells.size > 1 and cells.has(word) { word } else { none }
}

// Most are like #REF! and #NÁZEV?, in whatever language the spreadsheet has.
fn is_failed_formula(text: Str) -> Bool {
  if text is "#N/A" | "#NENÍ_K_DISPOZICI" { return true }
  if not text.ends_with("!") and not text.ends_with("?") { return false }
  text == unicode.upper(text) and text != unicode.lower(text)
}

pub fn Piece.end(self) -> Size { @start + @text.size }

pub fn Piece.cells(self) -> List<Piece> {
  @split(cell_separators).filter(cell => not cell.text.is_empty())
}

fn Piece.spreadsheet_cells(self) -> List<Piece> {
  @split(cell_borders).filter(cell => not cell.text.is_empty())
}

// From its first filled cell to its last.
pub fn Piece.without_empty_cells(self) -> Piece {
  cells = @spreadsheet_cells()
  if cells.is_empty() { @part(0, 0) } else { @spanning(cells[0], cells[cells.size - 1]) }
}

pub fn Piece.words(self) -> List<Piece> {
  @split(word_separators).filter(word => not word.text.is_empty())
}

// The trimmed parts between the separators, including the empty ones.
pub fn Piece.split(self, separators: [Text]) -> List<Piece> {
  var parts = List<Piece>(), from = 0, at = 0
  while at < @text.size {
    if separators.first_where(it => @text.bytes[at..].starts_with(it.bytes)) is some(separator) {
      parts.push(@part(from, at).trimmed())
      at += separator.size
      from = at
    } else {
      at += 1
    }
  }

  parts.push(@part(from, at).trimmed())
  parts
}

// The trimmed parts before and after the first separator. With none, the second is empty.
pub fn Piece.cut(self, separators: AsciiSet) -> (Piece, Piece) {
  at = @text.bytes.find_in(separators) else return (@trimmed(), @part(@text.size, @text.size))
  (@part(0, at).trimmed(), @part(at + 1, @text.size).trimmed())
}

// A word such as 23:30XP, as its figure and the letters that it ends with.
pub fn Piece.cut_letters(self) -> (Piece, Str) {
  at = @text.trim_end_chars(letters).size
  (@part(0, at), @text.last_bytes(@text.size - at))
}

// What comes after one of its own parts.
pub fn Piece.after(self, part: Piece) -> Piece { @part(part.end() - @start, @text.size).trimmed() }

// From one of its own parts to the end of a later one.
pub fn Piece.spanning(self, first: Piece, last: Piece) -> Piece {
  @part(first.start - @start, last.end() - @start)
}

// Whether a tab, a semicolon or a run of spaces stands between one of its parts and a later one.
pub fn Piece.has_column_gap(self, left: Piece, right: Piece) -> Bool {
  gap = @between(left, right).name()
  column_separators.any(separator => gap.contains(separator))
}

// Whether nothing but spaces stands between one of its parts and a later one.
pub fn Piece.has_only_spaces(self, left: Piece, right: Piece) -> Bool {
  gap = @between(left, right)
  gap.trimmed().text.is_empty() and not gap.text.has('\t')
}

// Whether a spreadsheet's empty cell stands between one of its parts and the next.
pub fn Piece.has_empty_cell(self, left: Piece, right: Piece) -> Bool {
  @between(left, right).split(cell_borders).size > 2
}

// Word processors put a no-break space in a name such as "U Pošty", where nobody can see it.
pub fn Piece.name(self) -> Text { @text.replace(no_break_space, " ") }

pub fn Piece.mistake(self, message: Str) -> Mistake { Mistake { piece: self, message } }

fn Piece.part(self, from: Int, to: Int) -> Piece {
  text = @text.slice(from, to) else panic("a piece is only cut between characters")
  Piece { text, line: @line, start: @start + from }
}

fn Piece.between(self, left: Piece, right: Piece) -> Piece {
  @part(left.end() - @start, right.start - @start)
}

fn Piece.trimmed(self) -> Piece {
  text = unicode.trim(@text)
  Piece { text, line: @line, start: @start + (@text.find_bytes(text) else 0) }
}
