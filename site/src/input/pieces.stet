// Cuts pasted text into lines, cells and words, which remember where they were so that a mistake
// can be pointed at.
import unicode

// `line` counts from 1, and `start` is an offset in that line's bytes.
pub data Piece { text: Text, line: Size, start: Size }

// A mistake of omission has no piece to point at.
pub data Mistake { piece: Piece?, message: Text }

pub const no_break_space = "\u{a0}"

// Commas aren't here, since many Czech stops have one in their name.
const cell_borders: List<Text> = ["\t", ";"]
const column_separators: List<Text> = cell_borders + ["  "]
const cell_separators: List<Text> = column_separators + ["->", ">", "→"]
const word_separators: List<Text> = ["\t", ";", ",", " ", no_break_space]
const letters = ascii_set_where(c => c is 'A'..='Z' | 'a'..='z')

// The lines that say something.
pub fn lines_of(text: Str) -> List<Piece> {
  var lines = List<Piece>()
  for index, line in text.lines() {
    piece = Piece { text: line, line: index + 1, start: 0 }.without_remark()
    if not piece.words().is_empty() { lines.push(piece) }
  }

  lines
}

// The lines that aren't blank, with any remarks left in.
pub fn whole_lines_of(text: Str) -> List<Piece> {
  var lines = List<Piece>()
  for index, line in text.lines() {
    piece = Piece { text: line, line: index + 1, start: 0 }.trimmed()
    if not piece.words().is_empty() { lines.push(piece) }
  }

  lines
}

// How many empty cells a row of the pasted text begins with. `lines_of` trims some of them away.
pub fn leading_empty_cells(row: Str) -> Int {
  cells = Piece { text: row, line: 1, start: 0 }.split(cell_borders)
  cells.find_where(cell => not cell.text.is_empty()) else cells.size
}

// A # begins a remark, unless it's a spreadsheet's broken cell. That stays, for a reader to refuse.
fn Piece.without_remark(self) -> Piece {
  if @broken_cell() is none { @split(["#"])[0] } else { @trimmed() }
}

// The line's first word with a #, if a spreadsheet put it there in place of a value.
pub fn Piece.broken_cell(self) -> Piece? {
  word = try @words().first_where(it => it.text.has('#'))
  if @is_broken(word) { word } else { none }
}

// All such words, for a text in which a # doesn't hide the rest of its line.
pub fn Piece.broken_cells(self) -> List<Piece> {
  @words().filter(word => word.text.has('#') and @is_broken(word))
}

fn Piece.is_broken(self, word: Piece) -> Bool {
  if is_failed_formula(word.text) { return true }

  // A figure that's too wide for its column shows as ####. Alone on a line, that's just a divider.
  cells = @spreadsheet_cells()
  is_all_hashes = word.text.size > 1 and word.text == "#".repeat(word.text.size)
  is_all_hashes and cells.size > 1 and cells.has(word)
}

// Most are like #REF! and #NÁZEV?, in whatever language the spreadsheet has.
fn is_failed_formula(word: Str) -> Bool {
  if word is "#N/A" | "#NENÍ_K_DISPOZICI" { return true }
  is_in_capitals = word == unicode.upper(word) and word != unicode.lower(word)
  word.starts_with("#") and is_in_capitals and (word.ends_with("!") or word.ends_with("?"))
}

pub fn Piece.end(self) -> Size { @start + @text.size }

pub fn Piece.cells(self) -> List<Piece> {
  @split(cell_separators).filter(cell => not cell.text.is_empty())
}

fn Piece.spreadsheet_cells(self) -> List<Piece> {
  @split(cell_borders).filter(cell => not cell.text.is_empty())
}

// From its first filled cell to its last.
pub fn Piece.without_empty_cells(self) -> Piece {
  cells = @spreadsheet_cells()
  if cells.is_empty() { @part(0, 0) } else { @spanning(cells[0], cells[cells.size - 1]) }
}

pub fn Piece.words(self) -> List<Piece> {
  @split(word_separators).filter(word => not word.text.is_empty())
}

// The trimmed parts between the separators, including the empty ones.
pub fn Piece.split(self, separators: [Text]) -> List<Piece> {
  var parts = List<Piece>(), from = 0, at = 0
  while at < @text.size {
    if separators.first_where(it => @text.bytes[at..].starts_with(it.bytes)) is some(separator) {
      parts.push(@part(from, at).trimmed())
      at += separator.size
      from = at
    } else {
      at += 1
    }
  }

  parts.push(@part(from, at).trimmed())
  parts
}

// The trimmed parts before and after the first separator. With none, the second is empty.
pub fn Piece.cut(self, separators: AsciiSet) -> (Piece, Piece) {
  at = @text.bytes.find_in(separators) else return (@trimmed(), @part(@text.size, @text.size))
  (@part(0, at).trimmed(), @part(at + 1, @text.size).trimmed())
}

// A word such as 23:30XP, as its figure and the letters that it ends with.
pub fn Piece.cut_letters(self) -> (Piece, Str) {
  at = @text.trim_end_chars(letters).size
  (@part(0, at), @text.last_bytes(@text.size - at))
}

// What comes after one of its own parts.
pub fn Piece.after(self, part: Piece) -> Piece { @part(part.end() - @start, @text.size).trimmed() }

// From one of its own parts to the end of a later one.
pub fn Piece.spanning(self, first: Piece, last: Piece) -> Piece {
  @part(first.start - @start, last.end() - @start)
}

// Whether a tab, a semicolon or a run of spaces stands between one of its parts and a later one.
pub fn Piece.has_column_gap(self, left: Piece, right: Piece) -> Bool {
  gap = @between(left, right).name()
  column_separators.any(separator => gap.contains(separator))
}

// Whether nothing but spaces stands between one of its parts and a later one.
pub fn Piece.has_only_spaces(self, left: Piece, right: Piece) -> Bool {
  gap = @between(left, right)
  gap.trimmed().text.is_empty() and not gap.text.has('\t')
}

// Whether a spreadsheet's empty cell stands between one of its parts and the next.
pub fn Piece.has_empty_cell(self, left: Piece, right: Piece) -> Bool {
  @between(left, right).split(cell_borders).size > 2
}

// Word processors put a no-break space in a name such as "U Pošty", where nobody can see it.
pub fn Piece.name(self) -> Text { @text.replace(no_break_space, " ") }

pub fn Piece.mistake(self, message: Str) -> Mistake { Mistake { piece: self, message } }

fn Piece.part(self, from: Int, to: Int) -> Piece {
  text = @text.slice(from, to) else panic("a piece is only cut between characters")
  Piece { text, line: @line, start: @start + from }
}

fn Piece.between(self, left: Piece, right: Piece) -> Piece {
  @part(left.end() - @start, right.start - @start)
}

fn Piece.trimmed(self) -> Piece {
  text = unicode.trim(@text)
  Piece { text, line: @line, start: @start + (@text.find_bytes(text) else 0) }
}
