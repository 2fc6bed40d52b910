// Cuts a line of pasted text into cells, phrases, words and figures, which remember where they were
// so that a mistake can be pointed at.
import unicode

// `line` counts from 1, and `start` is an offset in that line's bytes.
pub data Piece { text: Text, line: Size, start: Size }

// A mistake of omission has no piece to point at.
pub data Mistake { piece: Piece?, message: Text }

pub const no_break_space = "\u{a0}"

const cell_borders: List<Text> = ["\t", ";"]
const column_separators: List<Text> = cell_borders + ["  "]
const phrase_separators: List<Text> = column_separators + ["->", ">", "→"]
const figure_separators: List<Text> = cell_borders + [" "]
const word_separators: List<Text> = figure_separators + [",", no_break_space]
const letters = ascii_set_where(c => c is 'A'..='Z' | 'a'..='z')

pub fn Piece.end(self) -> Size { @start + @text.size }

// A spreadsheet's cells that aren't empty, which only a tab or a semicolon parts.
pub fn Piece.filled_cells(self) -> List<Piece> { @filled_parts(cell_borders) }

// What stands between cells' borders, runs of spaces and arrows. A phrase keeps its commas and
// single spaces, since many Czech stops have those in their name.
pub fn Piece.phrases(self) -> List<Piece> { @filled_parts(phrase_separators) }

pub fn Piece.words(self) -> List<Piece> { @filled_parts(word_separators) }

// Unlike words, these keep their commas, or the Czech 1,5 would pass for two figures.
pub fn Piece.figures(self) -> List<Piece> { @filled_parts(figure_separators) }

// How many empty cells it begins with, before one of its own parts.
pub fn Piece.empty_cells_before(self, part: Piece) -> Int {
  cells = @part(0, part.start - @start).split(cell_borders)
  cells.find_where(cell => not cell.text.is_empty()) else (cells.size - 1)
}

// From its first filled cell to its last.
pub fn Piece.without_empty_cells(self) -> Piece {
  cells = @filled_cells()
  if cells.is_empty() { @part(0, 0) } else { @spanning(cells[0], cells[cells.size - 1]) }
}

pub fn Piece.filled_parts(self, separators: [Text]) -> List<Piece> {
  @split(separators).filter(part => not part.text.is_empty())
}

// The trimmed parts between the separators, including the empty ones.
pub fn Piece.split(self, separators: [Text]) -> List<Piece> {
  var parts = List<Piece>(), from = 0, at = 0
  while at < @text.size {
    if separators.first_where(it => @text.bytes[at..].starts_with(it.bytes)) is some(separator) {
      parts.push(@part(from, at).trimmed())
      at += separator.size
      from = at
    } else {
      at += 1
    }
  }

  parts.push(@part(from, at).trimmed())
  parts
}

// The trimmed parts before and after the first separator. With none, the second is empty.
pub fn Piece.cut(self, separators: AsciiSet) -> (Piece, Piece) {
  at = @text.bytes.find_in(separators) else return (@trimmed(), @part(@text.size, @text.size))
  (@part(0, at).trimmed(), @part(at + 1, @text.size).trimmed())
}

// A word such as 23:30XP, as its figure and the letters that it ends with.
pub fn Piece.cut_letters(self) -> (Piece, Str) {
  at = @text.trim_end_chars(letters).size
  (@part(0, at), @text.last_bytes(@text.size - at))
}

// What comes after one of its own parts.
pub fn Piece.after(self, part: Piece) -> Piece { @part(part.end() - @start, @text.size).trimmed() }

// From one of its own parts to the end of a later one.
pub fn Piece.spanning(self, first: Piece, last: Piece) -> Piece {
  @part(first.start - @start, last.end() - @start)
}

// Whether a tab, a semicolon or a run of spaces stands between one of its parts and a later one.
pub fn Piece.has_column_gap(self, left: Piece, right: Piece) -> Bool {
  gap = @between(left, right).name()
  column_separators.any(separator => gap.contains(separator))
}

// Whether nothing but spaces stands between one of its parts and a later one.
pub fn Piece.has_only_spaces(self, left: Piece, right: Piece) -> Bool {
  gap = @between(left, right)
  gap.trimmed().text.is_empty() and not gap.text.has('\t')
}

// Whether a spreadsheet's empty cell stands between one of its parts and the next.
pub fn Piece.has_empty_cell(self, left: Piece, right: Piece) -> Bool {
  @between(left, right).split(cell_borders).size > 2
}

// Word processors put a no-break space in a name such as "U Pošty", where nobody can see it.
pub fn Piece.name(self) -> Text { @text.replace(no_break_space, " ") }

pub fn Piece.mistake(self, message: Str) -> Mistake { Mistake { piece: self, message } }

pub fn Piece.part(self, from: Int, to: Int) -> Piece {
  text = @text.slice(from, to) else panic("a piece is only cut between characters")
  Piece { text, line: @line, start: @start + from }
}

fn Piece.between(self, left: Piece, right: Piece) -> Piece {
  @part(left.end() - @start, right.start - @start)
}

pub fn Piece.trimmed(self) -> Piece {
  text = unicode.trim(@text)
  Piece { text, line: @line, start: @start + (@text.find_bytes(text) else 0) }
}
