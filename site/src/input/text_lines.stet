// Cuts a pasted text into the lines that say something, and takes their remarks off.
import ./broken_cells
import ./pieces { Piece }

// `piece` is trimmed, and has no remark. A broken cell stays in it, for its reader to refuse.
pub data TextLine { piece: Piece, leading_empty_cells: Int, broken_cell: Piece? }

// Where a # can begin a remark. The words of a note may have a # of their own.
pub type Remarks = anywhere | whole_lines

pub fn lines_of(text: Str, remarks: Remarks = :anywhere) -> List<TextLine> {
  var lines = List<TextLine>()
  for index, written in text.lines() {
    whole = Piece { text: written, line: index + 1, start: 0 }
    piece = without_remark(whole.trimmed(), remarks)
    first_word = piece.words().first() else continue
    lines.push(TextLine {
      piece,
      leading_empty_cells: whole.empty_cells_before(first_word),
      broken_cell: broken_cells.first_in(piece),
    })
  }

  lines
}

// A line's first # begins a remark, unless it begins a broken cell.
fn without_remark(take line: Piece, remarks: Remarks) -> Piece {
  hash = line.text.find('#') else return line
  if remarks == :whole_lines and hash > 0 { return line }
  if broken_cells.beginning_at(hash, line) is none { line.part(0, hash).trimmed() } else { line }
}
