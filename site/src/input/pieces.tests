fn places(pieces: [Piece]) -> List<(Text, Int, Int)> {
  pieces.map(piece => (piece.text, Int(piece.line), Int(piece.start)))
}

test "blank lines, remarks and a spreadsheet's empty rows are skipped, but still counted" {
  expect places(lines_of("# remark\n\n;;\r\n  A 5:00 # early")) == [("A 5:00", 4, 2)]
}

test "cells keep their commas and single spaces" {
  expect places(lines_of("Líšeň, hřbitov > U Pošty\t\t2  3;4")[0].cells())
    == [("Líšeň, hřbitov", 1, 0), ("U Pošty", 1, 21), ("2", 1, 31), ("3", 1, 34), ("4", 1, 36)]
}

test "every piece is where it says it is" (text: Text) {
  for line in lines_of(text) {
    for piece in line.cells() + line.words() {
      expect text.lines()[piece.line - 1].slice(piece.start, piece.end()) == piece.text
    }
  }
}

test "a failed formula is pointed at without what touches it" {
  (line, start, cell) = each(
    ("K: Buk>#REF!>Dub", 7, "#REF!"),
    ("A 7:00#N/A8:00", 6, "#N/A"),
    ("A 7:00 ##NÁZEV?ž!", 8, "#NÁZEV?"),
  )

  expect lines_of(line)[0].broken_cell() == Piece { text: cell, line: 1, start: Size(start) }
}
