import ./text_lines { lines_of }

fn places(pieces: [Piece]) -> List<(Text, Int, Int)> {
  pieces.map(piece => (piece.text, Int(piece.line), Int(piece.start)))
}

test "phrases keep their commas and single spaces" {
  expect places(lines_of("Líšeň, hřbitov > U Pošty\t\t2  3;4")[0].piece.phrases())
    == [("Líšeň, hřbitov", 1, 0), ("U Pošty", 1, 21), ("2", 1, 31), ("3", 1, 34), ("4", 1, 36)]
}

test "every piece is where it says it is" (text: Text) {
  for line in lines_of(text) {
    for piece in line.piece.phrases() + line.piece.words() {
      expect text.lines()[piece.line - 1].slice(piece.start, piece.end()) == piece.text
    }
  }
}
