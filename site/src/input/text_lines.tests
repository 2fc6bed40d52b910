test "blank lines, remarks and a spreadsheet's empty rows are skipped, but still counted" {
  expect lines_of("# remark\n\n;;\r\n  A 5:00 # early").map(line => line.piece)
    == [Piece { text: "A 5:00", line: 4, start: 2 }]
}

test "the empty cells that a line begins with are counted, even the tabs that are trimmed off" {
  expect lines_of("A;;5:00\n\t\tA\n ;\t; A").map(line => line.leading_empty_cells) == [0, 2, 3]
}
