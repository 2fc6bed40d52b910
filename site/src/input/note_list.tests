fn notes_in(text: Str) -> NoteList {
  read(text, route_list.read("Direction: Dub\nA: Akát > Buk > U Pošty, škola > Dub"))
}

test "a note has a mark, a mark and a stop, or is for all posters" {
  list = notes_in(
    "# ours\nVše: Prázdniny: 1. 7.; volejte #12 <b>\nN před Buk;Čeká na vlak.\n\n;;\nAll: Zone 100\n  P\t Only  on Fridays; \t\r\nZ Before U\u{a0}Pošty, škola :# 4"
  )

  expect list.mistakes.is_empty()
  expect list.notes.notices == ["Prázdniny: 1. 7.; volejte #12 <b>", "Zone 100"]
  expect list.notes.by_mark.map((mark, note) => "{mark}|{note.before else ""}|{note.words}")
    == ["N|Buk|Čeká na vlak.", "P||Only  on Fridays", "Z|U Pošty, škola|# 4"]
}

test "a # that begins a line is a remark" {
  remark = each("#", "#P: Off for now.", "  # indented", "# was #REF!", "########", "#12 #REF!")
  expect notes_in(remark) == NoteList {}
}

test "the marks are just the capitals from A to Z, without I and O" {
  letter = Char(u8(each(33..127)))
  is_read = notes_in("{letter}: Low floor.").notes.by_mark.has("{letter}")
  expect is_read == (letter is 'A'..='H' | 'J'..='N' | 'P'..='Z')
}

test "any other label is pointed at" {
  label = each("p", "O", "PX", "Č", "P X", "P,", "N before", "N after Buk", "All before Buk")
  expect notes_in("{label}: Low floor.").mistakes.map(it => (it.piece?.text, it.message))
    == [(label, "“{label}” isn't a note's label. {how_to_label}")]
}

test "a mistake points at a word, and says what to write" {
  broken = "is a spreadsheet's error. Write what its cell should say."
  (text, mistake) = each(
    ("P:", "1 P|This note has no words. Write them after “P:”, or remove it."),
    ("All;;", "1 All|This note has no words. Write them after “All:”, or remove it."),
    (
      "Low floor.",
      "1 Low floor.|“Low floor.” isn't a note's label. Begin with one capital other than I or O, as in “P:” or “N before Divadlo:”, or with “All:”.",
    ),
    (";Low floor.", "1 ;Low floor.|This note has no label. {how_to_label}"),
    (
      "P: One.\nP before Buk: Two.",
      "2 P|Mark P already has a note above. Give this one another letter, or join the two on one line.",
    ),
    (
      "N before Jedle: Waits.",
      "1 Jedle|No route calls at “Jedle”. Write a stop as it is in the routes.",
    ),
    (
      "N before akat: Waits.",
      "1 akat|No route calls at “akat”. Did you mean “Akát”? Write a stop as it is in the routes.",
    ),
    ("P;#REF!", "1 #REF!|“#REF!” {broken}"),
    ("P:#N/A", "1 #N/A|“#N/A” {broken}"),
    ("#ODKAZ!: Zone 100", "1 #ODKAZ!|“#ODKAZ!” {broken}"),
    ("All;Call #12;####", "1 ####|“####” {broken}"),
    ("All: ####;Zone 100", "1 ####|“####” {broken}"),
    ("All: ####;#REF!", "1 #REF!|“#REF!” {broken}"),
  )

  expect notes_in(text).mistakes.map(it => {
    "{it.piece?.line else 0} {it.piece?.text else ""}|{it.message}"
  }) == [mistake]
}
