import test_tabs { css }
import ../rules/stages
import ../testing/pastes { pasted }
import ../testing/sample_lines { dub_line, noted_line, usual_notes }
import ../testing/spreadsheets { Gap }
import ../testing/steps { open_line, paste, poster_at, refusals }
import ./source { Source }

fn notes_in(text: Str) -> NoteList {
  read(text, route_list.read("Direction: Dub\nA: Akát > Buk > U Pošty, škola > Dub"))
}

test "a note has a mark, a mark and a stop, or is for all posters" {
  list = notes_in(
    "# ours\nVše: Prázdniny: 1. 7.; volejte #12 <b>\nN před Buk;Čeká na vlak.\n\n;;\nAll: Zone 100\n  P\t Only  on Fridays; \t\r\nZ Before U\u{a0}Pošty, škola :# 4"
  )

  expect list.mistakes.is_empty()
  expect list.notes.notices == ["Prázdniny: 1. 7.; volejte #12 <b>", "Zone 100"]
  expect list.notes.by_mark.map((mark, note) => "{mark}|{note.before else ""}|{note.words}")
    == ["N|Buk|Čeká na vlak.", "P||Only  on Fridays", "Z|U Pošty, škola|# 4"]
}

test "the marks are just the capitals from A to Z, without I and O" {
  letter = Char(u8(each(33..127)))
  is_read = notes_in("{letter}: Low floor.").notes.by_mark.has("{letter}")
  expect is_read == (letter is 'A'..='H' | 'J'..='N' | 'P'..='Z')
}

test "a label that's no mark, “before” or “All” is pointed at" {
  label = each("p", "O", "PX", "Č", "P X", "P,", "N before", "N after Buk", "All before Buk")
  expect notes_in("{label}: Low floor.").mistakes.map(it => (it.piece?.text, it.message))
    == [(label, "“{label}” isn't a note's label. {how_to_label}")]
}

test "a mistake in a note points at a word, and says what to write" {
  broken = "is a spreadsheet's error. Write what its cell should say."
  (text, mistake) = each(
    ("P:", "1 P|This note has no words. Write them after “P:”, or remove it."),
    ("All;;", "1 All|This note has no words. Write them after “All:”, or remove it."),
    (
      "Low floor.",
      "1 Low floor.|“Low floor.” isn't a note's label. Begin with one capital other than I or O, as in “P:” or “N before Divadlo:”, or with “All:”.",
    ),
    (";Low floor.", "1 ;Low floor.|This note has no label. {how_to_label}"),
    (
      "P: One.\nP before Buk: Two.",
      "2 P|Mark P already has a note above. Give this one another letter, or join the two on one line.",
    ),
    (
      "N before Jedle: Waits.",
      "1 Jedle|No route calls at “Jedle”. Write a stop as it is in the routes.",
    ),
    (
      "N before akat: Waits.",
      "1 akat|No route calls at “akat”. Did you mean “Akát”? Write a stop as it is in the routes.",
    ),
    ("P;#REF!", "1 #REF!|“#REF!” {broken}"),
    ("P:#N/A", "1 #N/A|“#N/A” {broken}"),
    ("#ODKAZ!: Zone 100", "1 #ODKAZ!|“#ODKAZ!” {broken}"),
    ("All;Call #12;####", "1 ####|“####” {broken}"),
    ("All: ####;Zone 100", "1 ####|“####” {broken}"),
    ("All: ####;#REF!", "1 #REF!|“#REF!” {broken}"),
  )

  expect notes_in(text).mistakes.map(it => {
    "{it.piece?.line else 0} {it.piece?.text else ""}|{it.message}"
  }) == [mistake]
}

table Filler     | text: Str {
  semicolon      | ";"
  tab            | "\t"
  space          | " "
  no_break_space | "\u{a0}"
}

table Ink | text: Str {
  word    | "Zóna"
  quote   | "\""
  colon   | ":"
  comma   | ","
  number  | "#9"
}

type Padding = List<Filler> where it.size <= 4

fn text_of(padding: Padding) -> Text { padding.map(filler => filler.text).join("") }

test "a poster has all of a note's words as they're written, and nothing that pads them" (
  gap: Gap,
  around: (Padding, Padding),
  later: List<(Padding, Ink)>,
  is_quoted: Bool,
) {
  var words: Text = if is_quoted { "\"100" } else { "100" }
  for (padding, ink) in later { words.add(text_of(padding) + ink.text) }

  padded = "{text_of(around.0)}{words}{text_of(around.1)}"
  notes = "P{gap.text}{padded}\nN před Buk:{padded}\nVše{gap.text}{padded}"
  reading = Source { ..pasted("So A 5:00NP"), notes }.read()
  expect reading.mistakes.is_empty()
  poster = stages.all_posters(reading.timetable)[0]
  expect poster.notes.map(note => note.words) + poster.notices == [words, words, words]
}

test "a spreadsheet's empty cells aren't printed with a note" with test_tabs {
  notes = "P;Fridays only.;;\nAll;;Zone 100\nAll: Zone 100; zone 101;"
  tab = open_line(dub_line("Daily A 7:00P", notes: notes))
  expect poster_at(tab, "Akát") == "Every day|7 00P|P|Fridays only.|Zone 100|Zone 100; zone 101"
}

test "a mistake in the notes is listed at its line, and stops the printing" with test_tabs {
  set_time_limit(120s)
  tab = open_line(noted_line("Daily A 7:00"))
  for notes in [
    "P:", "p: Low floor.", "O: Low floor.", "PX: Low floor.", "Low floor.", "P: One.\nP: Two.",
    "N before Jedle: Waits.", "P;#REF!",
  ] {
    paste(tab, "Notes", notes)
    expect refusals(tab) == ["Notes, line {notes.lines().size}"]
  }

  paste(tab, "Notes", usual_notes)
  expect tab.texts(css(".verdict")) == ["No mistakes. 3 routes and 3 posters."]
}
