// Reads the clerk's own notes, which look like this:
//
//     P: Jede jen v pátek.
//     N before Divadlo: V zastávce Divadlo navazuje linka 4.
//     All: Prázdniny jsou od 1. 7. do 31. 8.
import text_search
import ../rules/marks { Note, Notes, is_mark }
import ./broken_cells
import ./pieces { Mistake, Piece }
import ./route_list { RouteList }
import ./text_lines { TextLine, lines_of }

pub data NoteList { notes: Notes = Notes {}, mistakes: List<Mistake> = [] }

const label_ends = ascii_set(":\t;")

pub fn read(text: Str, routes: RouteList) -> NoteList {
  var list = NoteList {}
  for line in lines_of(text, remarks: :whole_lines) {
    add_line(edit list.notes, line, routes) catch mistake { list.mistakes.push(mistake) }
  }

  list
}

fn add_line(edit notes: Notes, line: TextLine, routes: RouteList) {
  (label, words) = line.piece.cut(label_ends)
  if broken_cell(line, words) is some(cell) {
    fail cell.mistake("“{cell.text}” is a spreadsheet's error. Write what its cell should say.")
  }

  if label.text.is_empty() {
    fail line.piece.mistake("This note has no label. {how_to_label}")
  }

  if text_search.fold(label.text) is "all" | "vse" {
    notes.notices.push(read_words(words, label))
    return
  }

  (mark, before) = read_label(label, routes)
  if notes.by_mark.has(mark.text) {
    fail mark.mistake(
      "Mark {mark.text} already has a note above. Give this one another letter, or join the two on one line."
    )
  }

  notes.by_mark[mark.text] = Note { words: read_words(words, label), before }
}

// A colon isn't a cell's border, so in "All:####;100" only the words have #### as a cell.
fn broken_cell(line: TextLine, words: Piece) -> Piece? {
  if line.broken_cell is none and words.text.starts_with("#") {
    return broken_cells.beginning_at(0, words)
  }

  line.broken_cell
}

const how_to_label =
  "Begin with one capital other than I or O, as in “P:” or “N before Divadlo:”, or with “All:”."

// The mark, and the stop that it's before.
fn read_label(label: Piece, routes: RouteList) -> (Piece, Text?) {
  parts = label.filled_parts([" ", pieces.no_break_space])
  if is_mark(label.text) { return (label, none) }
  if parts.size < 3
      or not is_mark(parts[0].text)
      or text_search.fold(parts[1].text) is not "before" | "pred" {
    fail label.mistake("“{label.text}” isn't a note's label. {how_to_label}")
  }

  stop = label.after(parts[1])
  if not routes.calls_at(stop.name()) {
    fail stop.mistake("{routes.unknown_stop(stop).message} Write a stop as it is in the routes.")
  }

  (parts[0], stop.name())
}

fn read_words(words: Piece, label: Piece) -> Text {
  if words.words().is_empty() {
    fail label.mistake("This note has no words. Write them after “{label.text}:”, or remove it.")
  }

  words.without_empty_cells().text
}
