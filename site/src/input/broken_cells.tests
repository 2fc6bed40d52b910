import ../testing/pastes { shown_at }
import ../testing/sample_lines { dub_line }
import ./source { Source }
import ./text_lines { lines_of }

fn told(source: Source) -> List<Text> {
  source.read().mistakes.map(((part, it)) => "{part.title} {it.piece?.line else 0}: {it.message}")
}

test "a route with a broken cell has one mistake, and is left out of the preview" {
  var source = dub_line("Daily A 7:00\nDaily K 8:00").source
  source.routes = source.routes.replace("K: Akát > Buk", "K: Akát > #REF!")
  expect told(source) == ["Routes 3: “#REF!” is a spreadsheet's error, and not a name."]
  expect shown_at("Akát", source) == ["7:00", "7:00", "7:00", "7:00"]
}

test "a broken cell in the running times is refused as a figure that can't be read" {
  var source = dub_line("Daily A 7:00").source
  source.running_times = source.running_times.replace("Buk  2", "Buk  #REF!")
  expect told(source) == ["Running times 1: “#REF!” isn't a running time in whole minutes."]
}

test "a failed formula is pointed at without what touches it" {
  (line, start, cell) = each(
    ("K: Buk>#REF!>Dub", 7, "#REF!"),
    ("A 7:00#N/A8:00", 6, "#N/A"),
    ("A 7:00 ##NÁZEV?ž!", 8, "#NÁZEV?"),
  )

  expect lines_of(line)[0].broken_cell == Piece { text: cell, line: 1, start: Size(start) }
}
