// A spreadsheet's broken cell is a mistake in all four texts, and hides nothing.
import test_tabs { css }
import ../rules/stages
import ../sheet/wording
import ../testing/pastes { pasted, refused, shown_at }
import ../testing/sample_lines { dub_line }
import ../testing/spreadsheets { Gap, pasted_with, sheet }
import ../testing/steps { open_line, paste, refusals }
import ./source { Part, Source }
import ./text_lines { lines_of }

fn told(source: Source) -> List<Text> {
  source.read().mistakes.map(((part, it)) => "{part.title} {it.piece?.line else 0}: {it.message}")
}

test "a route with a broken cell has one mistake, and is left out of the preview" {
  var source = dub_line("Daily A 7:00\nDaily K 8:00").source
  source.routes = source.routes.replace("K: Akát > Buk", "K: Akát > #REF!")
  expect told(source) == ["Routes 3: “#REF!” is a spreadsheet's error, and not a name."]
  expect shown_at("Akát", source) == ["7:00", "7:00", "7:00", "7:00"]
}

test "a broken cell in the running times is refused as a figure that can't be read" {
  var source = dub_line("Daily A 7:00").source
  source.running_times = source.running_times.replace("Buk  2", "Buk  #REF!")
  expect told(source) == ["Running times 1: “#REF!” isn't a running time in whole minutes."]
}

test "a failed formula is pointed at without what touches it" {
  (line, start, cell) = each(
    ("K: Buk>#REF!>Dub", 7, "#REF!"),
    ("A 7:00#N/A8:00", 6, "#N/A"),
    ("A 7:00 ##NÁZEV?ž!", 8, "#NÁZEV?"),
  )

  expect lines_of(line)[0].broken_cell == Piece { text: cell, line: 1, start: Size(start) }
}

test "a spreadsheet's broken cell isn't taken for a remark, which would hide the rest of its row" {
  expect refused(pasted("So\nA\t5:00\t#REF!\t7:00\t8:00")) == ["Start times 2: #REF!"]
  expect refused(pasted("So\n5:00\tA\n#####\tA")) == ["Start times 3: #####"]

  times = "Daily;;4:00;6:30;9:00\nAkát;Buk;2;#HODNOTA!;4\nBuk;Dub;3"
  expect refused(pasted("So A 9:00", running_times: times)) == ["Running times 2: #HODNOTA!"]

  routes = "Směr\tDub\nA\tAkát\tBuk\t#N/A\tDub"
  expect refused(Source { ..pasted("So A 9:00", running_times: "Akát > Buk  2"), routes })
    == ["Routes 2: #N/A"]
}

// What English and Czech spreadsheets show for a failed formula, or in a column that's too narrow.
const errors: List<Text> = [
  "#REF!", "#VALUE!", "#DIV/0!", "#NAME?", "#NUM!", "#NULL!", "#SPILL!", "#ERROR!", "#N/A",
  "#ODKAZ!", "#HODNOTA!", "#DĚLENÍ_NULOU!", "#NÁZEV?", "#ČÍSLO!", "#NENÍ_K_DISPOZICI", "##",
  "########",
]

test "whichever cell is broken, the clerk is told of its row" (part: Part, gap: Gap, pick: u8) {
  cell = errors[Int(pick) % errors.size]
  for at, row in sheet(part) {
    // Only a figure shows as ####, and none has a row to itself. Such a row is a divider.
    if row.size == 1 and cell.starts_with("##") { continue }
    for column in 0..row.size {
      var rows = sheet(part)
      rows[at][column] = cell
      mistakes = pasted_with(part, rows, gap).read().mistakes
      expect mistakes.first().map(it => (it.0, Int(it.1.piece?.line else 0))) == (part, at + 1)
    }
  }
}

const failed_formulas = errors.filter(cell => not cell.starts_with("##"))

const neighbors: List<Text> = [
  "", ".", "...", "(", ")", ">", "→", ":", "\"", "“", "!", "?", "-", "/", "_", "8", "A", "ž", "#",
]

test "wherever a failed formula stands, and whatever touches it, the clerk is told of its row" (
  part: Part,
  gap: Gap,
  picks: (u8, u8, u8, u8),
) {
  cell = failed_formulas[Int(picks.0) % failed_formulas.size]
  (left, right) =
    (neighbors[Int(picks.1) % neighbors.size], neighbors[Int(picks.2) % neighbors.size])
  at = Int(picks.3) % sheet(part).size
  row = sheet(part)[at].join(gap.text)
  for count in 0..=row.char_count() {
    before = row.first_chars(count)
    var rows = sheet(part)
    rows[at] = ["{before}{left}{cell}{right}{row.trim_prefix(before)}"]
    mistakes = pasted_with(part, rows, gap).read().mistakes
    expect mistakes.first().map(it => (it.0, Int(it.1.piece?.line else 0))) == (part, at + 1)
  }
}

test "a name or a note that has broken in every text is on no poster, even in the preview" (
  gap: Gap,
  picks: (u8, u8),
) {
  cell = failed_formulas[Int(picks.0) % failed_formulas.size]
  neighbor = neighbors[Int(picks.1) % neighbors.size]
  for word in ["Akát", "Buk", "Javor", "vlak", "100"] {
    var source = pasted_with(:notes, sheet(:notes), gap)
    for part in Part.all {
      source.text_of(part) = source.text_of(part).replace(word, cell + neighbor)
    }

    reading = source.read()
    expect not reading.mistakes.is_empty()
    for poster in stages.all_posters(reading.timetable) {
      stops = poster.earlier + [poster.place.stop] + poster.usual
      words = stops + wording.Language.czech.legend(poster).map(it => it.1) + poster.notices
      expect not words.any(it => it.has('#'))
    }
  }
}

test "a broken cell that something touches is listed at its line, and stops the printing"
    with test_tabs {
  set_time_limit(120s)
  line = dub_line("Daily A 7:00")
  tab = open_line(line)
  for (part, text) in [
    (Part.routes, "Direction: Dub\nA: Akát > Buk > Cedr > Dub\nK: Akát>Buk>#REF!>Dub"),
    (:trips, "Daily A 7:00 #REF!8:00"),
    (:running_times, "Buk > Cedr  3\nCedr > Dub  4\nDaily 4:00 6:00\nAkát > Buk  2 #N/A."),
    (:notes, "All: Prázdniny jsou do #REF!."),
    (:notes, "All: Zone (#N/A)"),
  ] {
    paste(tab, part.title, text)
    expect tab.count(css(".mistakes li")) == 1
    expect refusals(tab) == ["{part.title}, line {text.lines().size}"]
    expect not tab.has_text(css(".preview, .empty"), "#")
    paste(tab, part.title, line.source.text_of(part))
  }
}
