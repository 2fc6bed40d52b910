// Each cell of a pasted spreadsheet counts, and no remark does. These tests draw a place in one of
// the four texts, and put a broken cell or a remark there. Others draw empty and merged cells.
import ./input/source { Part, Source }
import ./testing/pastes { pasted }
import ./rules/stages
import ./rules/timetable { Day }
import ./sheet/wording

fn sheet(part: Part) -> List<List<Text>> {
  text = match part {
    :routes => "Vozovna|Javor\nSměr|Dub\nA|Akát|Buk|Dub|Javor\nS|Akát|Buk|Dub"
    :running_times =>
      "PD|4:00|6:30\nAkát|Buk|2|6\nBuk|Dub|3|4\nDub|Javor|1\nSo\nAkát|Buk|1\nBuk|Dub|2"
    :trips => "PD\nA|5:00|6:00|7:00\n8:00|S\nS|9:00|prázdniny\nSo\nS|5:00-6:00|po|30|7:00"
    :notes => "P|Jede jen v pátek.\nN před Buk|Čeká na vlak.\nVše|Zóna 100"
  }

  text.lines().map(row => row.split('|').list().map(cell => "{cell}"))
}

table Gap   | text: Str {
  tab       | "\t"
  semicolon | ";"
}

fn pasted_with(changed: Part, rows: List<List<Text>>, gap: Gap) -> Source {
  var source = Source {}
  for part in Part.all {
    cells = if part == changed { rows } else { sheet(part) }
    source.text_of(part) = cells.map(row => row.join(gap.text)).join("\n")
  }

  source
}

// What English and Czech spreadsheets show for a failed formula, or in a column that's too narrow.
const broken_cells: List<Text> = [
  "#REF!", "#VALUE!", "#DIV/0!", "#NAME?", "#NUM!", "#NULL!", "#SPILL!", "#ERROR!", "#N/A",
  "#ODKAZ!", "#HODNOTA!", "#DĚLENÍ_NULOU!", "#NÁZEV?", "#ČÍSLO!", "#NENÍ_K_DISPOZICI", "##",
  "########",
]

const remarks: List<Text> = [
  "#", "# 9:30", "#early", "#A 9:30", "#AV", "#Really?", "#?", "# POZOR!", "# was #REF!",
  "#\tA\t9:30", "### Morning ###", "# was #REF!.", "#was(#N/A)", "#9!", "#Ř>#N/A",
]

test "whichever cell is broken, the clerk is told of its row" (part: Part, gap: Gap, pick: u8) {
  cell = broken_cells[Int(pick) % broken_cells.size]
  for at, row in sheet(part) {
    // Only a figure shows as ####, and none has a row to itself. Such a row is a divider.
    if row.size == 1 and cell.starts_with("##") { continue }
    for column in 0..row.size {
      var rows = sheet(part)
      rows[at][column] = cell
      mistakes = pasted_with(part, rows, gap).read().mistakes
      expect mistakes.first().map(it => (it.0, Int(it.1.piece?.line else 0))) == (part, at + 1)
    }
  }
}

const failed_formulas = broken_cells.filter(cell => not cell.starts_with("##"))

const neighbors: List<Text> = [
  "", ".", "...", "(", ")", ">", "→", ":", "\"", "“", "!", "?", "-", "/", "_", "8", "A", "ž", "#",
]

test "wherever a failed formula stands, and whatever touches it, the clerk is told of its row" (
  part: Part,
  gap: Gap,
  picks: (u8, u8, u8, u8),
) {
  cell = failed_formulas[Int(picks.0) % failed_formulas.size]
  (left, right) =
    (neighbors[Int(picks.1) % neighbors.size], neighbors[Int(picks.2) % neighbors.size])
  at = Int(picks.3) % sheet(part).size
  row = sheet(part)[at].join(gap.text)
  for count in 0..=row.char_count() {
    before = row.first_chars(count)
    var rows = sheet(part)
    rows[at] = ["{before}{left}{cell}{right}{row.trim_prefix(before)}"]
    mistakes = pasted_with(part, rows, gap).read().mistakes
    expect mistakes.first().map(it => (it.0, Int(it.1.piece?.line else 0))) == (part, at + 1)
  }
}

test "a name or a note that has broken in every text is on no poster, even in the preview" (
  gap: Gap,
  picks: (u8, u8),
) {
  cell = failed_formulas[Int(picks.0) % failed_formulas.size]
  neighbor = neighbors[Int(picks.1) % neighbors.size]
  for word in ["Akát", "Buk", "Javor", "vlak", "100"] {
    var source = pasted_with(:notes, sheet(:notes), gap)
    for part in Part.all {
      source.text_of(part) = source.text_of(part).replace(word, cell + neighbor)
    }

    reading = source.read()
    expect not reading.mistakes.is_empty()
    for poster in stages.all_posters(reading.timetable) {
      stops = poster.earlier + [poster.place.stop] + poster.usual
      words = stops + wording.Language.czech.legend(poster).map(it => it.1) + poster.notices
      expect not words.any(it => it.has('#'))
    }
  }
}

test "a remark changes nothing, whichever row it follows" (part: Part, gap: Gap, pick: u8) {
  plain = pasted_with(part, sheet(part), gap).read()
  remark = remarks[Int(pick) % remarks.size]
  for at in 0..sheet(part).size {
    var rows = sheet(part)

    // In the notes, only a # that begins a line is a remark.
    if part != :notes { rows[at].push(remark) }
    rows.append([[remark], ["########", "", ""]])
    reading = pasted_with(part, rows, gap).read()
    expect reading.mistakes.is_empty() and reading.timetable == plain.timetable
  }
}

table Filler     | text: Str {
  semicolon      | ";"
  tab            | "\t"
  space          | " "
  no_break_space | "\u{a0}"
}

table Ink | text: Str {
  word    | "Zóna"
  quote   | "\""
  colon   | ":"
  comma   | ","
  number  | "#9"
}

type Padding = List<Filler> where it.size <= 4

fn text_of(padding: Padding) -> Text { padding.map(filler => filler.text).join("") }

test "a poster has all of a note's words as they're written, and nothing that pads them" (
  gap: Gap,
  around: (Padding, Padding),
  later: List<(Padding, Ink)>,
  is_quoted: Bool,
) {
  var words: Text = if is_quoted { "\"100" } else { "100" }
  for (padding, ink) in later { words.add(text_of(padding) + ink.text) }

  padded = "{text_of(around.0)}{words}{text_of(around.1)}"
  notes = "P{gap.text}{padded}\nN před Buk:{padded}\nVše{gap.text}{padded}"
  reading = Source { ..pasted("So A 5:00NP"), notes }.read()
  expect reading.mistakes.is_empty()
  poster = stages.all_posters(reading.timetable)[0]
  expect poster.notes.map(note => note.words) + poster.notices == [words, words, words]
}

// Some rows of start times. A merged day cell is only pasted in the first of its rows.
type Height = Int where 1 <= it <= 3
type Block = merged_saturday(Height) | no_day | sunday_last | indented_under_heading
type Blocks = List<Block> where it.size <= 6

fn rows_of(block: Block) -> List<(Text, Day)> {
  match block {
    :merged_saturday(height) =>
      List.filled_by(height, at => (if at == 0 { "So|A|TIME" } else { "|A|TIME" }, Day.saturday))
    :no_day => [("A|TIME|", :school_day)]
    :sunday_last => [("|A|TIME|Ne", :sunday)]
    :indented_under_heading => [("Školní dny\n|A|TIME", :school_day)]
  }
}

test "no trip beside a merged day cell is shown on other days, and the clerk is told of each cell" (
  blocks: Blocks,
  gap: Gap,
  has_margin: Bool,
  has_remarks: Bool,
) {
  var text = "Školní dny\nA 4:00", meant: List<(Int, Day)> = [(4, :school_day)]
  var doubtful = List<Int>(), hour = 4
  for block in blocks {
    for at, (row, day) in rows_of(block) {
      hour += 1
      if has_remarks { text.add("\n||\n# early") }
      text.add("\n{if has_margin { "|" } else { "" }}{row.replace("TIME", "{hour}:00")}")
      if at == 0 { meant.push((hour, day)) }
      if at == 1 { doubtful.push(text.lines().size) }
    }
  }

  reading = pasted(text.replace("|", gap.text)).read()
  trips = reading.timetable.routes[0].trips.map(trip => (trip.times[0] / 60, trip.day))
  expect trips.sorted_by(it => it.0) == meant
  expect reading.mistakes.map(it => Int(it.1.piece?.line else 0)) == doubtful
}
