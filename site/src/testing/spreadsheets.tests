// A line whose four texts come from a spreadsheet, for tests that change one of its cells.
import ../input/source { Part, Source }

pub fn sheet(part: Part) -> List<List<Text>> {
  text = match part {
    :routes => "Vozovna|Javor\nSměr|Dub\nA|Akát|Buk|Dub|Javor\nS|Akát|Buk|Dub"
    :running_times =>
      "PD|4:00|6:30\nAkát|Buk|2|6\nBuk|Dub|3|4\nDub|Javor|1\nSo\nAkát|Buk|1\nBuk|Dub|2"
    :trips => "PD\nA|5:00|6:00|7:00\n8:00|S\nS|9:00|prázdniny\nSo\nS|5:00-6:00|po|30|7:00"
    :notes => "P|Jede jen v pátek.\nN před Buk|Čeká na vlak.\nVše|Zóna 100"
  }

  text.lines().map(row => row.split('|').list().map(cell => "{cell}"))
}

pub table Gap | text: Str {
  tab         | "\t"
  semicolon   | ";"
}

pub fn pasted_with(changed: Part, rows: List<List<Text>>, gap: Gap) -> Source {
  var source = Source {}
  for part in Part.all {
    cells = if part == changed { rows } else { sheet(part) }
    source.text_of(part) = cells.map(row => row.join(gap.text)).join("\n")
  }

  source
}
