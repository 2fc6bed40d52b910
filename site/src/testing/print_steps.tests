// What the page tests do and read on the Print screen.
import test_tabs { BrowserTab, css }
import ../state/line { Line }
import ./steps { go_to, open_line, paste }

pub fn summary(tab: BrowserTab) -> Text { tab.texts(css(".batch h2")).join("") }

// One row of the list of changes.
pub data ListRow { stop: Text, direction: Text, status: Text, changes: Text }

pub fn ListRow.place(self) -> Text { "{@stop} → {@direction}" }

pub fn list_rows(tab: BrowserTab) -> List<ListRow> {
  cells = tab.texts(css(".batch tbody tr > :nth-child(n + 2):nth-child(-n + 5)"))
  cells.chunks(4).map(it => {
    ListRow { stop: it[0], direction: it[1], status: it[2], changes: it[3] }
  })
}

// The same rows, each as one text.
pub fn listed(tab: BrowserTab) -> List<Text> {
  list_rows(tab).map(row => "{row.stop} | {row.direction} | {row.status} | {row.changes}")
}

pub fn tick(tab: BrowserTab, place: Str) {
  tab.click(css(".batch tbody tr:has([aria-label='Look at {place}']) input"))
}

// Prints with this button, and says that the posters came out.
pub fn print_and_record(tab: BrowserTab, button: Str) {
  tab.click(button)
  tab.click("Yes, record the batch")
}

// Opens a line, and records its first batch with this button. It leaves the Print screen open.
pub fn open_recorded(line: Line, button: Str = "Print all") -> BrowserTab {
  tab = open_line(line)
  go_to(tab, "Print")
  print_and_record(tab, button)
  tab
}

// Leaves the Print screen open.
pub fn retype_trips(tab: BrowserTab, trips: Str) {
  go_to(tab, "Timetable")
  paste(tab, "Start times", trips)
  go_to(tab, "Print")
}

// The stop and the destination of each sheet that the printer would get.
pub fn on_paper(tab: BrowserTab) -> List<Text> {
  tab.set_printing(true)
  names =
    tab.texts(css(":is(.stop-name, .destination strong, .batch h2, dialog h2, .for-printer > p)"))
  tab.set_printing(false)
  names
}
