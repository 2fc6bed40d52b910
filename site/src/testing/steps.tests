// What the page tests do again and again.
import json
import test_tabs { BrowserTab, css, open_blank_tab }
import ../state/line { Line, Lines }
import ./sample_lines { small_line }

pub fn go_to(tab: BrowserTab, screen: Str) { tab.click(css(".bar [role=tab]", showing: screen)) }

pub fn paste(tab: BrowserTab, part: Str, text: Str) {
  tab.click(css("[role=tab]", showing: part))
  tab.type(css("#part-text"), text)
}

// An open page hears of this as it would of another tab's typing.
pub fn store_line(tab: BrowserTab, line: Line) {
  tab.store(:local, "lines", json.encode(Lines { by_id: Map.of([line], it => ("small", it)) }))
}

// Opens the page as someone finds it who has already entered this line.
pub fn open_line(line: Line) -> BrowserTab {
  tab = open_blank_tab()
  store_line(tab, line)
  tab.visit("/")
  tab
}

pub fn open_small_line() -> BrowserTab { open_line(small_line()) }

// The titles, rows, footnotes and notes of the poster on the screen, in reading order.
pub fn poster_text(tab: BrowserTab) -> List<Text> {
  tab.texts(css(".preview h3, .preview .hours > p, .preview .notes :is(dt, dd, p)"))
}

pub fn poster_at(tab: BrowserTab, stop: Str) -> Text {
  tab.type("Poster", "{stop} → Dub")
  poster_text(tab).join("|")
}

// Where the mistakes are said to be, once it's seen that nothing can be printed.
pub fn refusals(tab: BrowserTab) -> List<Text> {
  places = tab.texts(css(".mistakes .link"))
  go_to(tab, "Print")
  expect tab.is_visible("Go to the timetable") and not tab.is_visible("Print all")
  tab.click("Go to the timetable")
  places
}

pub fn open_file(tab: BrowserTab, name: Str, contents: [u8]) {
  tab.add_file(name, "application/json", contents)
  tab.type(css("input[type=file]"), name)
}
