// What the page tests do again and again.
import json
import test_tabs { BrowserTab, css, open_blank_tab }
import time
import ./input/source { Source }
import ./sheet/heading { Heading }
import ./state/line { Line, Lines }

pub fn go_to(tab: BrowserTab, screen: Str) { tab.click(css(".bar [role=tab]", showing: screen)) }

pub fn paste(tab: BrowserTab, part: Str, text: Str) {
  tab.click(css("[role=tab]", showing: part))
  tab.type(css("#part-text"), text)
}

// Short runs end at Dub, and a depot journey leaves the line at Buk.
pub const small_routes = """
  Depot: Vozovna
  Direction: Javor
  A: Akát > Buk > Dub > Javor
  S: Akát ... Dub
  V: Akát > Buk > Vozovna
  Direction: Akát
  B: Javor ... Akát
  """

pub const small_running_times = """
  Daily  4:00  7:00  8:00
  Akát > Buk  2 5 2
  Buk > Dub  3
  Dub > Javor  4
  Buk > Vozovna  6
  """

pub const small_trips = """
  Workdays
  A 5:00-9:30 every 30
  S 9:10
  V 23:59
  Weekend
  A 8:15 9:15
  Daily B 12:00
  """

pub fn small_line() -> Line {
  Line {
    heading: Heading { number: "4", language: :english },
    valid_from: time.Date.of(2027, 3, 1),
    source: Source { routes: small_routes, running_times: small_running_times, trips: small_trips },
  }
}

pub const marked_trips = "Workdays\nA 7:00 23:58XP\nK 8:00P"

pub const usual_notes = """
  P: Fridays only.
  X: Not on 24 December.
  C: Low floor.
  N before Cedr: Connects at Cedr with line 4.
  """

pub fn noted_line(trips: Str, notes: Str = usual_notes) -> Line {
  Line {
    ..small_line(),
    source: Source {
      routes: "Direction: Dub\nA: Akát > Buk > Cedr > Dub\nK: Akát > Buk > Cedr\nS: Cedr > Dub",
      running_times: "Akát > Buk  2\nBuk > Cedr  3\nCedr > Dub  4",
      trips,
      notes,
    },
  }
}

// An open page hears of this as it would of another tab's typing.
pub fn store_line(tab: BrowserTab, line: Line) {
  tab.store(:local, "lines", json.encode(Lines { by_id: Map.of([line], it => ("small", it)) }))
}

// Opens the page as someone finds it who has already entered this line.
pub fn open_line(line: Line) -> BrowserTab {
  tab = open_blank_tab()
  store_line(tab, line)
  tab.visit("/")
  tab
}

pub fn open_small_line() -> BrowserTab { open_line(small_line()) }

// The titles, rows, footnotes and notes of the poster on the screen, in reading order.
pub fn poster_text(tab: BrowserTab) -> List<Text> {
  tab.texts(css(".preview h3, .preview .hours > p, .preview .notes :is(dt, dd, p)"))
}

pub fn poster_at(tab: BrowserTab, stop: Str) -> Text {
  tab.type("Poster", "{stop} → Dub")
  poster_text(tab).join("|")
}

// Where the mistakes are said to be, once it's seen that nothing can be printed.
pub fn refusals(tab: BrowserTab) -> List<Text> {
  places = tab.texts(css(".mistakes .link"))
  go_to(tab, "Print")
  expect tab.is_visible("Go to the timetable") and not tab.is_visible("Print all")
  tab.click("Go to the timetable")
  places
}
