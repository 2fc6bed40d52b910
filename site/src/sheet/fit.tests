import test_tabs { BrowserTab, css }
import ../input/source { Source }
import ../state/line { Line }
import ../testing/sample_lines { dub_line, small_line }
import ../testing/steps

// A line of 35 stops, with four different day types and no two hours alike.
fn dense_line(trips: Str) -> Line {
  stops = List.filled_by(35, i => "Sídliště Vinohrady, {i}. škola")
  legs = List.filled_by(34, i => "{stops[i]} > {stops[i + 1]}  2")
  routes = "Direction: Out\nA: {stops.join(" > ")}\nS: {stops[0]} ... {stops[20]}"
  Line { ..small_line(), source: Source { routes, running_times: legs.join("\n"), trips } }
}

const busy_week = """
  School days A 4:00-0:59 every 7
  School days S 6:01-18:00 every 14
  School holidays A 4:00-23:59 every 9
  Saturday A 4:00-0:59 every 11
  Sunday A 4:00-23:59 every 13
  """

// In millimeters, given that the sheet is 297 wide.
fn sheet_height(tab: BrowserTab) -> F64 {
  box = tab.bounding_box(css(".preview .paper"))
  box.height / box.width * 297.0
}

test "a busy line with many long names still fits one sheet" with test_tabs {
  tab = steps.open_line(dense_line(busy_week))
  tab.resize(1800, 1000)
  expect 208.0 < sheet_height(tab) < 210.0
  expect not tab.overflows_horizontally(css(".preview .paper"))
}

test "a poster that can't fit grows, and loses no departure" with test_tabs {
  tab = steps.open_line(
    dense_line(
      "Workdays A 3:00-2:59 every 7\nWeekend A 3:00-2:59 every 13\n"
        + List.filled_by(24, hour => "Daily S {hour}:00-{hour}:{30 + hour} every 1").join("\n")
    )
  )
  expect sheet_height(tab) > 210.0
  last_row = tab.bounding_boxes(css(".preview .hour")).max_by(box => box.y) else panic("no rows")
  expect last_row.y + last_row.height <= tab.bounding_box(css(".preview .notes")).y + 1.0
}

test "a column's few rows sit together under its title" with test_tabs {
  tab = steps.open_small_line()
  steps.paste(tab, "Start times", "Daily A 6:00 8:30 12:00")
  (title, paper) = (tab.bounding_box(css(".preview h3")), tab.bounding_box(css(".preview .paper")))
  rows = tab.bounding_boxes(css(".preview .hour"))
  expect rows.size == 3 and (rows[0].y - title.y - title.height).abs() < 1.0
  expect rows[2].y + rows[2].height - rows[0].y < paper.height / 5.0
}

// No minute is crowded by the marks before it, nothing lies on anything else, and all of it is
// within the sheet's margins.
fn expect_room_for_everything(tab: BrowserTab) {
  paper = tab.bounding_box(css(".preview .paper"))
  mm = paper.width / 297.0
  boxes = tab.bounding_boxes(css(".preview :is(h3, .hour b, .entry, dt, dd, .notes p, footer)"))
  for at, box in boxes {
    expect box.x + box.width <= paper.x + paper.width - 9.0 * mm
    expect box.y + box.height <= paper.y + paper.height - 9.0 * mm
    expect not boxes[..at].any(other => {
      min(box.x + box.width, other.x + other.width) - max(box.x, other.x) > 0.5
        and min(box.y + box.height, other.y + other.height) - max(box.y, other.y) > 0.5
    })
  }

  entries = tab.bounding_boxes(css(".preview .entry:has(sup)"))
  hour = tab.bounding_boxes(css(".preview .hour b"))[0]
  em = hour.width / 3.25
  for at, marks in tab.bounding_boxes(css(".preview .entry sup")) {
    expect marks.x + marks.width + 0.4 * em <= entries[at].x + entries[at].width
  }

  for part in [".paper", ".days", ".notes"] {
    expect not tab.overflows_horizontally(css(".preview {part}"))
  }
}

fn notes_for(marks: Str, words: Str) -> Text {
  marks.bytes.map(mark => "{Char(mark)}: {words}").join("\n")
}

const long_note =
  "Jede jen v pátek, kromě 24. 12. a 31. 12., a čeká na vlak. ".repeat(6).first_chars(299) + "."

test "ten marks with long notes fit one sheet" with test_tabs {
  words = each(long_note, "x".repeat(300))
  tab = steps.open_line(
    dub_line("Daily A 7:00ABCDEFGHJK 7:01", notes: notes_for("ABCDEFGHJK", words))
  )
  tab.resize(1800, 1000)
  expect tab.texts(css(".preview .entry")) == ["00A,B,C,D,E,F,G,H,J,K", "01"]
  expect tab.texts(css(".preview dd")) == List.filled(10, words)
  expect sheet_height(tab) < 210.0
  expect_room_for_everything(tab)
}

test "a week in which most minutes have marks fits one sheet" with test_tabs {
  trips = """
    School days A 5:00-22:00 every 13MW
    School days K 6:03-9:00 every 22P
    School holidays A 5:00-22:00 every 17P
    Saturday A 5:00-0:30 every 25MPW
    Sunday A 5:00-22:00 every 35
    """
  tab = steps.open_line(dub_line(trips, notes: notes_for("MPW", "Low floor.") + "\nAll: Zone 100"))
  tab.resize(1800, 1000)
  expect sheet_height(tab) < 210.0
  expect_room_for_everything(tab)
}

test "a poster with too many marks and notes for one sheet grows, and nothing is cut off"
    with test_tabs {
  marks = "ABCDEFGHJKLMNPQRSTUVWXYZ"
  trips = "School days A 7:00-7:59 every 1AB\nSaturday K 7:00{marks} 7:01{marks}\nSunday A 9:00"
  notes = notes_for(marks, long_note) + "\nAll: {"W".repeat(900)}"
  tab = steps.open_line(dub_line(trips, notes: notes))
  tab.resize(1800, 1000)
  expect sheet_height(tab) > 210.0
  expect not tab.overflows_horizontally(css(".preview .no-service"))
  expect_room_for_everything(tab)
}
