import test_tabs { BrowserTab, css }
import ../input/source { Source }
import ../state/line { Line }
import ../steps

// A line of 35 stops, with four different day types and no two hours alike.
fn dense_line(trips: Str) -> Line {
  stops = List.filled_by(35, i => "Sídliště Vinohrady, {i}. škola")
  legs = List.filled_by(34, i => "{stops[i]} > {stops[i + 1]}  2")
  routes = "Direction: Out\nA: {stops.join(" > ")}\nS: {stops[0]} ... {stops[20]}"
  Line { ..steps.small_line(), source: Source { routes, running_times: legs.join("\n"), trips } }
}

const busy_week = """
  School days A 4:00-0:59 every 7
  School days S 6:01-18:00 every 14
  School holidays A 4:00-23:59 every 9
  Saturday A 4:00-0:59 every 11
  Sunday A 4:00-23:59 every 13
  """

// In millimeters, given that the sheet is 297 wide.
fn sheet_height(tab: BrowserTab) -> F64 {
  box = tab.bounding_box(css(".preview .paper"))
  box.height / box.width * 297.0
}

test "a busy line with many long names still fits one sheet" with test_tabs {
  tab = steps.open_line(dense_line(busy_week))
  tab.resize(1800, 1000)
  expect 208.0 < sheet_height(tab) < 210.0
  expect not tab.overflows_horizontally(css(".preview .paper"))
}

test "a poster that can't fit grows, and loses no departure" with test_tabs {
  tab = steps.open_line(
    dense_line(
      "Workdays A 3:00-2:59 every 7\nWeekend A 3:00-2:59 every 13\n"
        + List.filled_by(24, hour => "Daily S {hour}:00-{hour}:{30 + hour} every 1").join("\n")
    )
  )
  expect sheet_height(tab) > 210.0
  last_row = tab.bounding_boxes(css(".preview .hour")).max_by(box => box.y) else panic("no rows")
  expect last_row.y + last_row.height <= tab.bounding_box(css(".preview .notes")).y + 1.0
}

test "a column's few rows sit together under its title" with test_tabs {
  tab = steps.open_small_line()
  steps.paste(tab, "Start times", "Daily A 6:00 8:30 12:00")
  (title, paper) = (tab.bounding_box(css(".preview h3")), tab.bounding_box(css(".preview .paper")))
  rows = tab.bounding_boxes(css(".preview .hour"))
  expect rows.size == 3 and (rows[0].y - title.y - title.height).abs() < 1.0
  expect rows[2].y + rows[2].height - rows[0].y < paper.height / 5.0
}
