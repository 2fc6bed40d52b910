import test_tabs { css, open_tab }
import ./testing/print_steps { print_and_record, summary }
import ./testing/steps { paste, poster_text }

with test_tabs

test "the first visit shows a poster of the example" {
  tab = open_tab("/")
  expect tab.texts(css(".preview .stop-name")) == ["Hlavní nádraží"]
  expect tab.texts(css(".preview .day:nth-child(3) .hour"))
    == ["5–7 05 35", "8–19 00 20 40", "20–22 05 35", "23 05 52V", "0 25V"]
}

test "the example in README.md gives the posters that it shows" {
  set_time_limit(120s)
  tab = open_tab("/")
  tab.click(css("#lines"))
  tab.click("New line…")
  tab.type("Line number", "4")
  tab.type("Language of the posters", "English")
  tab.click("Save")
  paste(
    tab,
    "Routes",
    """
      Depot: Vozovna
      Direction: Lesná
      A:  Nádraží > Divadlo > Nemocnice > Lesná
      AV: Nádraží ... Nemocnice > Vozovna
      """,
  )
  paste(
    tab,
    "Running times",
    """
      Daily                4:00  6:30  8:30
      Nádraží > Divadlo    2     3     2
      Divadlo > Nemocnice  4
      Nemocnice > Lesná    3
      Nemocnice > Vozovna  5
      """,
  )
  paste(
    tab,
    "Start times",
    """
      Workdays
      A   4:35N  5:00-22:00 every 15
      AV  23:52  0:25P
      Saturday
      A   5:00-22:00 every 30  +3
      """,
  )
  paste(
    tab,
    "Notes",
    """
      P: Jede jen v pátek.
      N before Divadlo: V zastávce Divadlo navazuje linka 4.
      All: Prázdniny jsou od 1. 7. do 31. 8.
      """,
  )

  expect tab.texts(css(".verdict")) == ["No mistakes. 2 routes and 3 posters."]
  expect tab.texts(css(".preview .stops li"))
    == ["Nádraží", "2–3 Divadlo", "6–7 Nemocnice", "9–10 Lesná"]
  expect poster_text(tab) == [
    "Workdays",
    "4 35N",
    "5–21 00 15 30 45",
    "22 00",
    "23 52V",
    "after midnight",
    "0 25V,P",
    "Saturdays",
    "5–21 03 33",
    "22 03",
    "Sundays and public holidays",
    "No departures",
    "N",
    "V zastávce Divadlo navazuje linka 4.",
    "P",
    "Jede jen v pátek.",
    "V",
    "Depot journey. After Nemocnice, goes straight to Vozovna, and ends there.",
    "Prázdniny jsou od 1. 7. do 31. 8.",
  ]

  tab.type("Poster", "Divadlo → Lesná")
  divadlo = poster_text(tab).join("|")
  expect divadlo.starts_with("Workdays|4 37|")
  expect divadlo.contains("|Saturdays|5 05 35|6 05 36|")
  expect divadlo.contains("|Sundays and public holidays|No departures|")

  steps.go_to(tab, "Print")
  print_and_record(tab, "Print 3 posters")
  expect summary(tab) == "Every poster is up to date"
}

test "saved lines that can't be read are owned up to" {
  tab = open_tab("/")
  tab.store(:local, "lines", `{"by_id":{}}`)
  expect tab.has_text(css(".bar .alert"), "can't be read")
  expect tab.texts(css("#lines")) == ["Line 7"]
}

test "every screen fits a phone, and the text has room to be typed in" {
  tab = open_tab("/")
  tab.resize(375, 700)
  expect tab.bounding_box("Text of the start times").height > 200.0
  for screen in ["Timetable", "Stages", "Print"] {
    steps.go_to(tab, screen)
    expect not tab.overflows_horizontally(css("html"))
  }

  expect tab.bounding_boxes(css(".change")).all(box => box.x + box.width <= 375.0)
}

test "random use doesn't break the page" {
  set_time_limit(120s)
  steps.open_small_line().run_random_steps(80)
}
