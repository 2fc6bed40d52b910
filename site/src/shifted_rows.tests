// Shifted lines of trips on the page, with posters that were worked out by hand.
import test_tabs { BrowserTab, css }
import ./testing/print_steps { listed, open_recorded, retype_trips, summary }
import ./testing/sample_lines { dub_line }
import ./testing/steps { go_to, paste, poster_at, refusals }

with test_tabs

fn open_trips(trips: Str) -> BrowserTab {
  steps.open_line(dub_line(trips, notes: "P: Fridays only.\nX: Not on 24 December."))
}

test "a shift moves its own line's trips at every stop, and Stages traces them to that line" {
  tab = open_trips("Workdays\nA 7:00 7:58 +3\nK 8:30")
  weekend = "Saturdays, Sundays and public holidays|No departures"
  short_run = "C|Goes only as far as Cedr."
  expect poster_at(tab, "Akát") == "Workdays|7 03|8 01 30C|{weekend}|{short_run}"
  expect poster_at(tab, "Cedr") == "Workdays|7 08|8 06|{weekend}"
  expect poster_at(tab, "Buk") == "Workdays|7 05|8 03 32C|{weekend}|{short_run}"

  go_to(tab, "Stages")
  expect tab.texts(css(".trips tbody tr:first-child > *")).join("|")
    == "7:05|School day||Dub|A|7:03 from Akát|line 2"
}

test "any minus moves each trip of a series earlier, with its marks" {
  tab = open_trips("Daily A 6:00-8:00 every 60P 9:15X {each("-2", "–2", "−2")}")
  notes = "P|Fridays only.|X|Not on 24 December."
  expect poster_at(tab, "Akát") == "Every day|5–7 58P|9 13X|{notes}"
  expect poster_at(tab, "Buk") == "Every day|6–8 00P|9 15X|{notes}"
}

test "a moved trip takes the running times that hold when it makes its rides" {
  (trips, rows) = each(
    ("Daily A 6:58 +2", ["7 00", "7 06", "7 09"]),
    ("Daily A 7:00 -1", ["6 59", "7 01", "7 04"]),
  )

  tab = open_trips(trips)
  paste(tab, "Running times", "Daily 4:00 7:00\nAkát > Buk  2 6\nBuk > Cedr  3\nCedr > Dub  4")
  for at, stop in ["Akát", "Buk", "Cedr"] { expect poster_at(tab, stop) == "Every day|{rows[at]}" }
}

test "empty cells and a remark can follow a shift" {
  tab = open_trips("Saturday;A;6:10;+59;;\n6:10 A Sunday +59 # for the train")
  expect poster_at(tab, "Akát")
    == "Workdays|No departures|Saturdays, Sundays and public holidays|7 09"
}

test "whether a trip is there twice goes by the moved times" {
  tab = open_trips("Daily A 7:00\nDaily A 7:00 +10")
  expect tab.texts(css(".verdict")) == ["No mistakes. 3 routes and 3 posters."]
  expect poster_at(tab, "Akát") == "Every day|7 00 10"
  paste(tab, "Start times", "Daily A 7:10\nDaily A 7:00 +10")
  expect refusals(tab) == ["Start times, line 2"]
  expect tab.has_text(css(".mistakes"), "Line 1 already has the 7:10 trip of route A")
}

test "a shift that can't be used is listed at its line, and stops the printing" {
  set_time_limit(120s)
  tab = open_trips("Daily A 7:00")
  for trips in [
    "Daily A 7:00 +60", "Daily A 7:00 +3 +2", "Daily A 7:00 +3 8:00", "Daily A 7:00 + 3",
    "Daily A 7:00+3", "Daily A 7:00 +1.5", "Daily A 7:00 +3P", "Daily A 6:00-8:00 every +10",
    "Daily A +3", "Daily +3\nA 7:00", "A 7:00 +3 Daily", "Daily A 3:01 -5",
  ] {
    paste(tab, "Start times", trips)
    expect refusals(tab) == ["Start times, line 1"]
  }
}

test "a shift makes just those posters due that would read differently, and stays in the text" {
  set_time_limit(120s)
  tab = open_recorded(dub_line("Daily A 7:03\nDaily S 9:00"), button: "Print 3 posters")
  retype_trips(tab, "Daily A 7:00 +3\nDaily S 9:00 +0")
  expect summary(tab) == "Every poster is up to date"

  retype_trips(tab, "Daily A 7:00 +3\nDaily S 9:00 +5")
  expect listed(tab) == ["Cedr | Dub | Changed | Every day: added 9:05; removed 9:00."]

  tab.reload()
  go_to(tab, "Timetable")
  expect tab.value("Text of the start times") == "Daily A 7:00 +3\nDaily S 9:00 +5"
}

test "the help tells of shifts" {
  tab = open_trips("Daily A 7:00")
  tab.click(css(".help summary"))
  expect tab.is_visible("A 7:00 7:58 +3")
  expect tab.has_text(css(".help"), "0 to 59 whole minutes, as the line's last word")
}
