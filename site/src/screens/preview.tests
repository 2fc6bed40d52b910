import test_tabs { css, open_tab }
import ../testing/print_steps { open_recorded, print_and_record, retype_trips }
import ../testing/sample_lines { small_line, small_routes, small_running_times, small_trips }
import ../testing/steps { go_to, open_small_line, paste, poster_text }

with test_tabs

test "pasted texts become the poster that was worked out by hand" {
  tab = open_tab("/")
  paste(tab, "Routes", small_routes)
  paste(tab, "Running times", small_running_times)
  paste(tab, "Start times", small_trips)
  expect tab.texts(css(".verdict")) == ["No mistakes. 4 routes and 6 posters."]
  tab.click("Next poster")
  expect tab.texts(css(".preview :is(.line-number, .stop-name, .destination strong)"))
    == ["7", "Buk", "Javor"]
  expect tab.texts(css(".preview .stops li")) == ["Akát", "Buk", "3 Dub", "7 Javor"]
  expect poster_text(tab) == [
    "Workdays",
    "5–6 02 32",
    "7 05 35",
    "8 02 32",
    "9 02 12D 32",
    "after midnight",
    "0 01V",
    "Saturdays, Sundays and public holidays",
    "8–9 17",
    "D",
    "Goes only as far as Dub.",
    "V",
    "Depot journey. From here, goes straight to Vozovna, and ends there.",
  ]
}

test "a short run isn't shown at the stop where it ends, and a terminus has no poster" {
  tab = open_small_line()
  expect tab.texts(css(".picker option"))
    == ["Akát → Javor", "Buk → Javor", "Dub → Javor", "Javor → Akát", "Dub → Akát", "Buk → Akát"]
  tab.type("Poster", "Dub → Javor")
  expect poster_text(tab) == [
    "Workdays",
    "5–6 05 35",
    "7 08 38",
    "8–9 05 35",
    "Saturdays, Sundays and public holidays",
    "8–9 20",
  ]
}

test "a day with no trips says so, and a ride time is a range" {
  tab = open_small_line()
  paste(tab, "Start times", "Workdays A 6:00 7:00\nSaturday A 0:10")
  expect tab.texts(css(".preview .ahead")) == ["2–5 Buk", "5–8 Dub", "9–12 Javor"]
  expect poster_text(tab) == [
    "Workdays",
    "6–7 00",
    "Saturdays",
    "after midnight",
    "0 10",
    "Sundays and public holidays",
    "No departures",
  ]
}

test "the chosen poster comes back after a half-typed route took it away" {
  tab = open_small_line()
  tab.type("Poster", "Dub → Akát")
  paste(tab, "Routes", "Direction: Javor\nA: Ak")
  expect tab.is_visible("No posters yet")
  paste(tab, "Routes", small_routes)
  expect tab.texts(css(".preview .stop-name, .picker .count")) == ["5 of 6", "Dub"]
}

test "the preview highlights what's new since the last batch, and the paper doesn't" {
  tab = open_recorded(small_line(), button: "Print 6 posters")
  retype_trips(tab, small_trips.replace("A 8:15 9:15", "A 8:15 9:15 10:15 10:45"))
  tab.click("Look at Buk → Javor")
  expect tab.texts(css(".preview .hour:has(.fresh)")) == ["10 17 47"]
  expect tab.texts(css(".fresh")) == ["17", "47"]
  expect tab.texts(css(".since p"))[1..]
    == ["Saturdays, Sundays and public holidays: added 10:17, 10:47."]
  tab.set_printing(true)
  expect tab.texts(css(".fresh")).is_empty() and tab.texts(css(".stop-name")) == ["Buk"]
  tab.set_printing(false)
  tab.type("Poster", "Buk → Akát")
  expect tab.texts(css(".since p")) == ["It's the same as in the last batch."]
}

test "a minute that stands for several days and hours is highlighted if it's new in any" {
  tab = open_small_line()
  retype_trips(tab, "Saturday A 8:15 9:15 12:00\nSunday A 8:15 12:00")
  print_and_record(tab, "Print all")
  go_to(tab, "Timetable")
  paste(tab, "Start times", "Weekend A 8:15 9:15 12:00")
  expect tab.texts(css(".preview .hour:has(.fresh)")) == ["8–9 15"]
}
