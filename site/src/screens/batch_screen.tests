import test_tabs { css, open_tab }
import time
import ../testing/print_steps {
  list_rows, listed, on_paper, open_recorded, print_and_record, retype_trips, summary, tick,
}
import ../testing/sample_lines {
  dub_line, small_line, small_routes, small_running_times, small_trips,
}
import ../testing/steps { go_to, open_small_line, paste }

with test_tabs

test "a first batch has every poster, and only counts once the clerk says that it came out" {
  tab = open_small_line()
  go_to(tab, "Print")
  expect summary(tab) == "6 posters to print"
  tab.click("Print 6 posters")
  expect on_paper(tab).join(" ") == "Akát Javor Buk Javor Dub Javor Javor Akát Dub Akát Buk Akát"
  tab.click("No")
  expect summary(tab) == "6 posters to print"
  print_and_record(tab, "Print 6 posters")
  tab.reload()
  go_to(tab, "Print")
  expect summary(tab) == "Every poster is up to date"
}

test "a moved short run is listed at the stops that it leaves, and only those are printed" {
  tab = open_recorded(small_line(), button: "Print 6 posters")
  retype_trips(tab, small_trips.replace("S 9:10", "S 7:10"))
  expect listed(tab) == [
    "Akát | Javor | Changed | Workdays: added 7:10; removed 9:10.",
    "Buk | Javor | Changed | Workdays: added 7:15; removed 9:12.",
  ]
  expect tab.texts(css(".bar .badge")) == ["2"]
  expect on_paper(tab) == ["2 posters to print"]
  tab.click("Print 2 posters")
  expect on_paper(tab) == ["Akát", "Javor", "Buk", "Javor"]
}

test "a change that's undone, or a new date, leaves nothing to print" {
  tab = open_recorded(small_line(), button: "Print 6 posters")
  retype_trips(tab, small_trips + "\nDaily A 3:00")
  expect summary(tab) == "3 posters to print"
  retype_trips(tab, "# A remark\n" + small_trips)
  tab.click("Line details")
  tab.type("Valid from", "2027-09-01")
  tab.click("Save")
  expect summary(tab) == "Every poster is up to date"
  tab.click("Print all")
  expect on_paper(tab).size == 12
}

test "printing the ticked posters leaves the others due" {
  tab = open_small_line()
  go_to(tab, "Print")
  tick(tab, "Dub → Akát")
  tab.click("Print 1 ticked")
  expect on_paper(tab) == ["Dub", "Akát"]
  tab.click("Yes, record the batch")
  expect summary(tab) == "5 posters to print"
  tab.click("Show unchanged posters")
  expect listed(tab)[4] == "Dub | Akát | Unchanged | "
}

test "a poster with nothing left on it is listed until it has been taken down" {
  tab = open_recorded(small_line(), button: "Print 6 posters")
  retype_trips(tab, small_trips.replace("Daily B 12:00", ""))
  expect summary(tab) == "3 posters to take down"
  tab.click("Taken down at Dub → Akát")
  expect listed(tab) == [
    "Javor | Akát | Take down | Nothing leaves here any more.",
    "Buk | Akát | Take down | Nothing leaves here any more.",
  ]
}

test "a renamed direction has its old posters taken down, and new ones printed" {
  line = dub_line("Daily A 7:00")
  tab = open_recorded(line)
  go_to(tab, "Timetable")
  paste(tab, "Routes", line.source.routes.replace("Direction: Dub", "Direction: Centrum"))
  go_to(tab, "Print")
  expect list_rows(tab).map(row => "{row.status} {row.place()}")
    == ["Akát", "Buk", "Cedr"].map(stop => "Take down {stop} → Dub")
      + ["Akát", "Buk", "Cedr"].map(stop => "New {stop} → Centrum")
}

test "nothing can be printed while there's a mistake, even by the browser's own Print" {
  tab = open_small_line()
  expect on_paper(tab) == ["Akát", "Javor"]
  retype_trips(tab, small_trips + "\nA 9:75")
  expect summary(tab) == "The timetable has 1 mistake" and not tab.is_visible("Print all")
  tab.click("Go to the timetable")
  expect on_paper(tab) == ["There are no posters to print until the timetable is complete."]
}

test "a mistake in any of the texts keeps the posters off the paper, on every screen" {
  set_time_limit(120s)
  (part, text) = each(
    ("Routes", small_routes + "\nC: Akát"),
    ("Running times", small_running_times.replace("Buk > Vozovna  6", "")),
    ("Start times", small_trips + "\nDaily X 9:00"),
  )

  tab = open_small_line()
  paste(tab, part, text)
  expect tab.texts(css(".preview .stop-name")) == ["Akát"]
  for screen in ["Timetable", "Stages"] {
    go_to(tab, screen)
    expect on_paper(tab) == ["There are no posters to print until the timetable is complete."]
  }

  go_to(tab, "Print")
  expect on_paper(tab) == ["The timetable has 1 mistake"]
}

test "a mistake that another tab makes during a print run reaches neither paper nor batch" {
  tab = open_small_line()
  other = open_tab("/")
  go_to(tab, "Print")
  tab.click("Print 6 posters")
  paste(other, "Start times", "Daily A 5:00 9:75\nDaily S 6:00")
  expect on_paper(tab).join(" ") == "Akát Javor Buk Javor Dub Javor Javor Akát Dub Akát Buk Akát"
  tab.click("Yes, record the batch")
  expect summary(tab) == "The timetable has 1 mistake"
  retype_trips(tab, small_trips)
  expect summary(tab) == "Every poster is up to date"
}

test "what's recorded is what was printed, even if another tab has changed the line since" {
  tab = open_small_line()
  other = open_tab("/")
  go_to(tab, "Print")
  tab.click("Print 6 posters")
  retype_trips(other, small_trips + "\nDaily S 15:00")
  tab.click("Yes, record the batch")
  expect summary(tab) == "2 posters to print"
  expect test_tabs.becomes_true(5s, () => summary(other) == "2 posters to print")
}

test "the list begins on the first screen" {
  tab = open_small_line()
  go_to(tab, "Print")
  expect tab.bounding_box("Look at Akát → Javor").y < 400.0
}

test "a printed sheet says all that its preview does, and the batch is dated today" {
  tab = open_small_line()
  tab.click("Next poster")
  expect tab.texts(css(".preview footer > *"))[..2] == [
    "Valid from 1 March 2027",
    "A span of hours has the same minutes in each hour. “After midnight” is the night that follows the day.",
  ]

  previewed = tab.texts(css(".preview article"))
  go_to(tab, "Print")
  tab.click("Print all")
  tab.set_printing(true)
  expect tab.texts(css(".for-printer article"))[1..2] == previewed
  tab.set_printing(false)
  tab.click("Yes, record the batch")
  today = Language.english.date(time.date(Clock.now()))
  expect tab.texts(css(".batch hgroup p"))
    == ["Line 4 has 6 posters. The last batch was printed on {today}."]
}

test "a last batch that can't be read isn't taken for none" {
  tab = open_recorded(small_line(), button: "Print 6 posters")
  tab.store_file("batches/small", `{"printed":3}`.bytes)
  tab.reload()
  go_to(tab, "Print")
  expect tab.texts(css(".batch hgroup p")) == ["Line 4 has 6 posters."]
  expect tab.has_text(css(".bar .alert"), "last batch can't be read")
}
