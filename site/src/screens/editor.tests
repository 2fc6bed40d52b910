import test_tabs { css, open_tab }
import ../testing/sample_lines {
  dub_line, small_routes, small_running_times, small_trips, usual_notes,
}
import ../testing/steps { open_line, open_small_line, paste, poster_text }

with test_tabs

test "pasted texts become the poster that was worked out by hand" {
  tab = open_tab("/")
  paste(tab, "Routes", small_routes)
  paste(tab, "Running times", small_running_times)
  paste(tab, "Start times", small_trips)
  expect tab.texts(css(".verdict")) == ["No mistakes. 4 routes and 6 posters."]
  tab.click("Next poster")
  expect tab.texts(css(".preview :is(.line-number, .stop-name, .destination strong)"))
    == ["7", "Buk", "Javor"]
  expect tab.texts(css(".preview .stops li")) == ["Akát", "Buk", "3 Dub", "7 Javor"]
  expect poster_text(tab) == [
    "Workdays",
    "5–6 02 32",
    "7 05 35",
    "8 02 32",
    "9 02 12D 32",
    "after midnight",
    "0 01V",
    "Saturdays, Sundays and public holidays",
    "8–9 17",
    "D",
    "Goes only as far as Dub.",
    "V",
    "Depot journey. From here, goes straight to Vozovna, and ends there.",
  ]
}

test "a short run isn't shown at the stop where it ends, and a terminus has no poster" {
  tab = open_small_line()
  expect tab.texts(css(".picker option"))
    == ["Akát → Javor", "Buk → Javor", "Dub → Javor", "Javor → Akát", "Dub → Akát", "Buk → Akát"]
  tab.type("Poster", "Dub → Javor")
  expect poster_text(tab) == [
    "Workdays",
    "5–6 05 35",
    "7 08 38",
    "8–9 05 35",
    "Saturdays, Sundays and public holidays",
    "8–9 20",
  ]
}

test "a day with no trips says so, and a ride time is a range" {
  tab = open_small_line()
  paste(tab, "Start times", "Workdays A 6:00 7:00\nSaturday A 0:10")
  expect tab.texts(css(".preview .ahead")) == ["2–5 Buk", "5–8 Dub", "9–12 Javor"]
  expect poster_text(tab) == [
    "Workdays",
    "6–7 00",
    "Saturdays",
    "after midnight",
    "0 10",
    "Sundays and public holidays",
    "No departures",
  ]
}

test "a mistake is listed, leads to its text, and marks the poster as incomplete" {
  tab = open_small_line()
  paste(tab, "Start times", small_trips + "\nA 9:75")
  tab.click("Routes")
  expect tab.texts(css(".mistakes li"))
    == ["Start times, line 8 “9:75” isn't a time, such as 6:05 or “6:00-8:00 every 10”."]
  expect tab.is_visible("Incomplete until the mistakes are mended")
  tab.click("Start times, line 8")
  expect tab.is_focused("Text of the start times")
  tab.type("Text of the start times", small_trips)
  expect not tab.is_visible("Incomplete until the mistakes are mended")
}

test "the chosen poster comes back after a half-typed route took it away" {
  tab = open_small_line()
  tab.type("Poster", "Dub → Akát")
  paste(tab, "Routes", "Direction: Javor\nA: Ak")
  expect tab.is_visible("No posters yet")
  paste(tab, "Routes", small_routes)
  expect tab.texts(css(".preview .stop-name, .picker .count")) == ["5 of 6", "Dub"]
}

test "the text outlasts a reload, and two tabs don't undo each other's typing" {
  first = open_small_line()
  second = open_tab("/")
  paste(second, "Routes", small_routes + "\nC: Dub > Buk")
  paste(first, "Start times", "Daily C 5:00")
  paste(second, "Start times", "Daily C 6:00")
  expect first.value("Text of the start times") == "Daily C 6:00"
  first.reload()
  expect poster_text(first) == ["Every day", "6 00"]
}

test "a mistake far down a long text is brought into sight" {
  tab = open_small_line()
  paste(tab, "Start times", "\n".repeat(200) + "Daily A 9:75" + "\n".repeat(200))
  tab.click("Routes")
  tab.click("Start times, line 201")
  (word, field) = (tab.bounding_box(css(".part [data-line='201']")), tab.bounding_box(css(".part")))
  expect word.overlaps(field)
}

test "what the field's own keys do is saved too" {
  tab = open_small_line()
  paste(tab, "Start times", "  Daily A 5:00")
  tab.press("enter")
  tab.press("tab")
  typed = tab.value("Text of the start times")
  tab.reload()
  expect typed.size > 15 and tab.value("Text of the start times") == typed
}

test "the posters follow the text even when it can't be saved" {
  tab = open_small_line()
  tab.set_storage_full(true)
  paste(tab, "Start times", "Daily A 5:00")
  expect poster_text(tab) == ["Every day", "5 00"]
  expect tab.screen().contains("save")
}

test "on a short screen, the open help leaves the four texts' tabs in sight" {
  tab = open_small_line()
  tab.resize(1280, 600)
  tabs = css(".editor [role=tablist]")
  height = tab.bounding_box(tabs).height
  tab.click(css(".help summary"))
  expect tab.bounding_box(tabs).height == height
}

test "the first twenty mistakes are listed, and the rest are counted" {
  tab = open_line(dub_line("Daily A 9:75\n".repeat(23)))
  expect tab.texts(css(".mistakes .link")) == List.filled_by(20, at => "Start times, line {at + 1}")
  expect tab.texts(css(".mistakes li"))[20..] == ["…and 3 more."]
}

test "the notes outlast a reload" {
  tab = open_line(dub_line("Daily A 7:00"))
  tab.click("Notes")
  tab.type("Text of the notes", usual_notes)
  tab.reload()
  tab.click("Notes")
  expect tab.value("Text of the notes") == usual_notes
}
