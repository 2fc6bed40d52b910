import test_tabs { css, open_tab }
import ../testing/sample_lines { dub_line, small_routes, small_trips, usual_notes }
import ../testing/steps { open_line, open_small_line, paste, poster_text }

with test_tabs

test "a mistake is listed, leads to its text, and marks the poster as incomplete" {
  tab = open_small_line()
  paste(tab, "Start times", small_trips + "\nA 9:75")
  tab.click("Routes")
  expect tab.texts(css(".mistakes li"))
    == ["Start times, line 8 “9:75” isn't a time, such as 6:05 or “6:00-8:00 every 10”."]
  expect tab.is_visible("Incomplete until the mistakes are mended")
  tab.click("Start times, line 8")
  expect tab.is_focused("Text of the start times")
  tab.type("Text of the start times", small_trips)
  expect not tab.is_visible("Incomplete until the mistakes are mended")
}

test "the text outlasts a reload, and two tabs don't undo each other's typing" {
  first = open_small_line()
  second = open_tab("/")
  paste(second, "Routes", small_routes + "\nC: Dub > Buk")
  paste(first, "Start times", "Daily C 5:00")
  paste(second, "Start times", "Daily C 6:00")
  expect first.value("Text of the start times") == "Daily C 6:00"
  first.reload()
  expect poster_text(first) == ["Every day", "6 00"]
}

test "a mistake far down a long text is brought into sight" {
  tab = open_small_line()
  paste(tab, "Start times", "\n".repeat(200) + "Daily A 9:75" + "\n".repeat(200))
  tab.click("Routes")
  tab.click("Start times, line 201")
  (word, field) = (tab.bounding_box(css(".part [data-line='201']")), tab.bounding_box(css(".part")))
  expect word.overlaps(field)
}

test "what Enter and Tab do to a text is saved" {
  tab = open_small_line()
  paste(tab, "Start times", "  Daily A 5:00")
  tab.press("enter")
  tab.press("tab")
  typed = tab.value("Text of the start times")
  tab.reload()
  expect typed.size > 15 and tab.value("Text of the start times") == typed
}

test "the posters follow the text even when it can't be saved" {
  tab = open_small_line()
  tab.set_storage_full(true)
  paste(tab, "Start times", "Daily A 5:00")
  expect poster_text(tab) == ["Every day", "5 00"]
  expect tab.screen().contains("save")
}

test "the first twenty mistakes are listed, and the rest are counted" {
  tab = open_line(dub_line("Daily A 9:75\n".repeat(23)))
  expect tab.texts(css(".mistakes .link")) == List.filled_by(20, at => "Start times, line {at + 1}")
  expect tab.texts(css(".mistakes li"))[20..] == ["…and 3 more."]
}

test "the notes outlast a reload" {
  tab = open_line(dub_line("Daily A 7:00"))
  tab.click("Notes")
  tab.type("Text of the notes", usual_notes)
  tab.reload()
  tab.click("Notes")
  expect tab.value("Text of the notes") == usual_notes
}
