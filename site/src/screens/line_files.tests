import test_tabs { BrowserTab, css, open_tab, role }
import ../testing/print_steps { open_recorded, summary }
import ../testing/sample_lines { dub_line, marked_trips, small_line, small_trips, usual_notes }
import ../testing/steps { go_to, open_file, open_small_line, paste }

with test_tabs

test "a colleague who opens a downloaded line has its texts and its last batch" {
  tab = open_recorded(small_line())
  go_to(tab, "Timetable")
  paste(tab, "Start times", small_trips + "\nDaily S 15:00")
  tab.click("Download this line")
  expect tab.downloads().map(file => file.name) == ["line-4.json"]

  colleague = open_tab("/", browser: "colleague")
  open_file(colleague, "line-4.json", tab.downloads()[0].body)
  go_to(colleague, "Print")
  expect summary(colleague) == "2 posters to print"
  colleague.click(css("#lines"))
  expect colleague.texts(role(:menuitemradio))
    == ["Line 7, from 1 March 2027", "Line 4, from 1 March 2027"]
}

test "a file that isn't a downloaded line is refused, and changes nothing" {
  tab = open_small_line()
  open_file(tab, "notes.json", "\{}")
  expect tab.is_visible("notes.json isn't a line that was downloaded from this page.")
  expect tab.value("Text of the start times") == small_trips
}

// The page wrote these before it had notes, for "Daily A 7:00" and "Daily K 8:00".
const old_line: Str = embed "before_notes/line.json"
const old_batch: Str = embed "before_notes/batch.json"

fn expect_up_to_date(tab: BrowserTab, notes: Str) {
  tab.click("Notes")
  expect tab.value("Text of the notes") == notes
  go_to(tab, "Print")
  expect tab.texts(css(".batch hgroup > *"))[0] == "Every poster is up to date"
  expect tab.count(css(".bar .alert")) == 0
}

test "a line and a batch from before there were notes open with none, and nothing due" {
  tab = open_small_line()
  tab.store(:local, "lines", "\{\"by_id\":\{\"old\":{old_line}}}")
  tab.store_file("batches/old", old_batch.bytes)
  tab.reload()
  expect_up_to_date(tab, "")
}

test "a file from before there were notes opens with none, and nothing due" {
  tab = open_tab("/")
  open_file(tab, "line-4.json", "\{\"line\":{old_line},\"batch\":{old_batch}}")
  expect_up_to_date(tab, "")
}

test "a downloaded line has its notes, and its batch has their marks and words" {
  notes = usual_notes + "\nAll: Zone 100"
  tab = open_recorded(dub_line(marked_trips, notes: notes))
  tab.click("Download this line")

  colleague = open_tab("/", browser: "colleague")
  open_file(colleague, "line-4.json", tab.downloads()[0].body)
  expect_up_to_date(colleague, notes)
}
