import test_tabs { BrowserTab, css, open_tab, role }
import ../testing/print_steps { open_recorded, summary }
import ../testing/sample_lines { small_line, small_routes }
import ../testing/steps { open_small_line, paste, poster_text }

with test_tabs

fn pick(tab: BrowserTab, item: Str) {
  tab.click(css("#lines"))
  tab.click(item)
}

fn add_line(tab: BrowserTab, number: Str) {
  pick(tab, "New line…")
  expect tab.is_disabled("Save")
  tab.type("Line number", number)
  tab.click("Save")
}

test "a line's details go on its posters, in Czech" {
  tab = open_small_line()
  tab.click("Line details")
  tab.type("Line number", " 21 ")
  tab.type("Valid from", "2027-09-01")
  tab.type("Language of the posters", "Čeština")
  tab.type("Operator", "DP Lipová")
  tab.click("Save")
  expect tab.texts(css(".preview :is(.line-number, h3, .notes dd, .valid-from, .operator)")) == [
    "21",
    "Pracovní dny",
    "Soboty, neděle a svátky",
    "Jede jen do zastávky Dub.",
    "Jede do vozovny. Ze zastávky Buk jede přímo do zastávky Vozovna, kde končí.",
    "Platí od 1. 9. 2027",
    "DP Lipová",
  ]
}

test "details that are canceled are forgotten" {
  tab = open_small_line()
  tab.click("Line details")
  tab.type("Line number", "99")
  tab.press("escape")
  tab.click("Line details")
  expect tab.value("Line number") == "4"
}

test "the start of the service day decides which end of the day an early trip is at" {
  tab = open_small_line()
  paste(tab, "Start times", "Daily A 2:30 22:00")
  expect poster_text(tab) == ["Every day", "22 00", "after midnight", "2 30"]
  tab.click("Line details")
  tab.type(css("dialog label:last-of-type select"), "2:00")
  tab.click("Save")
  expect poster_text(tab) == ["Every day", "2 30", "22 00"]
}

test "a new line starts blank, and each line and each tab keeps its own" {
  tab = open_small_line()
  other = open_tab("/")
  add_line(tab, "9")
  expect tab.is_visible("No posters yet") and tab.value("Text of the routes") == ""
  expect tab.is_visible("A code of your choice, and each stop in order.")
  expect other.texts(css("#lines")) == ["Line 4"]
  paste(tab, "Routes", "Direction: Up")
  pick(tab, "Line 4, from 1 March 2027")
  expect tab.value("Text of the routes") == small_routes
  tab.reload()
  expect tab.texts(css("#lines")) == ["Line 4"]
}

test "a line is only deleted after a yes" {
  tab = open_small_line()
  add_line(tab, "9")
  pick(tab, "Delete this line…")
  tab.click("Cancel")
  expect tab.texts(css("#lines")) == ["Line 9"]
  pick(tab, "Delete this line…")
  tab.click("Delete")
  tab.click(css("#lines"))
  expect tab.texts(role(:menuitemradio)) == ["Line 4, from 1 March 2027"]
  expect tab.is_disabled("Delete this line…")
}

test "a deleted line's batch goes with it" {
  tab = open_recorded(small_line())
  expect test_tabs.becomes_true(5s, () => tab.stored_file("batches/small") is not none)
  pick(tab, "Add a copy of the example")
  expect summary(tab) == "24 posters to print"
  pick(tab, "Line 4, from 1 March 2027")
  pick(tab, "Delete this line…")
  tab.click("Delete")
  expect test_tabs.becomes_true(5s, () => tab.stored_file("batches/small") is none)
}

test "a new line's service day begins when the open one's does" {
  tab = open_small_line()
  day_start = css("dialog label:last-of-type select")
  tab.click("Line details")
  tab.type(day_start, "2:00")
  tab.click("Save")
  add_line(tab, "9")
  paste(tab, "Routes", "Direction: Up\nA: P > Q")
  paste(tab, "Running times", "P > Q  1")
  paste(tab, "Start times", "Daily A 2:30 22:00")
  expect poster_text(tab) == ["Every day", "2 30", "22 00"]
}
