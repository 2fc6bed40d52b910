import test_tabs { BrowserTab, css }
import ../testing/sample_lines { noted_line }
import ../testing/steps { go_to, open_small_line }

with test_tabs

fn search_at_buk(words: Str) -> BrowserTab {
  tab = open_small_line()
  go_to(tab, "Stages")
  tab.click("Next poster")
  tab.type("Search", words)
  tab
}

test "a departure after midnight is traced to its trip, and to the line that it was written on" {
  tab = search_at_buk("0:01")
  expect tab.texts(css(".trips tbody tr > *")).chunks(7).map(row => row.join(" | ")) == [
    "0:01 (after midnight) | School day | V | Vozovna | V | 23:59 from Akát | line 4",
    "0:01 (after midnight) | School holiday | V | Vozovna | V | 23:59 from Akát | line 4",
  ]

  tab.click(test_tabs.in_row("School day", "line 4"))
  expect tab.is_focused("Text of the start times")
  tab.press("#")
  expect tab.value("Text of the start times").lines()[3] == "#V 23:59"
}

test "each departure is traced with the marks that it has at this stop" {
  tab = steps.open_line(noted_line("Sunday\nA 7:00 23:58XNP\nK 8:00P"))
  go_to(tab, "Stages")
  letters = css(".trips tbody tr > :nth-child(3)")
  expect tab.texts(letters) == ["", "C,P", "N,P,X"]
  tab.type("Poster", "Cedr → Dub")
  expect tab.texts(letters) == ["", "P,X"]
}
