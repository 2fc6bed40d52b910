import test_tabs { css }
import ../testing/sample_lines { dub_line, noted_line }
import ../testing/steps { go_to, open_small_line, poster_text }

with test_tabs

test "each stage says what it did, and shows the poster as it left it" {
  tab = open_small_line()
  go_to(tab, "Stages")
  tab.click("Next poster")
  expect tab.texts(css(".stages span")) == [
    "28 departures from this stop, over the four day types.",
    "Four day types fit in 2 columns.",
    "Trips that go another way get D, V.",
    "8 rows become 6.",
  ]

  workday = "5 02 32|6 02 32|7 05 35|8 02 32|9 02 12 32|after midnight|0 01"
  weekend = "8 17|9 17"
  expect poster_text(tab).join("|")
    == "School days|{workday}|Workdays in school holidays|{workday}|Saturdays|{weekend}|Sundays and public holidays|{weekend}"
  tab.click(css(".stages button", showing: "Combine day types"))
  expect poster_text(tab).join("|")
    == "Workdays|{workday}|Saturdays, Sundays and public holidays|{weekend}"
  tab.click(css(".stages button", showing: "Assign footnotes"))
  expect poster_text(tab)[1..6] == ["5 02 32", "6 02 32", "7 05 35", "8 02 32", "9 02 12D 32"]
  tab.click(css(".stages button", showing: "Collapse hours"))
  expect poster_text(tab)[1] == "5–6 02 32"
}

test "the browser's Print gives the finished poster, whichever stage is showing" {
  tab = open_small_line()
  go_to(tab, "Stages")
  expect tab.texts(css(".notes dt")).is_empty()
  tab.set_printing(true)
  expect tab.texts(css(".notes dt")) == ["D", "V"]
}

test "the clerk's marks are there from the first stage, and the page's letters from the third" {
  tab = steps.open_line(noted_line("Workdays K 8:00P\nWeekend K 8:00\nDaily A 9:30"))
  go_to(tab, "Stages")
  for (stage, entries, notes) in [
    ("Find the departures", "00P 30 00P 30 00 30 00 30", "P"),
    ("Combine day types", "00P 30 00 30", "P"),
    ("Assign footnotes", "00C,P 30 00C 30", "C P"),
  ] {
    tab.click(css(".stages button", showing: stage))
    expect tab.texts(css(".preview .entry")).join(" ") == entries
    expect tab.texts(css(".preview dt")).join(" ") == notes
  }
}

test "a stage that had nothing to do says so" {
  trips = "School days A 6:00\nSchool holidays A 7:00\nSaturday A 8:00\nSunday A 9:00"
  tab = steps.open_line(dub_line(trips))
  go_to(tab, "Stages")
  expect tab.texts(css(".stages span")) == [
    "4 departures from this stop, over the four day types.",
    "No two day types are the same.",
    "Every trip goes the same way.",
    "No hour repeats the one before.",
  ]
}
