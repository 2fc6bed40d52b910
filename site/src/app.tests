import test_tabs { css, open_tab }

test "the example's second stop is drawn" with test_tabs {
  tab = open_tab("/")
  expect tab.texts(css(".stop-name")) == ["Pivovar"]
  expect tab.texts(css(".day h3"))
    == ["School days", "Workdays in school holidays", "Saturdays, Sundays and public holidays"]
  expect tab.texts(css(".day:nth-child(3) .hour"))
    == ["5–7 07 37", "8–19 02 22 42", "20–22 07 37", "23 07 54V", "0 27V"]
}
