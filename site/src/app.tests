import test_tabs { css, open_tab }

with test_tabs

test "the first visit shows a poster of the example" {
  tab = open_tab("/")
  expect tab.texts(css(".preview .stop-name")) == ["Hlavní nádraží"]
  expect tab.texts(css(".preview .day:nth-child(3) .hour"))
    == ["5–7 05 35", "8–19 00 20 40", "20–22 05 35", "23 05 52V", "0 25V"]
}

test "saved lines that can't be read are owned up to" {
  tab = open_tab("/")
  tab.store(:local, "lines", `{"by_id":{}}`)
  expect tab.has_text(css(".bar .alert"), "can't be read")
  expect tab.texts(css("#lines")) == ["Line 7"]
}
