import test_tabs { css, open_tab }
import ./testing/steps

with test_tabs

test "the first visit shows a poster of the example" {
  tab = open_tab("/")
  expect tab.texts(css(".preview .stop-name")) == ["Hlavní nádraží"]
  expect tab.texts(css(".preview .day:nth-child(3) .hour"))
    == ["5–7 05 35", "8–19 00 20 40", "20–22 05 35", "23 05 52V", "0 25V"]
}

test "saved lines that can't be read are owned up to" {
  tab = open_tab("/")
  tab.store(:local, "lines", `{"by_id":{}}`)
  expect tab.has_text(css(".bar .alert"), "can't be read")
  expect tab.texts(css("#lines")) == ["Line 7"]
}

test "every screen fits a phone, and the text has room to be typed in" {
  tab = open_tab("/")
  tab.resize(375, 700)
  expect tab.bounding_box("Text of the start times").height > 200.0
  for screen in ["Timetable", "Stages", "Print"] {
    steps.go_to(tab, screen)
    expect not tab.overflows_horizontally(css("html"))
  }

  expect tab.bounding_boxes(css(".change")).all(box => box.x + box.width <= 375.0)
}

test "random use doesn't break the page" {
  set_time_limit(120s)
  steps.open_small_line().run_random_steps(80)
}
