expect parse("6:05") == 365
expect parse("06.05") == 365
expect parse("06:05:00") == 365
expect parse("6:00") == 360
expect parse("24:10") == 1450
expect parse("47:59") == 2879

test "what isn't a time is refused" {
  text = each("", "6", "605", "6:5", "6:60", "48:00", ":05", "-1:05", "6:05:30", "6:0x", "006:05")
  expect parse(text) is none
}

test "a time before the day's start is in the night that ends it" {
  expect in_service_day(10, 3) == 24 * 60 + 10
  expect in_service_day(179, 3) == 26 * 60 + 59
  expect in_service_day(180, 3) == 180
  expect in_service_day(10, 0) == 10
}

expect show(24 * 60 + 5) == "0:05"
expect show_in_full(23 * 60 + 59) == "23:59"
expect show_in_full(24 * 60) == "0:00 (after midnight)"

test "a time that's shown reads back as the same time on the clock" (time: Time) {
  expect parse(show(time)) == time % minutes_a_day
}
