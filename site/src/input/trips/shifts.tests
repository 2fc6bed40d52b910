test "every minute from 0 to 59 is read, with a plus or any of the minus signs" {
  minutes = each(0..60)
  expect parse("+{minutes}") == minutes and parse("+{minutes.zero_pad(2)}") == minutes
  for minus in ["-", "–", "−"] { expect parse("{minus}{minutes}") == -minutes }
}

test "nothing else is a shift" {
  word =
    each("", "3", "+", "+60", "−60", "+1.5", "+3P", "+0:03", "+-3", "--3", "+99999999999999999999")
  expect parse(word) is none
}
