fn read_days(line: Str) -> (List<Day>, List<Text>) {
  (named, rest) = take_day_types(pieces.lines_of(line)[0])
  (days_meant(named, []), rest.map(word => word.text))
}

test "day types are found anywhere, in English or Czech, and each counts once" {
  expect read_days("Workdays:") == ([:school_day, :school_holiday], [])
  expect read_days("A 7:35 school days") == ([:school_day], ["A", "7:35"])
  expect read_days("NEDĚLE, Prázdniny, ne") == ([:school_holiday, :sunday], [])
  expect read_days("Holidays") == ([], ["Holidays"])
}
