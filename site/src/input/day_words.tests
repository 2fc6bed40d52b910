fn read_days(line: Str) -> (List<Day>, List<Text>) {
  (named, rest) = take_day_types(Piece { text: line, line: 1, start: 0 })
  (days_meant(named, []), rest.map(word => word.text))
}

test "day types are found anywhere, in English or Czech, and each counts once" {
  expect read_days("Workdays:") == ([:school_day, :school_holiday], [])
  expect read_days("A 7:35 school days") == ([:school_day], ["A", "7:35"])
  expect read_days("NEDĚLE, Prázdniny, ne") == ([:school_holiday, :sunday], [])
  expect read_days("Holidays") == ([], ["Holidays"])
}

test "every word for a day type means just its own days" {
  (words, days) = each(
    ("Daily, Every day, Denně", "school_day school_holiday saturday sunday"),
    (
      "Workday, Workdays, Mon-Fri, PD, Po-Pá, Pracovní den, Pracovní dny",
      "school_day school_holiday",
    ),
    ("School day, School days, Školní den, Školní dny", "school_day"),
    ("School holiday, School holidays, Prázdniny", "school_holiday"),
    ("Weekend, Weekends, Víkend", "saturday sunday"),
    ("Saturday, Saturdays, Sat, Sobota, So", "saturday"),
    ("Sunday, Sundays, Sun, Neděle, Ne", "sunday"),
  )

  for word in words.split_text(", ") {
    (meant, rest) = read_days(word)
    expect meant.map(day => day.name).join(" ") == days and rest.is_empty()
  }
}
