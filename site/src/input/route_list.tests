import ../testing/pastes { north_route, routes_in }

test "a route can be pasted from a spreadsheet" {
  expect routes_in("Směr\tLesná\n1\tLíšeň, hřbitov\tU\u{a0}Pošty\t\t")
    == ["Lesná/1: Líšeň, hřbitov|U Pošty"]
}

test "a depot may be named before its routes, but a route has to call there" {
  expect read("Depot: S\n" + north_route).depots == ["S"]
  expect routes_in("Depot: š\n" + north_route)[1]
    == "line 1: No route calls at “š”. Did you mean “S”?"
}

test "a route with a mistake is explained, and left out" {
  (line, message) = each(
    ("A: P > Q", "There's already a route A."),
    ("B: P", "A route needs at least two stops, with > between them."),
    ("B: P > P", "“P” comes twice in a row."),
    ("B: ... Q", "Name a stop before the dots."),
    ("B: P > Q ...", "Name a stop after the dots."),
    ("B: R ... P", "No route above links “R” with “P”, so the dots can't be filled in."),
    ("So: P > Q", "“So” would be read as a day or a time. Give the route another code."),
    (
      "P > Q",
      "Begin with a one-word code and a colon, as in “A: Nádraží > Divadlo” or “Direction: Lesná”.",
    ),
  )

  expect routes_in(north_route + line) == ["North/A: P|Q|R|S", "line 3: {message}"]
}

test "a route needs a direction" {
  expect routes_in("A: P > Q") == ["line 1: Put a line such as “Direction: Lesná” above route A."]
}
