fn summary(text: Str) -> List<Text> {
  list = read(text)
  list.variants.map(it => "{it.direction}/{it.code}: {it.stops.join("|")}")
    + list.mistakes.map(it => "line {it.piece?.line else 0}: {it.message}")
}

const main_route = "Direction: North\nA: P > Q > R > S\n"

test "dots are filled in from the main route, or backward from the other direction's" {
  expect summary(main_route + "B: Q ... S > T\nDirection: South\nC: S … P\nD: R > ... > P") == [
    "North/A: P|Q|R|S",
    "North/B: Q|R|S|T",
    "South/C: S|R|Q|P",
    "South/D: R|Q|P",
  ]
}

test "a route can be pasted from a spreadsheet" {
  expect summary("Směr\tLesná\n1\tLíšeň, hřbitov\tU\u{a0}Pošty\t\t")
    == ["Lesná/1: Líšeň, hřbitov|U Pošty"]
}

test "a depot may be named before its routes, but one has to call there" {
  expect read("Depot: S\n" + main_route).depots == ["S"]
  expect summary("Depot: š\n" + main_route)[1] == "line 1: No route calls at “š”. Did you mean “S”?"
}

test "a route with a mistake is explained, and left out" {
  (line, message) = each(
    ("A: P > Q", "There's already a route A."),
    ("B: P", "A route needs at least two stops, with > between them."),
    ("B: P > P", "“P” comes twice in a row."),
    ("B: ... Q", "Name a stop before the dots."),
    ("B: P > Q ...", "Name a stop after the dots."),
    ("B: R ... P", "No route above links “R” with “P”, so the dots can't be filled in."),
    ("So: P > Q", "“So” would be read as a day or a time. Give the route another code."),
    (
      "P > Q",
      "Begin with a one-word code and a colon, as in “A: Nádraží > Divadlo” or “Direction: Lesná”.",
    ),
  )

  expect summary(main_route + line) == ["North/A: P|Q|R|S", "line 3: {message}"]
}

test "a route needs a direction" {
  expect summary("A: P > Q") == ["line 1: Put a line such as “Direction: Lesná” above route A."]
}

test "dots follow their own direction, where the way back is different" {
  routes = "Direction: North\nA: P > Q > S\nDirection: South\nB: S > R > P\nC: S ... P"
  expect summary(routes)[2] == "South/C: S|R|P"
}

const looped = "Direction: North\nA: P > Q > R > S > Q > T > S > U\n"

test "dots are refused where their route has more than one way, even if a later route has one" {
  (from, to) = each(("P", "Q"), ("Q", "S"))
  expect summary(looped + "B: P > Q > S\nC: {from} ... {to}")[2..] == [
    "line 4: The route that these dots would follow has more than one way from “{from}” to “{to}”, so write the stops out.",
  ]
}

test "a loop is harmless where the dots have one way, or follow an earlier route" {
  expect summary(looped + "B: Q ... Q\nC: R ... T")[1..] == ["North/B: Q|R|S|Q", "North/C: R|S|Q|T"]
  expect summary("Direction: North\nB: P > X > Q\n{looped}C: P ... Q")[2..] == ["North/C: P|X|Q"]
}

test "dots in a third direction are refused where the other two go different ways" {
  routes = "Direction: North\nA: P > Q > S\nDirection: South\nB: S > R > P\nDirection: Depot\n"
  expect summary(routes + "V: P ... S > Depot")[2]
    == "line 6: The routes above go different ways between “P” and “S”, so write the stops out."
}
