// Dots never stand for stops that the trolleybus doesn't call at.
import test_tabs { css }
import ../testing/pastes { north_route, routes_in }
import ../testing/sample_lines { spur_line, spur_routes }
import ../testing/steps { open_line, paste, poster_at, poster_text, refusals }
import ./route_list

test "dots are filled in from a route above, or backward from the other direction's" {
  expect routes_in(north_route + "B: Q ... S > T\nDirection: South\nC: S … P\nD: R > ... > P") == [
    "North/A: P|Q|R|S",
    "North/B: Q|R|S|T",
    "South/C: S|R|Q|P",
    "South/D: R|Q|P",
  ]
}

test "dots follow their own direction, where the way back is different" {
  routes = "Direction: North\nA: P > Q > S\nDirection: South\nB: S > R > P\nC: S ... P"
  expect routes_in(routes)[2] == "South/C: S|R|P"
}

const looped = "Direction: North\nA: P > Q > R > S > Q > T > S > U\n"

test "dots are refused where their route has more than one way, even if a later route has one" {
  (from, to) = each(("P", "Q"), ("Q", "S"))
  expect routes_in(looped + "B: P > Q > S\nC: {from} ... {to}")[2..] == [
    "line 4: The route that these dots would follow has more than one way from “{from}” to “{to}”, so write the stops out.",
  ]
}

test "a loop is harmless where the dots have one way, or follow an earlier route" {
  expect routes_in(looped + "B: Q ... Q\nC: R ... T")[1..]
    == ["North/B: Q|R|S|Q", "North/C: R|S|Q|T"]
  expect routes_in("Direction: North\nB: P > X > Q\n{looped}C: P ... Q")[2..] == ["North/C: P|X|Q"]
}

test "dots in a third direction are refused where the other two go different ways" {
  routes = "Direction: North\nA: P > Q > S\nDirection: South\nB: S > R > P\nDirection: Depot\n"
  expect routes_in(routes + "V: P ... S > Depot")[2]
    == "line 6: The routes above go different ways between “P” and “S”, so write the stops out."
}

// The next tests draw a line with one-way streets or with loops, and a variant that follows a
// stretch of it under any heading.

type Street = two_way | one_way | stop_only_outward
type Streets = List<Street> where 1 <= it.size <= 5

// The stops between two squares, as they are driven. A street joins each square to the next.
fn stretch(streets: Streets, from: Int, to: Int, is_outward: Bool) -> List<Text> {
  var stops: List<Text> = ["Square {from}"]
  for at in from..to {
    match (streets[at], is_outward) {
      (:one_way, false) => stops.push("Back street {at}")
      (:stop_only_outward, false) => {}
      else => stops.push("Street {at}")
    }

    stops.push("Square {at + 1}")
  }

  if is_outward { stops } else { stops.reversed() }
}

test "dots give the stops that are driven, or the clerk is told that there are two ways" (
  streets: Streets,
  picks: (u8, u8),
  is_outward: Bool,
  has_own_direction: Bool,
) {
  from = Int(picks.0) % streets.size
  to = from + 1 + Int(picks.1) % (streets.size - from)
  driven = stretch(streets, from, to, is_outward)
  direction = if has_own_direction { "Depot" } else if is_outward { "Out" } else { "Back" }
  list = route_list.read("""
    Direction: Out
    A: {stretch(streets, 0, streets.size, is_outward: true).join(" > ")}
    Direction: Back
    B: {stretch(streets, 0, streets.size, is_outward: false).join(" > ")}
    Direction: {direction}
    V: {driven[0]} ... {driven[driven.size - 1]}
    """)

  if list.mistakes.is_empty() {
    expect list.variants[2].stops == driven
  } else {
    expect has_own_direction and streets[from..to].any(street => street != :two_way)
  }
}

// There are few squares, so that a route often passes one again.
type Square = Int where 0 <= it < 4
type Squares = List<Square> where 1 <= it.size <= 7

fn route_through(squares: Squares) -> List<Text> {
  var stops: List<Text> = ["Terminus"]
  for square in squares {
    if stops.last() != "Square {square}" { stops.push("Square {square}") }
  }

  stops + ["Terminus"]
}

// Each piece of the route that a trolleybus could drive.
fn stretches_of(route: [Text]) -> List<List<Text>> {
  var found = List<List<Text>>()
  for from in 0..route.size {
    for to in from + 1..route.size { found.push(route[from..to + 1].list()) }
  }

  found
}

test "on a route with loops, dots give the stretch that's driven, unless another has its ends" (
  squares: Squares,
  is_outward: Bool,
  has_stops_around: Bool,
) {
  route = route_through(squares)
  heading =
    "Direction: Out\nA: {route.join(" > ")}\nDirection: {if is_outward { "Out" } else { "Back" }}"
  (before, after) = if has_stops_around { ("Garage > ", " > Yard") } else { ("", "") }
  stretches = stretches_of(if is_outward { route } else { route.reversed() })
  for driven in stretches {
    (from, to) = (driven[0], driven[driven.size - 1])
    list = route_list.read("{heading}\nV: {before}{from} ... {to}{after}")
    if stretches.any(other => other != driven and other.first() == from and other.last() == to) {
      expect list.codes() == ["A"]
      expect list.mistakes.map(it => (Int(it.piece?.line else 0), it.piece?.text)) == [(4, to)]
    } else {
      expect list.mistakes.is_empty()
      expect list.variants[1].stops.join(" > ") == "{before}{driven.join(" > ")}{after}"
    }
  }
}

test "in a third direction, dots never skip a loop that's driven, or add one" (
  out: Squares,
  back: Squares,
) {
  route = route_through(out)
  for driven in stretches_of(route) {
    list = route_list.read("""
      Direction: Out
      A: {route.join(" > ")}
      Direction: Back
      B: {route_through(back).join(" > ")}
      Direction: Depot
      V: {driven[0]} ... {driven[driven.size - 1]}
      """)

    if list.mistakes.is_empty() { expect list.variants[2].stops == driven }
  }
}

test "dots with more than one way are listed at their line, and stop the printing" with test_tabs {
  set_time_limit(120s)
  tab = open_line(spur_line("Daily A 7:00\nDaily S 9:00"))
  for route in [
    "S: Cedr > Buk ... Dub",
    "S: Buk ... Dub",
    "S: Akát ... Buk",
    "Direction: Akát\nS: Dub > Buk > Cedr > Buk ... Akát",
  ] {
    paste(tab, "Routes", "{spur_routes}\n{route}")
    expect tab.has_text(css(".verdict"), "so write the stops out")
    expect refusals(tab) == ["Routes, line {2 + route.lines().size}"]
  }
}

test "dots with one way follow it, though the route passes a stop twice" with test_tabs {
  tab = open_line(spur_line("Daily S 9:00", more_routes: "S: Cedr ... Dub"))
  expect tab.texts(css(".verdict")) == ["No mistakes. 2 routes and 2 posters."]
  expect poster_at(tab, "Cedr") == "Every day|9 00"
  expect poster_at(tab, "Buk") == "Every day|9 03"

  paste(tab, "Routes", "{spur_routes}\nDirection: Akát\nS: Dub ... Akát")
  expect tab.texts(css(".verdict")) == ["No mistakes. 2 routes and 3 posters."]
  for (stop, row) in [("Dub", "9 00"), ("Buk", "9 04 10C"), ("Cedr", "9 07")] {
    tab.type("Poster", "{stop} → Akát")
    expect poster_text(tab).filter(it => it.starts_with("9")) == [row]
  }

  paste(tab, "Routes", "Direction: Dub\nA: Akát > Buk > Cedr > Dub > Akát\nS: Akát ... Cedr")
  expect tab.texts(css(".verdict")) == ["No mistakes. 2 routes and 2 posters."]
  expect poster_at(tab, "Akát") == "Every day|9 00"
  expect poster_at(tab, "Buk") == "Every day|9 02"
}
