// Dots never stand for stops that the trolleybus doesn't call at. These tests draw a line with
// one-way streets or with loops, and a variant that follows a stretch of it under any heading.
import ./input/route_list

type Street = two_way | one_way | stop_only_outward
type Streets = List<Street> where 1 <= it.size <= 5

// The stops between two squares, as they are driven. A street joins each square to the next.
fn stretch(streets: Streets, from: Int, to: Int, is_outward: Bool) -> List<Text> {
  var stops: List<Text> = ["Square {from}"]
  for at in from..to {
    match (streets[at], is_outward) {
      (:one_way, false) => stops.push("Back street {at}")
      (:stop_only_outward, false) => {}
      else => stops.push("Street {at}")
    }

    stops.push("Square {at + 1}")
  }

  if is_outward { stops } else { stops.reversed() }
}

test "dots give the stops that are driven, or the clerk is told that there are two ways" (
  streets: Streets,
  picks: (u8, u8),
  is_outward: Bool,
  has_own_direction: Bool,
) {
  from = Int(picks.0) % streets.size
  to = from + 1 + Int(picks.1) % (streets.size - from)
  driven = stretch(streets, from, to, is_outward)
  direction = if has_own_direction { "Depot" } else if is_outward { "Out" } else { "Back" }
  list = route_list.read("""
    Direction: Out
    A: {stretch(streets, 0, streets.size, is_outward: true).join(" > ")}
    Direction: Back
    B: {stretch(streets, 0, streets.size, is_outward: false).join(" > ")}
    Direction: {direction}
    V: {driven[0]} ... {driven[driven.size - 1]}
    """)

  if list.mistakes.is_empty() {
    expect list.variants[2].stops == driven
  } else {
    expect has_own_direction and streets[from..to].any(street => street != :two_way)
  }
}

// There are few squares, so that a route often passes one again.
type Square = Int where 0 <= it < 4
type Squares = List<Square> where 1 <= it.size <= 7

fn route_through(squares: Squares) -> List<Text> {
  var stops: List<Text> = ["Terminus"]
  for square in squares {
    if stops.last() != "Square {square}" { stops.push("Square {square}") }
  }

  stops + ["Terminus"]
}

// Each piece of the route that a trolleybus could drive.
fn stretches_of(route: [Text]) -> List<List<Text>> {
  var found = List<List<Text>>()
  for from in 0..route.size {
    for to in from + 1..route.size { found.push(route[from..to + 1].list()) }
  }

  found
}

test "on a route with loops, dots give the stretch that's driven, unless another has its ends" (
  squares: Squares,
  is_outward: Bool,
  has_stops_around: Bool,
) {
  route = route_through(squares)
  heading =
    "Direction: Out\nA: {route.join(" > ")}\nDirection: {if is_outward { "Out" } else { "Back" }}"
  (before, after) = if has_stops_around { ("Garage > ", " > Yard") } else { ("", "") }
  stretches = stretches_of(if is_outward { route } else { route.reversed() })
  for driven in stretches {
    (from, to) = (driven[0], driven[driven.size - 1])
    list = route_list.read("{heading}\nV: {before}{from} ... {to}{after}")
    if stretches.any(other => other != driven and other.first() == from and other.last() == to) {
      expect list.codes() == ["A"]
      expect list.mistakes.map(it => (Int(it.piece?.line else 0), it.piece?.text)) == [(4, to)]
    } else {
      expect list.mistakes.is_empty()
      expect list.variants[1].stops.join(" > ") == "{before}{driven.join(" > ")}{after}"
    }
  }
}

test "in a third direction, dots never skip a loop that's driven, or add one" (
  out: Squares,
  back: Squares,
) {
  route = route_through(out)
  for driven in stretches_of(route) {
    list = route_list.read("""
      Direction: Out
      A: {route.join(" > ")}
      Direction: Back
      B: {route_through(back).join(" > ")}
      Direction: Depot
      V: {driven[0]} ... {driven[driven.size - 1]}
      """)

    if list.mistakes.is_empty() { expect list.variants[2].stops == driven }
  }
}
