// Dots never stand for stops that the trolleybus doesn't call at. This test draws a line with some
// one-way streets, and a variant that follows a stretch of it under any of the headings.
import ./input/route_list

type Street = two_way | one_way | stop_only_outward
type Streets = List<Street> where 1 <= it.size <= 5

// The stops between two squares, as they are driven. A street joins each square to the next.
fn stretch(streets: Streets, from: Int, to: Int, is_outward: Bool) -> List<Text> {
  var stops: List<Text> = ["Square {from}"]
  for at in from..to {
    match (streets[at], is_outward) {
      (:one_way, false) => stops.push("Back street {at}")
      (:stop_only_outward, false) => {}
      else => stops.push("Street {at}")
    }

    stops.push("Square {at + 1}")
  }

  if is_outward { stops } else { stops.reversed() }
}

test "dots give the stops that are driven, or the clerk is told that there are two ways" (
  streets: Streets,
  picks: (u8, u8),
  is_outward: Bool,
  has_own_direction: Bool,
) {
  from = Int(picks.0) % streets.size
  to = from + 1 + Int(picks.1) % (streets.size - from)
  driven = stretch(streets, from, to, is_outward)
  direction = if has_own_direction { "Depot" } else if is_outward { "Out" } else { "Back" }
  list = route_list.read("""
    Direction: Out
    A: {stretch(streets, 0, streets.size, is_outward: true).join(" > ")}
    Direction: Back
    B: {stretch(streets, 0, streets.size, is_outward: false).join(" > ")}
    Direction: {direction}
    V: {driven[0]} ... {driven[driven.size - 1]}
    """)

  if list.mistakes.is_empty() {
    expect list.variants[2].stops == driven
  } else {
    expect has_own_direction and streets[from..to].any(street => street != :two_way)
  }
}
