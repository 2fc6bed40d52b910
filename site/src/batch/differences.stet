// Says what has changed on a poster, by reading the old paper and the new one as a passenger would.
import ../rules/clock { Time }
import ../rules/lists { distinct }
import ../rules/poster { Poster }
import ../rules/timetable { Day }
import ../sheet/wording { Language }
import ./batch { Printed }

// A rerouted departure leaves at the same time as before, for other stops.
data DayChange { added: List<Time>, removed: List<Time>, rerouted: List<Time> }

const most_times_listed = 4

fn compare(before: Poster, now: Poster, day: Day) -> DayChange {
  (old_ones, new_ones) = (before.read(day), now.read(day))
  gained = without(new_ones, old_ones).map(departure => departure.time)
  lost = without(old_ones, new_ones).map(departure => departure.time)
  added = without(gained, lost)
  DayChange { added, removed: without(lost, gained), rerouted: without(gained, added) }
}

// Each of `taken` cancels one item, since two trolleybuses may leave in the same minute.
fn without<T: Equal + Copy>(items: [T], taken: [T]) -> List<T> {
  var left = items.list()
  for item in taken {
    if left.find(item) is some(at) { left.remove(at) }
  }

  left
}

// The departures that the old paper doesn't have.
pub fn fresh(before: Poster, now: Poster) -> Set<(Day, Time)> {
  Set.of(
    Day.all.flat_map(day => without(now.read(day), before.read(day)).map(it => (day, it.time)))
  )
}

pub fn describe(before: Printed, now: Printed) -> List<Text> {
  var lines = List<Text>()
  changes = Day.all.map(day => compare(before.poster, now.poster, day))
  for change in distinct(changes) {
    parts = [("added", change.added), ("removed", change.removed), ("rerouted", change.rerouted)]
      .filter(part => not part.1.is_empty())
      .map(((verb, times)) => "{verb} {list_times(times)}")
    days = Day.all.filter(day => changes[Int(day)] == change)
    if not parts.is_empty() {
      lines.push("{Language.english.days(days)}: {parts.join("; ")}.")
    }
  }

  if stop_list(before.poster) != stop_list(now.poster) {
    lines.push("The list of stops has changed.")
  } else if before.poster.rides != now.poster.rides {
    lines.push("The ride times have changed.")
  }

  if before.heading != now.heading {
    lines.push("The line's number, operator or language has changed.")
  }

  if lines.is_empty() and before != now { lines.push("The footnotes or depots have changed.") }
  lines
}

fn stop_list(poster: Poster) -> (List<Text>, List<Text>) { (poster.earlier, poster.usual) }

fn list_times(times: [Time]) -> Text {
  listed = times.first_items(most_times_listed).map(clock.show_in_full).join(", ")
  if times.size <= most_times_listed { return listed }
  "{listed} and {times.size - most_times_listed} more"
}
