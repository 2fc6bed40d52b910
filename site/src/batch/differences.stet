// Says what has changed on a poster, by reading the old paper and the new one as a passenger would.
import ../rules/clock { Time }
import ../rules/departures { Departure }
import ../rules/lists { distinct }
import ../rules/poster { Poster }
import ../rules/timetable { Day }
import ../sheet/wording { Language }
import ./batch { Printed }

// A rerouted departure leaves at the same time as before, for other stops. One with changed marks
// has the same stops too.
data DayChange {
  added: List<Time>,
  removed: List<Time>,
  rerouted: List<Time>,
  changed_marks: List<Time> = [],
}

const most_times_listed = 4

spec fn DayChange.is_none(self) -> Bool {
  @added.is_empty() and @removed.is_empty() and @rerouted.is_empty() and @changed_marks.is_empty()
}

fn compare(before: Poster, now: Poster, day: Day) -> DayChange {
  // No change to the day's departures goes unmentioned, and none is made up.
  claim if before.is_legible() and now.is_legible() {
    result.is_none() == every departure: Departure {
      now.times_shown(departure, day) == before.times_shown(departure, day)
    }
  }

  // What's added is on the new paper, what's removed was on the old, and what's rerouted is both.
  claim if before.is_legible() and now.is_legible() {
    (every time in result.added + result.rerouted { has_gained(before, now, day, time) })
      and (every time in result.removed + result.rerouted { has_gained(now, before, day, time) })
  }

  // Marks have changed just where a departure has given way to one that differs in nothing else.
  claim if before.is_legible() and now.is_legible() {
    every time: Time {
      result.changed_marks.has(time) == any come: Departure {
        any gone: Departure {
          come.time == time
            and gone.time == time
            and come.onward == gone.onward
            and now.times_shown(come, day) > before.times_shown(come, day)
            and now.times_shown(gone, day) < before.times_shown(gone, day)
        }
      }
    }
  }

  change_between(before.read(day), now.read(day))
}

spec fn leaving_at(time: Time, departures: [Departure]) -> Int {
  departures.count(departure => departure.time == time)
}

// Some departure at this time, with just its stops and marks, is more often in `these`.
spec fn has_more_counting_marks(these: [Departure], those: [Departure], time: Time) -> Bool {
  any departure: Departure {
    departure.time == time and these.count_of(departure) > those.count_of(departure)
  }
}

// How many leave in the same minute as this one, for the same stops, whatever their marks.
spec fn going_like(one: Departure, departures: [Departure]) -> Int {
  departures.count(other => other.time == one.time and other.onward == one.onward)
}

// More of `these` leave at this time for some list of stops, whatever their marks.
spec fn has_more_ignoring_marks(these: [Departure], those: [Departure], time: Time) -> Bool {
  any one: Departure {
    one.time == time and going_like(one, these) > going_like(one, those)
  }
}

spec fn has_other_marks(old_ones: [Departure], new_ones: [Departure], time: Time) -> Bool {
  any come: Departure {
    any gone: Departure {
      come.time == time
        and gone.time == time
        and come.onward == gone.onward
        and new_ones.count_of(come) > old_ones.count_of(come)
        and new_ones.count_of(gone) < old_ones.count_of(gone)
    }
  }
}

fn change_between(old_ones: [Departure], new_ones: [Departure]) -> DayChange {
  claim result.is_none()
    == every departure: Departure { new_ones.count_of(departure) == old_ones.count_of(departure) }

  // A time is added or removed just as often as more or fewer trolleybuses leave in that minute.
  claim every time: Time {
    more = leaving_at(time, new_ones) - leaving_at(time, old_ones)
    result.added.count_of(time) == max(more, 0) and result.removed.count_of(time) == max(-more, 0)
  }

  claim every time: Time {
    result.changed_marks.has(time) == has_other_marks(old_ones, new_ones, time)
  }

  // Marks alone never make a departure added, removed or rerouted.
  claim every time in result.added + result.rerouted {
    has_more_ignoring_marks(new_ones, old_ones, time)
  }

  claim every time in result.removed + result.rerouted {
    has_more_ignoring_marks(old_ones, new_ones, time)
  }

  // These follow from the two above, but the prover can't find the departure that shows it, and the
  // proof of `compare` needs that one.
  claim every time in result.added + result.rerouted {
    has_more_counting_marks(new_ones, old_ones, time)
  }

  claim every time in result.removed + result.rerouted {
    has_more_counting_marks(old_ones, new_ones, time)
  }

  (come, gone) = come_and_gone(old_ones, new_ones)

  // If anything has come or gone, the first such departure shows that the two lists differ.
  prove if come.size > 0 { new_ones.count_of(come[0]) > old_ones.count_of(come[0]) }
  prove if gone.size > 0 { new_ones.count_of(gone[0]) < old_ones.count_of(gone[0]) }
  prove every one in come { new_ones.count_of(one) > old_ones.count_of(one) }
  prove every one in gone { new_ones.count_of(one) < old_ones.count_of(one) }

  sort_out(come, gone)
}

// The departures that only the new list has, and those that only the old one has.
fn come_and_gone(
  old_ones: [Departure],
  new_ones: [Departure],
) -> (List<Departure>, List<Departure>) {
  claim every one: Departure {
    more = new_ones.count_of(one) - old_ones.count_of(one)
    result.0.count_of(one) == max(more, 0) and result.1.count_of(one) == max(-more, 0)
  }

  claim every time: Time {
    leaving_at(time, new_ones) + leaving_at(time, result.1)
      == leaving_at(time, old_ones) + leaving_at(time, result.0)
  }

  claim every one: Departure {
    going_like(one, new_ones) + going_like(one, result.1)
      == going_like(one, old_ones) + going_like(one, result.0)
  }

  (come, gone) = (without(new_ones, old_ones), without(old_ones, new_ones))

  // The new ones are the old ones, with those that came and without those that went.
  prove is_permutation(new_ones + gone, old_ones + come)
  (come, gone)
}

spec fn is_in_both(time: Time, come: [Departure], gone: [Departure]) -> Bool {
  any one in come {
    any other in gone {
      one.time == time and other.time == time and one.onward == other.onward
    }
  }
}

// One that has both come and gone, apart from its marks, is the same trolleybus.
fn sort_out(come: [Departure], gone: [Departure]) -> DayChange {
  claim result.is_none() == (come.is_empty() and gone.is_empty())
  claim every time: Time {
    more = leaving_at(time, come) - leaving_at(time, gone)
    result.added.count_of(time) == max(more, 0) and result.removed.count_of(time) == max(-more, 0)
  }

  claim every time in result.added + result.rerouted { has_more_ignoring_marks(come, gone, time) }
  claim every time in result.removed + result.rerouted { has_more_ignoring_marks(gone, come, time) }
  claim every time: Time {
    result.changed_marks.has(time) == is_in_both(time, come, gone)
  }

  (plain_come, plain_gone) = (unmarked(come), unmarked(gone))
  (only_come, only_gone) = come_and_gone(plain_gone, plain_come)
  both = without(plain_come, only_come)

  // Each one that came or went is in just that list, or else in both.
  prove every one: Departure {
    both.has(one) == (plain_come.has(one) and plain_gone.has(one))
  }

  prove if plain_come.size > 0 { only_come.has(plain_come[0]) or both.has(plain_come[0]) }
  prove if plain_gone.size > 0 { only_gone.has(plain_gone[0]) or both.has(plain_gone[0]) }
  prove if only_come.size > 0 { plain_come.has(only_come[0]) }
  prove if only_gone.size > 0 { plain_gone.has(only_gone[0]) }

  // One that's in just one list outnumbers its like in the other.
  prove every one in only_come {
    plain_come.has(one) and going_like(one, come) > going_like(one, gone)
  }

  prove every one in only_gone {
    plain_gone.has(one) and going_like(one, gone) > going_like(one, come)
  }

  prove every one in only_come { has_more_ignoring_marks(come, gone, one.time) }
  prove every one in only_gone { has_more_ignoring_marks(gone, come, one.time) }

  // `both` has just the times at which the two lists have one for the same stops.
  prove every one in come {
    every other in gone {
      if one.time == other.time and one.onward == other.onward {
        both.has(Departure { ..one, marks: [] })
      }
    }
  }

  prove every time: Time {
    if is_in_both(time, come, gone) { leaving_at(time, both) > 0 }
  }

  prove every one in both { is_in_both(one.time, come, gone) }
  DayChange { ..pair_off(times_of(only_come), times_of(only_gone)), changed_marks: times_of(both) }
}

fn unmarked(departures: [Departure]) -> List<Departure> {
  claim result == departures.map(departure => Departure { ..departure, marks: [] })
  claim every time: Time { leaving_at(time, result) == leaving_at(time, departures) }
  claim every one: Departure {
    result.count_of(one) == if one.marks.is_empty() { going_like(one, departures) } else { 0 }
  }

  departures.map(departure => Departure { ..departure, marks: [] })
}

// A time that's both gained and lost is the same trolleybus, going another way.
fn pair_off(gained: [Time], lost: [Time]) -> DayChange {
  claim result.changed_marks.is_empty()
  claim result.is_none() == (gained.is_empty() and lost.is_empty())
  claim every time in result.added + result.rerouted { gained.has(time) }
  claim every time in result.removed + result.rerouted { lost.has(time) }
  claim every time: Time {
    result.rerouted.count_of(time) == min(gained.count_of(time), lost.count_of(time))
      and result.added.count_of(time) == max(gained.count_of(time) - lost.count_of(time), 0)
      and result.removed.count_of(time) == max(lost.count_of(time) - gained.count_of(time), 0)
  }

  added = without(gained, lost)
  DayChange { added, removed: without(lost, gained), rerouted: without(gained, added) }
}

fn times_of(departures: [Departure]) -> List<Time> {
  claim result.size == departures.size
  claim every time in result {
    any departure in departures { departure.time == time }
  }

  claim every time: Time { result.count_of(time) == leaving_at(time, departures) }

  departures.map(departure => departure.time)
}

// Each of `taken` cancels one item, since two trolleybuses may leave in the same minute.
fn without<T: Equal + Copy>(items: [T], taken: [T]) -> List<T> {
  claim every item: T {
    result.count_of(item) == max(items.count_of(item) - taken.count_of(item), 0)
  }

  var left = items.list()
  for item in taken {
    if left.find(item) is some(at) { left.remove(at) }
  }

  left
}

// The departures that the old paper doesn't have.
pub fn fresh(before: Poster, now: Poster) -> Set<(Day, Time)> {
  claim if before.is_legible() and now.is_legible() {
    every day: Day {
      every time: Time {
        result.has((day, time)) == has_gained(before, now, day, time)
      }
    }
  }

  week = Day.all.map(day => times_gained(before, now, day))
  pairs = Day.all.flat_map(day => week[Int(day)].map(time => (day, time)))
  prove every day: Day {
    every time: Time { pairs.has((day, time)) == week[Int(day)].has(time) }
  }

  Set.of(pairs)
}

pub spec fn has_gained(before: Poster, now: Poster, day: Day, time: Time) -> Bool {
  any departure: Departure {
    departure.time == time and now.times_shown(departure, day) > before.times_shown(departure, day)
  }
}

fn times_gained(before: Poster, now: Poster, day: Day) -> List<Time> {
  claim if before.is_legible() and now.is_legible() {
    every time: Time { result.has(time) == has_gained(before, now, day, time) }
  }

  come = without(now.read(day), before.read(day))
  prove if before.is_legible() and now.is_legible() {
    every departure: Departure {
      come.has(departure) == (now.times_shown(departure, day) > before.times_shown(departure, day))
    }
  }

  come.map(departure => departure.time)
}

pub fn describe(before: Printed, now: Printed) -> List<Text> {
  var lines = List<Text>()
  changes = Day.all.map(day => compare(before.poster, now.poster, day))
  for change in distinct(changes) {
    parts = [
      ("added", change.added),
      ("removed", change.removed),
      ("rerouted", change.rerouted),
      ("changed marks at", change.changed_marks),
    ]
      .filter(part => not part.1.is_empty())
      .map(((verb, times)) => "{verb} {list_times(times)}")
    days = Day.all.filter(day => changes[Int(day)] == change)
    if not parts.is_empty() {
      lines.push("{Language.english.days(days)}: {parts.join("; ")}.")
    }
  }

  for mark in reworded(before.poster, now.poster) { lines.push("Note {mark} has been reworded.") }
  if before.poster.notices != now.poster.notices { lines.push("The “All” notes have changed.") }

  if stop_list(before.poster) != stop_list(now.poster) {
    lines.push("The list of stops has changed.")
  } else if before.poster.rides != now.poster.rides {
    lines.push("The ride times have changed.")
  }

  if before.heading != now.heading {
    lines.push("The line's number, operator or language has changed.")
  }

  if lines.is_empty() and before != now { lines.push("The footnotes or depots have changed.") }
  lines
}

// The marks that both papers explain, in different words.
fn reworded(before: Poster, now: Poster) -> List<Text> {
  claim every mark: Text {
    result.has(mark) == any note in now.notes {
      any earlier in before.notes {
        note.mark == mark and earlier.mark == mark and earlier.words != note.words
      }
    }
  }

  now.notes
    .filter(note => before.notes.any(it => it.mark == note.mark and it.words != note.words))
    .map(note => note.mark)
}

fn stop_list(poster: Poster) -> (List<Text>, List<Text>) { (poster.earlier, poster.usual) }

fn list_times(times: [Time]) -> Text {
  listed = times.first_items(most_times_listed).map(clock.show_in_full).join(", ")
  if times.size <= most_times_listed { return listed }
  "{listed} and {times.size - most_times_listed} more"
}
