// Turns a route's starts into trips, which have a time at each stop.
import ../rules/clock { Time }
import ../rules/timetable { Day, Leg, Trip, times_along }
import ./day_words { plural }
import ./pieces { Mistake }
import ./route_list { Variant }
import ./running_times { RunningTimes }
import ./source { Part }
import ./trip_list { Start, TripList }

pub spec fn setting_off(trips: [Trip], day: Day, time: Time) -> Int {
  trips.count(trip => trip.day == day and trip.times.get(0) == time)
}

pub spec fn has_each_start_once(trips: [Trip], code: Text, starts: TripList) -> Bool {
  every start, _ in starts.starts {
    start.code != code or setting_off(trips, start.day, start.time) == 1
  }
}

// Each trip was written, with just the marks that it has.
pub spec fn has_only_its_starts(trips: [Trip], code: Text, starts: TripList) -> Bool {
  every trip in trips {
    trip.times.size > 0
      and starts.starts.get(Start { code, day: trip.day, time: trip.times[0] }) is some(written)
      and trip.marks == written.marks
  }
}

pub spec fn are_timed_by(table: RunningTimes, trips: [Trip], stops: [Text]) -> Bool {
  every trip in trips { is_timed_by(table, trip.times, stops, trip.day) }
}

// Each ride takes the time that's listed for its two stops, on this day, as it sets off.
spec fn is_timed_by(table: RunningTimes, times: [Time], stops: [Text], day: Day) -> Bool {
  times.size == stops.size and every at in 1..stops.size {
    table.leg(stops[at - 1], stops[at], day) is some(leg)
      and times[at] == times[at - 1] + leg.minutes_at(times[at - 1])
  }
}

// A running time is missing, or else the trip would outlast its service day.
pub spec fn has_untimed_start(variant: Variant, starts: TripList, table: RunningTimes) -> Bool {
  any start, _ in starts.starts {
    start.code == variant.code and every times: List<Time> {
      not (is_timed_by(table, times, variant.stops, start.day) and times.get(0) == start.time)
    }
  }
}

pub spec fn stay_after_their_starts(trips: [Trip]) -> Bool {
  every trip in trips {
    every time in trip.times { time >= trip.times[0] }
  }
}

// A start that can't be timed gives a mistake in place of a trip.
pub fn time_trips(
  variant: Variant,
  list: TripList,
  table: RunningTimes,
  edit mistakes: List<(Part, Mistake)>,
) -> List<Trip> {
  proved require variant.stops.size > 0
  claim has_only_its_starts(result, variant.code, list)
  claim are_timed_by(table, result, variant.stops)
  claim stay_after_their_starts(result)
  claim mistakes.size >= old mistakes.size
  claim mistakes.size == old mistakes.size or has_untimed_start(variant, list, table)
  claim if mistakes.is_empty() { has_each_start_once(result, variant.code, list) }

  var trips = List<Trip>()
  for day in Day.all {
    trips.append(trips_on(day, variant, list, table, edit mistakes))
  }

  trips
}

fn trips_on(
  day: Day,
  variant: Variant,
  list: TripList,
  table: RunningTimes,
  edit mistakes: List<(Part, Mistake)>,
) -> List<Trip> {
  proved require variant.stops.size > 0
  claim every trip in result { trip.day == day }
  claim has_only_its_starts(result, variant.code, list)
  claim are_timed_by(table, result, variant.stops)
  claim stay_after_their_starts(result)
  claim mistakes.size >= old mistakes.size
  claim mistakes.size == old mistakes.size or has_untimed_start(variant, list, table)
  claim if mistakes.is_empty() {
    every start, _ in list.starts {
      start.code != variant.code or start.day != day or setting_off(result, day, start.time) == 1
    }
  }

  starts = list.starts.filter((start, _) => start.code == variant.code and start.day == day)
  if starts.is_empty() { return [] }
  legs = legs_of(variant, day, table) catch missing {
    mistakes.push_unique((:running_times, missing))
    return []
  }

  var trips = List<Trip>()
  for start, written in starts {
    invariant every other, _ in starts {
      setting_off(trips, day, other.time) == Int(not _rest.has(other)) or not mistakes.is_empty()
    }

    word = written.word
    match times_along(legs, start.time) {
      some(times) => trips.push(Trip { day, times, marks: written.marks, source_line: word.line })
      none =>
        mistakes.push_unique((:trips, word.mistake("This trip would run past a second midnight.")))
    }
  }

  trips
}

fn legs_of(variant: Variant, day: Day, table: RunningTimes) -> List<Leg> {
  proved require variant.stops.size > 0
  claim fails == any at in 1..variant.stops.size {
    table.leg(variant.stops[at - 1], variant.stops[at], day) is none
  }

  claim if succeeds {
    result.size == variant.stops.size - 1 and every at, leg in result {
      table.leg(variant.stops[at], variant.stops[at + 1], day) == leg
    }
  }

  var legs = List<Leg>()
  for at in 1..variant.stops.size {
    (from, to) = (variant.stops[at - 1], variant.stops[at])
    leg = table.leg(from, to, day) else {
      is_listed = Day.all.any(other => table.leg(from, to, other) is not none)
      when = if is_listed { " on {plural(day)}" } else { "" }
      fail Mistake { piece: none, message: "There's no running time for “{from} > {to}”{when}." }
    }

    legs.push(leg)
  }

  legs
}
