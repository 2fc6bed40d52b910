// Joins the three pasted texts into a timetable.
import ../rules/clock { DayStart }
import ../rules/timetable { Day, Leg, Route, Timetable, Trip, times_along }
import ./day_words { plural }
import ./pieces { Mistake }
import ./route_list { Variant }
import ./running_times { RunningTimes }
import ./trip_list { TripList }

pub table Part  | title: Str {
  trips         | "Start times"
  routes        | "Routes"
  running_times | "Running times"
}

pub data Source {
  trips: Text = "",
  routes: Text = "",
  running_times: Text = "",
  day_start: DayStart = 3,
}

pub fn Source.text_of(self, part: Part) -> edit Text {
  match part {
    :trips => @trips
    :routes => @routes
    :running_times => @running_times
  }
}

// If there are mistakes, the timetable has only what could be read, and isn't fit to print.
pub data Reading { timetable: Timetable, mistakes: List<(Part, Mistake)> }

pub fn Source.read(self) -> Reading {
  list = route_list.read(@routes)
  table = running_times.read(@running_times, list, @day_start)
  starts = trip_list.read(@trips, list.variants.map(variant => variant.code), @day_start)

  var routes = List<Route>(), untimed = List<(Part, Mistake)>()
  for variant in list.variants {
    trips = time_trips(variant, starts, table, edit untimed)
    routes.push(Route {
      code: variant.code,
      direction: variant.direction,
      stops: variant.stops,
      trips,
    })
  }

  // One mistake often causes others further on, and those would only bury it.
  mistakes = if not list.mistakes.is_empty() {
    in_part(:routes, list.mistakes)
  } else if not table.mistakes.is_empty() {
    in_part(:trips, starts.mistakes) + in_part(:running_times, table.mistakes)
  } else {
    in_part(:trips, starts.mistakes) + untimed
  }

  Reading { timetable: Timetable { routes, depots: list.depots }, mistakes }
}

fn in_part(part: Part, mistakes: [Mistake]) -> List<(Part, Mistake)> {
  mistakes.map(mistake => (part, mistake))
}

fn time_trips(
  variant: Variant,
  list: TripList,
  table: RunningTimes,
  edit mistakes: List<(Part, Mistake)>,
) -> List<Trip> {
  var trips = List<Trip>()
  for day in Day.all {
    starts = list.starts.filter((start, _) => start.code == variant.code and start.day == day)
    if starts.is_empty() { continue }
    legs = legs_of(variant, day, table) catch missing {
      mistakes.push_unique((:running_times, missing))
      continue
    }

    for start, word in starts {
      match times_along(legs, start.time) {
        some(times) => trips.push(Trip { day, times, source_line: word.line })
        none => mistakes.push_unique(
          (:trips, word.mistake("This trip would run past a second midnight."))
        )
      }
    }
  }

  trips
}

fn legs_of(variant: Variant, day: Day, table: RunningTimes) -> List<Leg> {
  var legs = List<Leg>()
  for at in 1..variant.stops.size {
    (from, to) = (variant.stops[at - 1], variant.stops[at])
    leg = table.leg(from, to, day) else {
      is_listed = Day.all.any(other => table.leg(from, to, other) is not none)
      when = if is_listed { " on {plural(day)}" } else { "" }
      fail Mistake { piece: none, message: "There's no running time for “{from} > {to}”{when}." }
    }

    legs.push(leg)
  }

  legs
}
