// Joins the four pasted texts into a timetable.
import ../rules/clock { DayStart }
import ../rules/timetable { Route, Timetable, Trip }
import ./marking { are_all_shown }
import ./note_list { NoteList }
import ./pieces { Mistake }
import ./route_list { RouteList, are_well_formed }
import ./running_times { RunningTimes }
import ./timing {
  are_timed_by, has_each_start_once, has_only_its_starts, has_untimed_start, setting_off,
  stay_after_their_starts, time_trips,
}
import ./trip_list { Start, TripList }

pub table Part  | title: Str {
  trips         | "Start times"
  routes        | "Routes"
  running_times | "Running times"
  notes         | "Notes"
}

pub data Source {
  trips: Text = "",
  routes: Text = "",
  running_times: Text = "",
  notes: Text = "",
  day_start: DayStart = 3,
}

pub fn Source.text_of(self, part: Part) -> edit Text {
  match part {
    :trips => @trips
    :routes => @routes
    :running_times => @running_times
    :notes => @notes
  }
}

// If there are mistakes, the timetable has only what could be read, and isn't fit to print.
pub data Reading { timetable: Timetable, mistakes: List<(Part, Mistake)> }

pub fn Source.read(self) -> Reading {
  claim if route_list.read(@routes) returns list {
    if running_times.read(@running_times, list, @day_start) returns table {
      if trip_list.read(@trips, list.codes(), @day_start) returns starts {
        if note_list.read(@notes, list) returns noted {
          result.accounts_for(list, table, starts, noted)
        }
      }
    }
  }

  // Whatever was pasted, no trip is at any stop before its service day has begun.
  claim every route in result.timetable.routes { none_is_before(@day_start, route.trips) }

  list = route_list.read(@routes)
  table = running_times.read(@running_times, list, @day_start)
  starts = trip_list.read(@trips, list.codes(), @day_start)
  join(list, table, starts, note_list.read(@notes, list))
}

// No trip is made up, and with no mistakes, each start gives just one. A mistake always has a
// cause, so refusing every text wouldn't do.
spec fn Reading.accounts_for(
  self,
  list: RouteList,
  table: RunningTimes,
  starts: TripList,
  noted: NoteList,
) -> Bool {
  has_the_routes(@timetable, list)
    and identical(@timetable.notes, noted.notes)
    and (every route in @timetable.routes { has_only_its_starts(route.trips, route.code, starts) })
    and (every route in @timetable.routes { are_timed_by(table, route.trips, route.stops) })
    and if @mistakes.is_empty() {
      are_clean(list, table, starts, noted)
        and every start, _ in starts.starts { is_run_once(start, @timetable) }
    } else {
      not are_clean(list, table, starts, noted)
        or any variant in list.variants { has_untimed_start(variant, starts, table) }
    }
}

spec fn has_the_routes(timetable: Timetable, list: RouteList) -> Bool {
  timetable.depots == list.depots
    and timetable.routes.size == list.variants.size
    and every at, route in timetable.routes {
      variant = list.variants[at]
      route.code == variant.code
        and route.direction == variant.direction
        and route.stops == variant.stops
    }
}

spec fn are_clean(list: RouteList, table: RunningTimes, starts: TripList, noted: NoteList) -> Bool {
  list.mistakes.is_empty()
    and table.mistakes.is_empty()
    and starts.mistakes.is_empty()
    and noted.mistakes.is_empty()
    and are_all_shown(starts, list.variants, noted.notes)
}

// Just one route has the start's code, and just one of its trips sets off then, on that day.
spec fn is_run_once(start: Start, timetable: Timetable) -> Bool {
  any at, route in timetable.routes {
    route.code == start.code
      and setting_off(route.trips, start.day, start.time) == 1
      and every i, other in timetable.routes { i == at or other.code != start.code }
  }
}

spec fn none_is_before(day_start: DayStart, trips: [Trip]) -> Bool {
  every trip in trips {
    every time in trip.times { time >= day_start * 60 }
  }
}

fn join(list: RouteList, table: RunningTimes, starts: TripList, noted: NoteList) -> Reading {
  proved require are_well_formed(list.variants)
  proved require every start, _ in starts.starts { list.codes().has(start.code) }
  claim result.accounts_for(list, table, starts, noted)
  claim every route in result.timetable.routes { stay_after_their_starts(route.trips) }

  var routes = List<Route>(), untimed = List<(Part, Mistake)>()
  for variant in list.variants {
    invariant untimed.is_empty()
      or any done in list.variants { has_untimed_start(done, starts, table) }
    invariant if untimed.is_empty() {
      every route in routes { has_each_start_once(route.trips, route.code, starts) }
    }

    trips = time_trips(variant, starts, table, edit untimed)
    routes.push(Route {
      code: variant.code,
      direction: variant.direction,
      stops: variant.stops,
      trips,
    })
  }

  unshown = marking.check(starts, list.variants, noted.notes)

  // One mistake often causes others further on, and those would only bury it.
  written = in_part(:notes, noted.mistakes) + in_part(:trips, starts.mistakes + unshown)
  mistakes = if not list.mistakes.is_empty() {
    in_part(:routes, list.mistakes)
  } else if not table.mistakes.is_empty() {
    written + in_part(:running_times, table.mistakes)
  } else {
    written + untimed
  }

  Reading { timetable: Timetable { routes, depots: list.depots, notes: noted.notes }, mistakes }
}

fn in_part(part: Part, mistakes: [Mistake]) -> List<(Part, Mistake)> {
  mistakes.map(mistake => (part, mistake))
}
