// Short ways for the tests to write a timetable.
import ./clock { Time }
import ./departures { Departure, Place }
import ./timetable { Day, Route, Timetable, Trip }

pub fn at(text: Str) -> Time { clock.parse(text) else panic("{text} isn't a time") }

// "A B C" is three stops.
pub fn stops(names: Str) -> List<Text> { names.words().map(name => "{name}") }

pub fn north(stop: Str) -> Place { Place { direction: "North", stop } }

pub fn departure(time: Str, onward: Str) -> Departure {
  Departure { time: at(time), onward: stops(onward) }
}

// A northbound route on which each leg takes two minutes.
pub fn route(names: Str, starts: [(Day, Time)]) -> Route {
  calls = stops(names)
  trips = starts.map(((day, start)) => {
    Trip { day, times: List.filled_by(calls.size, i => start + 2 * i), source_line: 1 }
  })

  Route { code: names, direction: "North", stops: calls, trips }
}

pub fn on(days: [Day], times: Str) -> List<(Day, Time)> {
  days.flat_map(day => times.words().map(time => (day, at(time))))
}

pub fn timetable_of(routes: [Route]) -> Timetable {
  Timetable { routes: routes.list(), depots: ["Depot"] }
}
