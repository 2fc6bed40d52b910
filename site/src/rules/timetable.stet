// A line as its scheduler sees it: routes, and the whole trips that run along them.
import ./clock { Time }

// The day types. Public holidays run as Sundays do.
pub type Day = school_day | school_holiday | saturday | sunday

// `times` has the time at each of the route's stops. `source_line` is where the trip was written.
pub data Trip { day: Day, times: List<Time>, source_line: Int }

pub data Route { code: Text, direction: Text, stops: List<Text>, trips: List<Trip> }
  where trips.all(trip => trip.times.size == stops.size)

// The first route of each direction is its main one.
pub data Timetable { routes: List<Route>, depots: List<Text> }

// From this time on, the ride from one stop to the next takes this long.
pub data Band { from: Time, minutes: Time }

// The running times between two stops. The first band also covers any time before it.
pub data Leg { bands: List<Band> } where bands.size > 0

pub fn Leg.minutes_at(self, time: Time) -> Time {
  (@bands.last_where(band => band.from <= time) else @bands[0]).minutes
}

// A trip's time at each stop. Each leg takes as long as it does at the moment that the trolleybus
// sets off on it. The result is none if the trip would outlast its service day.
pub fn times_along(legs: [Leg], start: Time) -> List<Time>? {
  claim if result is some(times) {
    times.size == legs.size + 1
      and times[0] == start
      and every i, leg in legs { times[i + 1] == times[i] + leg.minutes_at(times[i]) }
  }

  // The clock never goes back, so a trip that crosses midnight stays at the end of its own day.
  claim if result is some(times) {
    every time in times { time >= start }
  }

  var times: List<Time> = [start]
  for i, leg in legs { times.push(try Time.of(times[i] + leg.minutes_at(times[i]))) }

  times
}
