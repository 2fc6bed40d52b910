// A line as its scheduler sees it: routes, and the whole trips that run along them.
import ./clock { Time }
import ./marks { Notes }

// The day types. Public holidays run as Sundays do.
pub type Day = school_day | school_holiday | saturday | sunday

// `times` has the time at each of the route's stops. `source_line` is where the trip was written.
pub data Trip { day: Day, times: List<Time>, marks: List<Text> = [], source_line: Int }

pub data Route { code: Text, direction: Text, stops: List<Text>, trips: List<Trip> }
  where trips.all(trip => trip.times.size == stops.size)

// The order of the routes matters, since the usual way from each stop is that of the first one with
// trips from it.
pub data Timetable { routes: List<Route>, depots: List<Text>, notes: Notes = Notes {} }

// From this time on, the ride from one stop to the next takes this long.
pub data Band { from: Time, minutes: Time }

// The running times between two stops, with the bands in the order in which they begin.
pub type Leg { pub readonly bands: List<Band> } where bands.size > 0
  claim begin_in_order(@bands)

pub spec fn begin_in_order(bands: [Band]) -> Bool {
  every later in 0..bands.size {
    every earlier in 0..later { bands[earlier].from < bands[later].from }
  }
}

pub fn Leg.new(take bands: List<Band>) -> Leg {
  proved require begin_in_order(bands)

  Leg { bands }
}

// A band holds from its own minute until the next one's. The first also covers any time before it,
// and the last lasts to the end of the day.
pub spec fn Leg.band_holds(self, at: Int, time: Time) -> Bool {
  0 <= at < @bands.size
    and (at == 0 or @bands[at].from <= time)
    and (at == @bands.size - 1 or time < @bands[at + 1].from)
}

pub fn Leg.minutes_at(self, time: Time) -> Time {
  claim any at, band in @bands { @band_holds(at, time) and result == band.minutes }
  claim every at, band in @bands {
    if @band_holds(at, time) { result == band.minutes }
  }

  (@bands.last_where(band => band.from <= time) else @bands[0]).minutes
}

// Each leg takes as long as the band says that holds as the trolleybus sets off on it.
pub spec fn follow_the_bands(times: [Time], legs: [Leg]) -> Bool {
  times.size == legs.size + 1 and every i, leg in legs {
    every at, band in leg.bands {
      if leg.band_holds(at, times[i]) { times[i + 1] == times[i] + band.minutes }
    }
  }
}

// A trip's time at each stop. The result is none if the trip would outlast its service day.
pub fn times_along(legs: [Leg], start: Time) -> List<Time>? {
  claim if result is some(times) {
    times.size == legs.size + 1
      and times[0] == start
      and every i, leg in legs { times[i + 1] == times[i] + leg.minutes_at(times[i]) }
  }

  claim if result is some(times) { follow_the_bands(times, legs) }

  // It only gives up if no times within the service day would do.
  claim if result is none {
    every times: List<Time> { not (follow_the_bands(times, legs) and times[0] == start) }
  }

  // The clock never goes back, so a trip that crosses midnight stays at the end of its own day.
  claim if result is some(times) {
    every time in times { time >= start }
  }

  var times: List<Time> = [start]
  for i, leg in legs {
    invariant every other: List<Time> {
      if follow_the_bands(other, legs) and other[0] == start { other[i] == times[i] }
    }

    times.push(try Time.of(times[i] + leg.minutes_at(times[i])))
  }

  times
}
