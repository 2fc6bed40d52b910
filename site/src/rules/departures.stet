// Stage 1 cuts whole trips into the departures from one stop.
import ./clock { Time }
import ./lists { distinct }
import ./marks { Notes }
import ./timetable { Day, Route, Timetable, Trip }

// Where a poster hangs.
pub data Place { direction: Text, stop: Text }

// `onward` has the stops that are still to come, and a trip at its last stop has none. `marks` has
// those of the trip's marks that apply here.
pub data Departure { time: Time, onward: List<Text>, marks: List<Text> = [] } where onward.size > 0

// Whether the route's stop at this position is the place, with somewhere still to go. A circular
// route leaves its terminus as it starts, but not as it ends.
pub fn leaves(route: Route, at: Int, place: Place) -> Bool {
  route.direction == place.direction
    and 0 <= at < route.stops.size - 1
    and route.stops[at] == place.stop
}

// How many trips of the day leave the place at the departure's time, for just its stops, and
// with just its marks applying there.
pub spec fn trips_making(
  departure: Departure,
  timetable: Timetable,
  place: Place,
  day: Day,
) -> Int {
  timetable.routes.sum(route => route_trips_making(departure, route, place, day, timetable.notes))
}

spec fn route_trips_making(
  departure: Departure,
  route: Route,
  place: Place,
  day: Day,
  notes: Notes,
) -> Int {
  range_list(0, route.stops.size).sum(at => {
    if route.direction == place.direction
        and route.stops.get(at) == place.stop
        and route.stops.slice(at + 1, route.stops.size) == departure.onward[..] {
      route.trips.count(trip => makes(trip, departure, at, day, notes))
    } else {
      0
    }
  })
}

spec fn makes(trip: Trip, departure: Departure, at: Int, day: Day, notes: Notes) -> Bool {
  trip.day == day
    and trip.times.get(at) == departure.time
    and notes.applying(trip.marks, departure.onward) == departure.marks[..]
}

// Departures in the same minute are ordered by their stops and marks, so that the order in which
// trips were written makes no difference to a poster.
pub fn departures_from(timetable: Timetable, place: Place, day: Day) -> List<Departure> {
  claim every departure: Departure {
    result.count_of(departure) == trips_making(departure, timetable, place, day)
  }

  claim every i in 1..result.size { result[i - 1].time <= result[i].time }

  var found = List<Departure>()
  for route in timetable.routes {
    found.append(route_departures(route, place, day, timetable.notes))
  }

  in_order(found)
}

fn in_order(take departures: List<Departure>) -> List<Departure> {
  claim is_permutation(result, old departures)
  claim every i in 1..result.size { result[i - 1].time <= result[i].time }

  departures.sort_by(it => (it.time, it.onward[..], it.marks[..]))
  departures
}

fn route_departures(route: Route, place: Place, day: Day, notes: Notes) -> List<Departure> {
  claim every departure: Departure {
    result.count_of(departure) == route_trips_making(departure, route, place, day, notes)
  }

  var found = List<Departure>()
  for at in 0..route.stops.size {
    if leaves(route, at, place) { found.append(departures_at(route, at, day, notes)) }
  }

  found
}

fn departures_at(route: Route, at: Int, day: Day, notes: Notes) -> List<Departure> {
  require 0 <= at < route.stops.size - 1
  claim every departure: Departure {
    result.count_of(departure)
      == if route.stops[at + 1..] == departure.onward {
        route.trips.count(trip => makes(trip, departure, at, day, notes))
      } else {
        0
      }
  }

  onward = route.stops[at + 1..]
  var found = List<Departure>()
  for trip in route.trips {
    if trip.day == day {
      marks = notes.shown(trip.marks, onward)
      found.push(Departure { time: trip.times[at], onward: onward.list(), marks })
    }
  }

  found
}

// Every place that a trip leaves, in the order of the routes.
pub fn places(timetable: Timetable) -> List<Place> {
  claim every place: Place {
    result.has(place) == any route in timetable.routes { is_served_by(place, route) }
  }

  claim every place in result { result.count_of(place) == 1 }

  distinct(timetable.routes.flat_map(places_on))
}

fn places_on(route: Route) -> List<Place> {
  claim every place: Place { result.has(place) == is_served_by(place, route) }

  if route.trips.is_empty() or route.stops.is_empty() { return [] }
  route.stops[..route.stops.size - 1].map(stop => Place { direction: route.direction, stop })
}

// Some trip of the route calls at the place before its last stop.
pub spec fn is_served_by(place: Place, route: Route) -> Bool {
  route.trips.size > 0
    and route.direction == place.direction
    and any at in 0..route.stops.size - 1 { route.stops[at] == place.stop }
}
