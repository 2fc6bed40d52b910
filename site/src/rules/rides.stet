// The stops that a poster lists, and the minutes beside them.
import ./departures { Place, leaves }
import ./poster { Ride }
import ./timetable { Route, Timetable }

// The route leaves the place from this position, for just these stops.
pub spec fn leaves_for(onward: [Text], route: Route, at: Int, place: Place) -> Bool {
  route.direction == place.direction
    and route.stops.get(at) == place.stop
    and onward.size > 0
    and route.stops[at + 1..] == onward
}

// They're the stops of the first listed route with trips from the place, where it first leaves it.
pub spec fn is_usual_way(
  earlier: [Text],
  usual: [Text],
  timetable: Timetable,
  place: Place,
) -> Bool {
  any first, route in timetable.routes {
    route.trips.size > 0
      and leaves_for(usual, route, earlier.size, place)
      and route.stops[..earlier.size] == earlier
      and not earlier.has(place.stop)
      and every other in 0..first { not departures.is_served_by(place, timetable.routes[other]) }
  }
}

// The stops before and after the place, for a trip with no letter.
pub fn usual_way(timetable: Timetable, place: Place) -> (List<Text>, List<Text>) {
  claim is_usual_way(result.0, result.1, timetable, place)

  for first, route in timetable.routes {
    invariant every other in 0..first {
      not departures.is_served_by(place, timetable.routes[other])
    }

    for at in 0..route.stops.size {
      if leaves(route, at, place) and not route.trips.is_empty() {
        return (route.stops[..at].list(), route.stops[at + 1..].list())
      }
    }
  }

  panic("no trip leaves the place")
}

// Some trip that goes the usual way takes this long to reach the usual stop at position `ahead`.
pub spec fn is_taken(
  minutes: Int,
  ahead: Int,
  usual: [Text],
  routes: [Route],
  place: Place,
) -> Bool {
  any route in routes { is_taken_on(route, minutes, ahead, usual, place) }
}

spec fn is_taken_on(route: Route, minutes: Int, ahead: Int, usual: [Text], place: Place) -> Bool {
  any at in 0..route.stops.size {
    leaves_for(usual, route, at, place) and any trip in route.trips {
      0 <= ahead < usual.size and trip.times[at + 1 + ahead] - trip.times[at] == minutes
    }
  }
}

// No such trip is quicker or slower than the poster says, and some trip takes each figure.
pub spec fn are_true_rides(
  rides: [Ride],
  usual: [Text],
  timetable: Timetable,
  place: Place,
) -> Bool {
  rides.size == usual.size and every ahead, ride in rides {
    is_taken(ride.least, ahead, usual, timetable.routes, place)
      and is_taken(ride.most, ahead, usual, timetable.routes, place)
      and every minutes: Int {
        if is_taken(minutes, ahead, usual, timetable.routes, place) {
          ride.least <= minutes <= ride.most
        }
      }
  }
}

// How long the trips that go the usual way take to reach each of its stops.
pub fn rides_along(usual: [Text], timetable: Timetable, place: Place) -> List<Ride> {
  claim are_true_rides(result, usual, timetable, place)

  List.filled_by(usual.size, ahead => {
    taken = minutes_to(ahead, usual, timetable.routes, place)
    (some(least), some(most)) = (taken.min(), taken.max()) else panic("no trip goes the usual way")
    Ride { least, most }
  })
}

fn minutes_to(ahead: Int, usual: [Text], routes: [Route], place: Place) -> List<Int> {
  require 0 <= ahead < usual.size
  claim every minutes: Int {
    result.has(minutes) == is_taken(minutes, ahead, usual, routes, place)
  }

  routes.flat_map(route => minutes_on(route, ahead, usual, place))
}

fn minutes_on(route: Route, ahead: Int, usual: [Text], place: Place) -> List<Int> {
  require 0 <= ahead < usual.size
  claim every minutes: Int {
    result.has(minutes) == is_taken_on(route, minutes, ahead, usual, place)
  }

  at = route.stops.size - usual.size - 1
  if not leaves(route, at, place) or route.stops[at + 1..] != usual { return [] }
  route.trips.map(trip => trip.times[at + 1 + ahead] - trip.times[at])
}
