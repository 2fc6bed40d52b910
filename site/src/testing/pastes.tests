// Short ways for the readers' tests to paste some texts, and to see what they give.
import ../input/route_list
import ../input/source { Source }
import ../input/trip_list
import ../rules/clock { DayStart }
import ../rules/stages
import ../rules/timetable { Day }

pub fn pasted(trips: Str, running_times: Str = "Akát > Buk  2\nBuk > Dub  3") -> Source {
  Source { routes: "Direction: Dub\nA: Akát > Buk > Dub", running_times, trips }
}

// What a stop's poster has on each day type. A night run is written as 24:10.
pub fn shown_at(stop: Str, source: Source) -> List<Text> {
  posters = stages.all_posters(source.read().timetable).filter(it => it.place.stop == stop)
  Day.all.map(day => {
    times = posters.flat_map(poster => poster.read(day).map(it => Int(it.time))).sorted()
    times.map(time => "{time / 60}:{(time % 60).zero_pad(2)}").join(" ")
  })
}

// Each mistake's text and line, and the word that it points at.
pub fn refused(source: Source) -> List<Text> {
  source.read().mistakes.map(((part, mistake)) => {
    "{part.title} {mistake.piece?.line else 0}: {mistake.piece?.text else ""}"
  })
}

// The minutes of the service day at which one line of times starts its trips, or none if it's
// refused.
pub fn starts_of(times: Str, day_start: DayStart) -> List<Int>? {
  reading = Source { ..pasted("Saturday A {times}"), day_start }.read()
  if not reading.mistakes.is_empty() { return none }
  reading.timetable.routes[0].trips.map(trip => Int(trip.times[0]))
}

// The starts on one day, in the order in which they were written, and then the mistakes.
pub fn starts_on(day: Day, text: Str) -> List<Text> {
  list = trip_list.read(text, ["A", "B", "10"], 3)
  list.starts.keys()
      .filter(it => it.day == day)
      .map(it => "{it.code} {clock.show_in_full(it.time)}{list.starts[it].marks.join("")}")
    + list.mistakes.map(it => "{it.piece?.text else ""}|{it.message}")
}

// Each route that's read, and then each mistake.
pub fn routes_in(text: Str) -> List<Text> {
  list = route_list.read(text)
  list.variants.map(it => "{it.direction}/{it.code}: {it.stops.join("|")}")
    + list.mistakes.map(it => "line {it.piece?.line else 0}: {it.message}")
}

pub const north_route = "Direction: North\nA: P > Q > R > S\n"
