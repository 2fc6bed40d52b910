// Follows generated lines all the way from pasted text to posters, and compares what can be read on
// those with a plain model that drives each trolleybus by itself. It covers the reading of the
// text, which the proofs don't.
import ./input/source { Source }
import ./rules/stages
import ./rules/timetable { Day }

pub type Stop = Int where 0 <= it < 4
pub type Pace = Int where 0 <= it <= 9
pub type ClockTime = Int where 0 <= it < 24 * 60

pub data Run { day: Day, start: ClockTime }
pub data Plan { is_inbound: Bool, first: Stop, later: List<Stop>, runs: List<Run> }

// One departure: its direction, stop and day, its minute in the service day, and the stops to come.
type Seen = (Text, Text, Int, Int, List<Text>)

const day_names = ["School days", "Prázdniny", "So", "Sunday"]

pub fn stops_of(plan: Plan) -> List<Int> {
  var stops: List<Int> = [plan.first]
  for stop in plan.later.first_items(6) {
    if stop != stops[stops.size - 1] { stops.push(stop) }
  }

  if stops.size == 1 { stops.push((plan.first + 1) % 4) }
  stops
}

pub fn name(stop: Int) -> Text { "Ulice {stop}, škola" }

pub fn direction(plan: Plan) -> Text {
  if plan.is_inbound { "In" } else { "Out" }
}

pub fn runs_of(plan: Plan) -> List<Run> { Set.of(plan.runs).keys() }

// Rides are slower from 7:00 until 0:30, and differ by direction.
pub fn written(plans: [Plan], pace: Pace) -> Source {
  var source = Source { running_times: "Daily\t\t4:00\t7:00\t0:30\n" }
  used = Set.of(plans.flat_map(stops_of))
  for from in used {
    for to in used {
      source.running_times += "{name(from)}\t{name(to)}\t{from}\t{from + pace}\t{from + 1}\n"
    }
  }

  for i, plan in plans {
    source.routes += "Direction: {direction(plan)}\nR{i}: {stops_of(plan).map(name).join(" > ")}\n"
    for run in runs_of(plan) {
      source.trips += "{day_names[Int(run.day)]}\nR{i} {run.start / 60}:{(run.start % 60).zero_pad(2)}\n"
    }
  }

  source
}

// The minute of the service day at which the trolleybus is at each of its stops.
pub fn calls(plan: Plan, run: Run, pace: Pace) -> List<Int> {
  var minutes = List<Int>()
  var now: Int = if run.start < 3 * 60 { run.start + 24 * 60 } else { run.start }
  for here in stops_of(plan) {
    minutes.push(now)
    now += here + if now >= 24 * 60 + 30 { 1 } else if now >= 7 * 60 { pace } else { 0 }
  }

  minutes
}

fn driven(plan: Plan, run: Run, pace: Pace) -> List<Seen> {
  (names, minutes) = (stops_of(plan).map(name), calls(plan, run, pace))
  List.filled_by(names.size - 1, at => {
    (direction(plan), names[at], Int(run.day), minutes[at], names[at + 1..].list())
  })
}

test "the posters hold just the departures that the trolleybuses make" (
  plans: List<Plan>,
  pace: Pace,
) {
  reading = written(plans, pace).read()
  expect reading.mistakes.is_empty()

  var on_posters = List<Seen>()
  for poster in stages.all_posters(reading.timetable) {
    for day in Day.all {
      for it in poster.read(day) {
        on_posters.push((poster.place.direction, poster.place.stop, Int(day), it.time, it.onward))
      }
    }
  }

  expect on_posters.sorted()
    == plans.flat_map(plan => runs_of(plan).flat_map(run => driven(plan, run, pace))).sorted()
}
