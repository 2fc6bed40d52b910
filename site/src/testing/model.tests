// A plain model of a line, which writes its four texts and drives each trolleybus by itself. It
// uses none of the code that it checks.
import ../input/source { Source }
import ../rules/timetable { Day }

pub type Stop = Int where 0 <= it < 4
pub type Pace = Int where 0 <= it <= 9
pub type ClockTime = Int where 0 <= it < 24 * 60

// U and L are also the page's first choices for a stop that's called "Ulice".
pub table Mark | letter: Str | before: Stop? {
  fridays      | "P"         | none
  low_floor    | "U"         | none
  bus          | "L"         | 1
  train        | "A"         | 2
}

pub data Run { day: Day, start: ClockTime, marks: List<Mark> = [] }
pub data Plan { is_inbound: Bool, first: Stop, later: List<Stop>, runs: List<Run> }

// One departure: its direction, stop and day, its minute in the service day, the stops to come, and
// each of its marks with its words.
pub type Seen = (Text, Text, Int, Int, List<Text>, List<Text>)

const day_names = ["School days", "Prázdniny", "So", "Sunday"]

pub fn stops_of(plan: Plan) -> List<Int> {
  var stops: List<Int> = [plan.first]
  for stop in plan.later.first_items(6) {
    if stop != stops[stops.size - 1] { stops.push(stop) }
  }

  if stops.size == 1 { stops.push((plan.first + 1) % 4) }
  stops
}

pub fn name(stop: Int) -> Text { "Ulice {stop}, škola" }

pub fn direction(plan: Plan) -> Text {
  if plan.is_inbound { "In" } else { "Out" }
}

pub fn runs_of(plan: Plan) -> List<Run> {
  Map.of(plan.runs, run => ((run.day, run.start), run)).values()
}

fn marks_after(at: Int, plan: Plan, run: Run) -> List<Mark> {
  run.marks.filter(mark => if mark.before is some(stop) {
    stops_of(plan)[at + 1..].has(stop)
  } else {
    true
  })
}

// What a passenger should learn of the run, at its stop in this position.
pub fn notes_at(at: Int, plan: Plan, run: Run) -> List<Text> {
  Set.of(marks_after(at, plan, run).map(mark => "{mark.letter} Note: {mark.name}")).keys().sorted()
}

// Rides are slower from 7:00 until 0:30, and differ by direction.
pub fn written(plans: [Plan], pace: Pace) -> Source {
  var source = Source { running_times: "Daily\t\t4:00\t7:00\t0:30\n" }
  used = Set.of(plans.flat_map(stops_of))
  for from in used {
    for to in used {
      source.running_times += "{name(from)}\t{name(to)}\t{from}\t{from + pace}\t{from + 1}\n"
    }
  }

  for mark in Mark.all {
    if mark.before is some(stop) and not used.has(stop) { continue }
    label = mark.before.map(stop => "{mark.letter} před {name(stop)}") else mark.letter
    source.notes += "{label}\tNote: {mark.name}\n"
  }

  for i, plan in plans {
    source.routes += "Direction: {direction(plan)}\nR{i}: {stops_of(plan).map(name).join(" > ")}\n"
    for run in runs_of(plan) {
      // A mark that would never be shown is a mistake, so the clerk leaves it off.
      marks = marks_after(0, plan, run).map(mark => mark.letter).join("")
      source.trips += "{day_names[Int(run.day)]}\nR{i} {run.start / 60}:{(run.start % 60).zero_pad(2)}{marks}\n"
    }
  }

  source
}

// The minute of the service day at which the trolleybus is at each of its stops.
pub fn calls(plan: Plan, run: Run, pace: Pace) -> List<Int> {
  var minutes = List<Int>()
  var now: Int = if run.start < 3 * 60 { run.start + 24 * 60 } else { run.start }
  for here in stops_of(plan) {
    minutes.push(now)
    now += here + if now >= 24 * 60 + 30 { 1 } else if now >= 7 * 60 { pace } else { 0 }
  }

  minutes
}

fn driven(plan: Plan, run: Run, pace: Pace) -> List<Seen> {
  (names, minutes) = (stops_of(plan).map(name), calls(plan, run, pace))
  List.filled_by(names.size - 1, at => {
    (
      direction(plan),
      names[at],
      Int(run.day),
      minutes[at],
      names[at + 1..].list(),
      notes_at(at, plan, run),
    )
  })
}

pub fn all_driven(plans: [Plan], pace: Pace) -> List<Seen> {
  plans.flat_map(plan => runs_of(plan).flat_map(run => driven(plan, run, pace))).sorted()
}
