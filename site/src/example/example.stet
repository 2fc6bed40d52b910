// An invented line, which shows a first-time visitor what the page does.
import time
import ../batch/batch { Batch }
import ../input/source { Source }
import ../rules/stages
import ../sheet/heading { Heading }
import ../state/line { Line }

pub const id = "example"

const routes: Str = embed "routes.txt"
const running_times: Str = embed "running_times.txt"
const trips: Str = embed "trips.txt"
const notes: Str = embed "notes.txt"

pub fn line() -> Line {
  Line {
    heading: Heading { number: "7", operator: "Dopravní podnik města Lipová", language: :english },
    valid_from: time.Date.of(2027, 3, 1),
    source: Source { routes, running_times, trips, notes },
  }
}

// The example comes with a batch from before two small changes, so that there are some to list.
// It has no marks, since a browser may have saved the example before that had its note.
pub fn last_batch() -> Batch {
  earlier_trips = trips.replace("7:05  7:25P", "7:05  7:35").replace("NB  0:50  Saturday", "")
  timetable = Source { routes, running_times, trips: earlier_trips }.read().timetable
  var batch = Batch()
  batch.last_printed_on = time.Date.of(2026, 12, 7)
  for poster in stages.all_posters(timetable) { batch.invent(line().heading, poster) }
  batch
}

// A clerk who pastes a real line over the example has no use for its invented batch.
pub fn resembles(other: Line) -> Bool { other.source.routes.contains("Sídliště Lesná") }
