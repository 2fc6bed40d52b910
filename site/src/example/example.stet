// An invented line, which shows a first-time visitor what the page does.
import time
import ../input/source { Source }
import ../sheet/heading { Heading }
import ../state/line { Line }

pub const id = "example"

const routes: Str = embed "routes.txt"
const running_times: Str = embed "running_times.txt"
const trips: Str = embed "trips.txt"

pub fn line() -> Line {
  Line {
    heading: Heading { number: "7", operator: "Dopravní podnik města Lipová", language: :english },
    valid_from: time.Date.of(2027, 3, 1),
    source: Source { routes, running_times, trips },
  }
}
