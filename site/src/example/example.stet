// An invented line, which shows a first-time visitor what the page does.
import ../input/source { Source }

const routes: Str = embed "routes.txt"
const running_times: Str = embed "running_times.txt"
const trips: Str = embed "trips.txt"

pub fn current() -> Source { Source { routes, running_times, trips } }
