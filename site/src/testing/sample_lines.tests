// The trolleybus lines that many tests begin with.
import time
import ../input/source { Source }
import ../sheet/heading { Heading }
import ../state/line { Line }

// Short runs end at Dub, and a depot journey leaves the line at Buk.
pub const small_routes = """
  Depot: Vozovna
  Direction: Javor
  A: Akát > Buk > Dub > Javor
  S: Akát ... Dub
  V: Akát > Buk > Vozovna
  Direction: Akát
  B: Javor ... Akát
  """

pub const small_running_times = """
  Daily  4:00  7:00  8:00
  Akát > Buk  2 5 2
  Buk > Dub  3
  Dub > Javor  4
  Buk > Vozovna  6
  """

pub const small_trips = """
  Workdays
  A 5:00-9:30 every 30
  S 9:10
  V 23:59
  Weekend
  A 8:15 9:15
  Daily B 12:00
  """

pub fn small_line() -> Line {
  Line {
    heading: Heading { number: "4", language: :english },
    valid_from: time.Date.of(2027, 3, 1),
    source: Source { routes: small_routes, running_times: small_running_times, trips: small_trips },
  }
}

// A runs the whole way to Dub, K stops short at Cedr, and S only sets off from there.
pub fn dub_line(trips: Str, notes: Str = "") -> Line {
  Line {
    ..small_line(),
    source: Source {
      routes: "Direction: Dub\nA: Akát > Buk > Cedr > Dub\nK: Akát > Buk > Cedr\nS: Cedr > Dub",
      running_times: "Akát > Buk  2\nBuk > Cedr  3\nCedr > Dub  4",
      trips,
      notes,
    },
  }
}

pub const marked_trips = "Workdays\nA 7:00 23:58XP\nK 8:00P"

pub const usual_notes = """
  P: Fridays only.
  X: Not on 24 December.
  C: Low floor.
  N before Cedr: Connects at Cedr with line 4.
  """

pub fn noted_line(trips: Str) -> Line { dub_line(trips, notes: usual_notes) }

// The spur turns off at Buk for Cedr, and comes back.
pub const spur_routes = "Direction: Dub\nA: Akát > Buk > Cedr > Buk > Dub"

pub fn spur_line(trips: Str, more_routes: Str = "") -> Line {
  Line {
    ..small_line(),
    source: Source {
      routes: "{spur_routes}\n{more_routes}",
      running_times: "Akát > Buk  2\nBuk > Cedr  3\nBuk > Dub  4\nCedr > Dub  5",
      trips,
    },
  }
}
