// What has been printed, and so which posters are out of date.
import json { Json }
import time
import ../rules/departures { Place }
import ../rules/poster { Poster }
import ../rules/stages { is_true_to }
import ../rules/timetable { Timetable }
import ../sheet/heading { Heading }

// All that's on the paper, apart from the date. A new date alone is no reason to go to a stop.
pub data Printed { heading: Heading, poster: Poster }

// The latest poster that was printed for each place. A batch may be printed a few at a time.
pub type Batch {
  pub readonly printed: Map<Place, Printed> = Map(),
  pub last_printed_on: time.Date? = none,
}

pub Batch is Json

pub fn Batch.new() -> Batch { Batch {} }

pub type Status = new | changed | unchanged

pub fn Batch.status(self, heading: Heading, poster: Poster) -> Status {
  claim (result == :new) == not @printed.has(poster.place)
  claim (result == :unchanged) == (@printed.get(poster.place) == Printed { heading, poster })

  before = @printed.get(poster.place) else return :new
  if before.heading == heading and before.poster == poster { :unchanged } else { :changed }
}

// The posters that are new or have changed.
pub fn Batch.due(self, heading: Heading, posters: [Poster]) -> List<Poster> {
  claim result
    == posters.filter(poster => @printed.get(poster.place) != Printed { heading, poster })

  posters.filter(poster => @status(heading, poster) != :unchanged)
}

// A poster that isn't due can stay up, since the paper that's at the stop is still true.
pub proof fn no_stale_poster_stays_up(batch: Batch, heading: Heading, timetable: Timetable) {
  claim if stages.all_posters(timetable) returns posters {
    every poster in posters {
      batch.due(heading, posters).has(poster)
        or (batch.printed.get(poster.place) is some(paper) and is_true_to(paper.poster, timetable))
    }
  }
}

// The places that have a poster up, although nothing leaves there any more.
pub fn Batch.withdrawn(self, posters: [Poster]) -> List<Place> {
  claim every place: Place {
    result.has(place) == (@printed.has(place) and not posters.any(poster => poster.place == place))
  }

  @printed.keys().filter(place => not posters.any(poster => poster.place == place))
}

pub fn Batch.record(edit self, heading: Heading, poster: Poster) {
  claim @printed.get(poster.place) == Printed { heading, poster }
  claim every place: Place {
    place == poster.place or @printed.get(place) == (old @printed).get(place)
  }

  @printed[poster.place] = Printed { heading, poster }
}

pub fn Batch.take_down(edit self, place: Place) {
  claim not @printed.has(place)
  claim every other: Place {
    other == place or @printed.get(other) == (old @printed).get(other)
  }

  claim @last_printed_on == old @last_printed_on

  @printed.retain((other, _) => other != place)
}
