// What has been printed, and so which posters are out of date.
import json { Json }
import time
import ../rules/departures { Place }
import ../rules/poster { Poster }
import ../rules/stages { has_true_notes, is_true_to }
import ../rules/timetable { Timetable }
import ../sheet/heading { Heading }

// All that's on the paper, apart from the date. A new date alone is no reason to go to a stop.
pub data Printed { heading: Heading, poster: Poster }

// The latest poster that was printed for each place. A batch may be printed a few at a time.
pub type Batch {
  pub readonly printed: Map<Place, Printed> = Map(),
  pub last_printed_on: time.Date? = none,
  // What the example only pretends was printed. It's compared with, but it hangs at no stop.
  invented: Map<Place, Printed> = Map(),
}

pub Batch is Json

pub fn Batch.new() -> Batch { Batch {} }

// What a place's poster is compared with.
pub fn Batch.latest(self, place: Place) -> read Printed? {
  claim result == if @printed.has(place) { @printed.get(place) } else { @invented.get(place) }

  if @printed.get(place) is some(paper) { return paper }
  @invented.get(place)
}

pub fn Batch.invent(edit self, heading: Heading, poster: Poster) {
  claim identical(@printed, old @printed)

  @invented[poster.place] = Printed { heading, poster }
}

pub fn Batch.without_invented(self) -> Batch {
  claim identical(result.printed, @printed) and result.last_printed_on == @last_printed_on
  claim every place: Place { result.latest(place) == @printed.get(place) }

  Batch { ..self, invented: Map() }
}

pub type Status = new | changed | unchanged

pub fn Batch.status(self, heading: Heading, poster: Poster) -> Status {
  claim (result == :new) == (@latest(poster.place) is none)
  claim (result == :unchanged) == (@latest(poster.place) == Printed { heading, poster })

  before = @latest(poster.place) else return :new
  if before.heading == heading and before.poster == poster { :unchanged } else { :changed }
}

// The posters that are new or have changed.
pub fn Batch.due(self, heading: Heading, posters: [Poster]) -> List<Poster> {
  claim result == posters.filter(poster => @latest(poster.place) != Printed { heading, poster })

  posters.filter(poster => @status(heading, poster) != :unchanged)
}

// A poster that isn't due can stay up, since the paper that's at the stop is still true.
pub proof fn no_stale_poster_stays_up(batch: Batch, heading: Heading, timetable: Timetable) {
  claim if stages.all_posters(timetable) returns posters {
    every poster in posters {
      batch.due(heading, posters).has(poster)
        or (batch.latest(poster.place) is some(paper)
          and is_true_to(paper.poster, timetable)
          and has_true_notes(paper.poster, timetable.notes))
    }
  }
}

// The places that have a poster up, although nothing leaves there any more.
pub fn Batch.withdrawn(self, posters: [Poster]) -> List<Place> {
  claim every place: Place {
    result.has(place) == (@printed.has(place) and not posters.any(poster => poster.place == place))
  }

  @printed.keys().filter(place => not posters.any(poster => poster.place == place))
}

pub fn Batch.record(edit self, heading: Heading, poster: Poster) {
  claim @printed.get(poster.place) == Printed { heading, poster }
  claim every place: Place {
    place == poster.place or @printed.get(place) == (old @printed).get(place)
  }

  @printed[poster.place] = Printed { heading, poster }
}

pub fn Batch.take_down(edit self, place: Place) {
  claim not @printed.has(place) and @latest(place) is none
  claim every other: Place {
    other == place or @printed.get(other) == (old @printed).get(other)
  }

  claim @last_printed_on == old @last_printed_on

  @printed.retain((other, _) => other != place)
  @invented.retain((other, _) => other != place)
}
