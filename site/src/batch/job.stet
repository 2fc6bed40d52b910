// What may go to the printer. Only this module can make a Job, and it's proved never to make one
// from a text that has a mistake.
import time
import ../input/source { Reading, Source }
import ../rules/departures { Place }
import ../rules/poster { Poster }
import ../rules/stages { has_true_notes, has_true_stops, is_true_to }
import ../sheet/heading { Heading }
import ./batch { Batch, Printed }

// The posters that the texts give as they stand, which lack some trips if there's a mistake.
pub type Draft { source: Source, pub readonly reading: Reading, pub readonly posters: List<Poster> }
  claim if @source.read() returns fresh { identical(@reading, fresh) }
  claim are_right(@posters, @reading) and places_differ(@posters)

spec fn are_right(posters: [Poster], reading: Reading) -> Bool {
  every poster in posters {
    is_true_to(poster, reading.timetable)
      and poster.is_legible()
      and has_true_stops(poster, reading.timetable)
      and has_true_notes(poster, reading.timetable.notes)
  }
}

spec fn places_differ(posters: [Poster]) -> Bool {
  every later in 0..posters.size {
    every earlier in 0..later { posters[earlier].place != posters[later].place }
  }
}

pub fn Draft.new(source: Source) -> Draft {
  claim result.source == source
  claim if stages.all_posters(result.reading.timetable) returns all { result.posters == all }

  reading = source.read()
  Draft { source, reading, posters: stages.all_posters(reading.timetable) }
}

// The posters as they were when they went to the printer. Another tab may change the line before
// the clerk says that they came out.
pub type Job {
  source: Source,
  pub readonly heading: Heading,
  pub readonly valid_from: time.Date?,
  pub readonly posters: List<Poster>,
}
  claim if @source.read() returns reading {
    reading.mistakes.is_empty() and are_right(@posters, reading)
  }
  claim places_differ(@posters)

// The posters for these places, or none if there's a mistake or they have no posters.
pub fn Draft.job_for(self, places: [Place], heading: Heading, valid_from: time.Date?) -> Job? {
  spec wanted = @posters.filter(poster => places.has(poster.place))
  claim (result is none) == (not @reading.mistakes.is_empty() or wanted.is_empty())
  claim if result is some(job) {
    job.source == @source
      and job.posters == wanted
      and job.heading == heading
      and job.valid_from == valid_from
  }

  posters = @posters.filter(poster => places.has(poster.place))
  if not @reading.mistakes.is_empty() or posters.is_empty() { return none }
  Job { source: @source, heading, valid_from, posters }
}

pub fn Job.record_in(self, edit batch: Batch, today: time.Date?) {
  // What came out is no longer due, and no other place is taken for printed.
  claim every poster in @posters {
    batch.printed.get(poster.place) == Printed { heading: @heading, poster }
  }

  claim every place: Place {
    @posters.any(poster => poster.place == place)
      or batch.printed.get(place) == (old batch.printed).get(place)
  }

  claim batch.last_printed_on == today

  for poster in @posters { batch.record(@heading, poster) }
  batch.last_printed_on = today
}
