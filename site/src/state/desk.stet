// The line that's being worked on, which is saved in the browser, and what follows from it.
import storage
import time
import ../example/example
import ../input/source { Part }
import ../rules/clock { DayStart }
import ../rules/departures { Place }
import ../rules/stages
import ../sheet/heading { Heading }

live store = storage.slot("line", example.line())

pub live line = @store.value
live source = @line.source
pub live reading = @source.read()
pub live mistakes = @reading.mistakes
pub live posters = stages.all_posters(@reading.timetable)

// A half-typed route may take this place away for a moment, so it's remembered even then.
var chosen_place: Place? = none

pub live poster_at = @posters.find_where(poster => poster.place == @chosen_place) else 0
pub live poster = @posters.get(@poster_at)

pub fn choose_poster(at: Int) { @chosen_place = @posters.get(at)?.place }

pub fn set_text(part: Part, text: Str) { @store.change(line => line.source.text_of(part) = text) }

pub fn set_day_start(hour: DayStart) { @store.change(line => line.source.day_start = hour) }

pub fn set_heading(heading: Heading) { @store.change(line => line.heading = heading) }

pub fn set_valid_from(day: time.Date?) { @store.change(line => line.valid_from = day) }
