// The clerk's lines, which are saved in the browser, and what follows from the one that's open.
import storage
import ../batch/job { Draft }
import ../example/example
import ../input/source { Part }
import ../rules/departures { Place }
import ./line { Line, Lines }

pub const storage_key = "lines"

live store = storage.slot(storage_key, only_the_example())
live chosen_id = storage.slot<Text>("open-line", "", area: :session)

pub live is_unreadable = @store.is_unreadable
pub live lines = @store.value.by_id

pub live line_id = if @lines.has(@chosen_id.value) {
  @chosen_id.value
} else {
  @lines.keys()[@lines.size - 1]
}

pub live line = @lines[@line_id]

live source = @line.source
pub live draft = Draft(@source)
pub live reading = @draft.reading
pub live mistakes = @reading.mistakes
pub live posters = @draft.posters

// A half-typed route may take this place away for a moment, so it's remembered even then.
var chosen_place: Place? = none

pub live poster_at = @posters.find_where(poster => poster.place == @chosen_place) else 0
pub live poster = @posters.get(@poster_at)

// Otherwise this tab would jump to each line that another tab adds.
task stay_on_line {
  restart on @line_id

  @chosen_id.set(@line_id)
}

fn only_the_example() -> Lines {
  var by_id = Map<Text, Line>()
  by_id[example.id] = example.line()
  Lines { by_id }
}

pub fn choose_poster(at: Int) { @chosen_place = @posters.get(at)?.place }

pub fn open_line(id: Str) {
  @chosen_id.set(id)
  @chosen_place = none
}

// Adds a line, or replaces the one with this id, and opens it.
pub fn save_line(id: Str, line: Line) {
  @store.change(saved => saved.by_id[id] = copy line)
  if id != @line_id { open_line(id) }
}

pub fn save_all(lines: Lines) { @store.set(lines) }

pub fn delete_line(id: Str) {
  @store.change(saved => {
    others = saved.by_id.filter((other, _) => other != id)
    if others.size > 0 { saved = Lines { by_id: others } }
  })
}

pub fn set_text(part: Part, text: Str) {
  id = @line_id
  @store.change(saved => if edit saved.by_id.get(id) is some(line) {
    line.source.text_of(part) = text
  })
}
