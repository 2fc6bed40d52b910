// The clerk's own notes, and the marks that put them on trips.

// Beside a minute, an I or an O would be read as a digit.
pub const alphabet = "ABCDEFGHJKLMNPQRSTUVWXYZ"

pub fn is_mark(text: Str) -> Bool { text.size == 1 and alphabet.contains(text) }

// A note with a stop in `before` only matters on the way to that stop.
pub data Note { words: Text, before: Text? = none }

// `notices` are the notes for all of a line's posters, in the clerk's order.
pub data Notes { by_mark: Map<Text, Note> = Map(), notices: List<Text> = [] }

// Whether a trip with this mark shows it, at a stop with these still to come.
pub fn Notes.shows(self, mark: Text, onward: [Text]) -> Bool {
  claim result == @apply(mark, onward)

  note = @by_mark.get(mark) else return false
  if note.before is some(stop) { onward.has(stop) } else { true }
}

pub spec fn Notes.apply(self, mark: Text, onward: [Text]) -> Bool {
  @by_mark.get(mark) is some(note)
    and (note.before is none or any stop in onward { note.before == stop })
}

// Those of a trip's marks that a passenger needs, at a stop with these still to come.
pub fn Notes.shown(self, marks: [Text], onward: [Text]) -> List<Text> {
  claim result == @applying(marks, onward)

  marks.filter(mark => @shows(mark, onward))
}

pub spec fn Notes.applying(self, marks: [Text], onward: [Text]) -> [Text] {
  marks.filter(mark => @apply(mark, onward))
}
