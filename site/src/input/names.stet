// A second spelling of a stop or a direction would get posters of its own, and each of the two
// would have only some of the departures.
import text_search
import ./pieces { Piece }

// The first spelling of each name so far.
pub type Names { by_letters: Map<Text, Text> = Map() }

pub fn Names.new() -> Names { Names {} }

// It fails if the name has already been spelled in another way.
pub fn Names.add(edit self, piece: Piece) {
  name = piece.name()
  first = @by_letters.get_or_insert(letters_of(name), name)
  if first != name {
    fail piece.mistake("“{name}” is spelled “{first}” above. Write it the same way each time.")
  }
}

fn letters_of(name: Str) -> Text {
  var letters = text_search.fold(name)
  for mark in [" ", ",", ".", "-", "–"] { letters = letters.replace(mark, "") }
  letters
}
