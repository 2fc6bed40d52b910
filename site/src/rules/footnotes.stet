// Stage 3 invents a footnote for each way onward that isn't the usual one, and gives it a letter.
import text_search
import ./marks { alphabet }

// A trip with this letter makes the first `kept` of the usual stops, then those in `instead`, and
// then the last `rejoined` of the usual ones. A short run has only the first of those parts.
pub data Footnote { letter: Text, kept: Size, instead: List<Text>, rejoined: Size }

// The stops that a passenger works out from the footnote and the poster's list of stops.
pub fn Footnote.onward(self, usual: [Text]) -> List<Text> {
  usual.first_items(@kept).list() + @instead + usual.last_items(@rejoined).list()
}

pub spec fn Footnote.means(self, onward: [Text], usual: [Text]) -> Bool {
  @kept + @rejoined <= usual.size
    and usual[..@kept] + @instead + usual[usual.size - @rejoined..] == onward
}

pub spec fn letters_differ(footnotes: [Footnote]) -> Bool {
  every j in 0..footnotes.size {
    every i in 0..j { footnotes[i].letter != footnotes[j].letter }
  }
}

// One footnote for each of the ways, in their order. `marks` are the clerk's own on this poster.
pub fn footnotes_for(ways: [List<Text>], usual: [Text], marks: [Text]) -> List<Footnote> {
  claim result.size == ways.size
  claim every i, footnote in result { footnote.means(ways[i], usual) }
  claim letters_differ(result)
  claim every footnote in result { not marks.has(footnote.letter) }

  var footnotes = List<Footnote>()
  for way in ways {
    unlettered = compare(way, usual)
    letter = free_letter(memorable_stop(unlettered, usual), footnotes, marks)
    footnotes.push(Footnote { ..unlettered, letter })
  }

  footnotes
}

fn compare(way: [Text], usual: [Text]) -> Footnote {
  claim result.means(way, usual)

  kept = way.common_prefix(usual).size
  rejoined = way[kept..].common_suffix(usual[kept..]).size
  Footnote { letter: "", kept, instead: way[kept..way.size - rejoined].list(), rejoined }
}

// The stop that a passenger would know the trip by: its end, or else where it strays.
fn memorable_stop(footnote: Footnote, usual: [Text]) -> Text {
  if footnote.rejoined == 0 { return footnote.onward(usual).last() else "" }
  footnote.instead.first() else (usual.get(footnote.kept) else "")
}

// The first free letter of the name, or else of the alphabet. After that they're doubled.
fn free_letter(name: Str, taken: [Footnote], marks: [Text]) -> Text {
  claim every footnote in taken { footnote.letter != result }
  claim not marks.has(result)

  choices = text_search.fold(name).upper_ascii() + alphabet
  var length = 1
  loop {
    for choice in choices.bytes {
      if not alphabet.has(choice) { continue }
      letter = "{Char(choice)}".repeat(length)
      if not marks.has(letter) and taken.all(footnote => footnote.letter != letter) {
        return letter
      }
    }

    length += 1
  }
}
