import ./fixtures { stops }

fn letters(ways: [Str], usual: Str, marks: Str = "") -> List<Text> {
  footnotes_for(ways.map(way => stops(way)), stops(usual), stops(marks))
    .map(footnote => footnote.letter)
}

test "a footnote holds only what differs from the usual way" {
  ways = ["B C", "B Depot", "B X Y E", "B E", "B C D E F"].map(way => stops(way))
  expect footnotes_for(ways, stops("B C D E"), []) == [
    Footnote { letter: "C", kept: 2, instead: [], rejoined: 0 },
    Footnote { letter: "D", kept: 1, instead: ["Depot"], rejoined: 0 },
    Footnote { letter: "X", kept: 1, instead: ["X", "Y"], rejoined: 1 },
    Footnote { letter: "A", kept: 1, instead: [], rejoined: 1 },
    Footnote { letter: "F", kept: 4, instead: ["F"], rejoined: 0 },
  ]
}

test "a letter comes from the stop's name, without accents, and is never I or O" {
  expect letters(["Nádraží", "Náměstí", "Školní", "Oblouková", "17."], "Z")
    == ["N", "A", "S", "B", "C"]
}

test "a letter is never one of the poster's marks" {
  expect letters(["Cedr", "Dub", "Buk"], "Z", marks: "C D") == ["E", "U", "B"]
  expect letters(["Cedr"], "Z", marks: "A B C D E F G H J K L M N P Q R S T U V W X Y Z") == ["CC"]
}

test "letters are doubled when they run out" {
  ways = List.filled_by(26, i => stops("{i}"))
  expect footnotes_for(ways, stops("Z"), [])[23..].map(footnote => footnote.letter)
    == ["Z", "AA", "BB"]
}

test "a footnote gives back its way, even on a route with loops" (
  way: List<Bool>,
  usual: List<Bool>,
) {
  way_stops = way.map(stop => "{stop}")
  usual_stops = usual.map(stop => "{stop}")
  expect footnotes_for([way_stops], usual_stops, [])[0].onward(usual_stops) == way_stops
}
