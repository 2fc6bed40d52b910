// A passenger, who has nothing but the words on a sheet. This file shares no word and no helper
// with the code that writes them, and it fails the test at anything that it can't make sense of.
import ../rules/timetable { Day }

// A sheet as it reads. Each column is its title and then its lines, and each note is a letter and
// its sentences.
pub data Words {
  stop: Text,
  towards: Text,
  ahead: List<Text>,
  columns: List<List<Text>>,
  notes: List<(Text, Text)>,
  key: Text,
}

// A day, a minute counted from the midnight before that day, the stops to come, whether the trip is
// said to end in a depot, and each of the clerk's marks on it, with its words.
pub type Boarding = (Int, Int, List<Text>, Bool, List<Text>)

// A stop, and the least and most minutes to it.
pub type Listed = (Text, Int, Int)

pub data Passenger { is_czech: Bool }

fn Passenger.word(self, english: Str, czech: Str) -> Text {
  if @is_czech { czech } else { english }
}

pub fn Passenger.stops_listed(self, words: Words) -> List<Listed> {
  words.ahead.map(line => {
    (figure, some(name)) = line.cut(' ') else panic("no stop in “{line}”")
    (least, most) = span_in(figure)
    ("{name.trim_suffix(@depot_mark())}", least, most)
  })
}

fn Passenger.depot_mark(self) -> Text { @word(" (depot)", " (vozovna)") }

pub fn Passenger.boardings(self, words: Words) -> List<Boarding> {
  usual = @stops_listed(words).map(stop => stop.0)
  expect words.towards == "{@word("towards", "směr")} {usual[usual.size - 1]}"

  // The clerk in these tests begins each note with the same word.
  var ways = Map<Text, (List<Text>, Bool)>(), marks = Map<Text, Text>()
  ways[""] = (usual, words.ahead[words.ahead.size - 1].ends_with(@depot_mark()))
  for (letter, note) in words.notes {
    expect not ways.has(letter) and not marks.has(letter)
    if note.starts_with("Note: ") {
      marks[letter] = note
    } else {
      ways[letter] = @way_in(note, words.stop, usual)
    }
  }

  var found = List<Boarding>(), used = Set.of([""].map(it => "{it}"))
  for day in Day.all {
    [column] = words.columns.filter(it => @days_in(it[0]).has(day))
      else panic("{day.name} doesn't have just one column")
    for (time, beside) in @times_in(column[1..], words.key) {
      var letters = beside.split(',').list().map(it => "{it}")
      if marks.has(letters[0]) { letters.insert(0, "") }
      (onward, is_to_depot) = ways.get(letters[0]) else panic("{letters[0]} has no footnote")
      notes = letters[1..].map(it => "{it} {marks.get(it) else panic("{it} has no note")}")
      found.push((Int(day), time, onward, is_to_depot, notes))
      for letter in letters { used.add(letter) }
    }
  }

  expect used.size == ways.size + marks.size
  found
}

pub fn Passenger.days_in(self, title: Str) -> List<Day> {
  title.split_text(" + ").list().flat_map(part => match (@is_czech, part) {
    (false, "Every day") | (true, "Denně") => Day.all.list()
    (false, "Workdays") | (true, "Pracovní dny") => [:school_day, :school_holiday]
    (false, "School days") | (true, "Školní dny") => [:school_day]
    (false, "Workdays in school holidays") | (true, "Pracovní dny o prázdninách") => [
      :school_holiday,
    ]
    (false, "Saturdays, Sundays and public holidays") | (true, "Soboty, neděle a svátky") => [
      :saturday, :sunday,
    ]
    (false, "Saturdays") | (true, "Soboty") => [:saturday]
    (false, "Sundays and public holidays") | (true, "Neděle a svátky") => [:sunday]
    else => panic("“{part}” isn't a day type")
  })
}

// A column's times from top to bottom, each with its letters. A span of hours and "after midnight"
// are only understood if the key explains them.
fn Passenger.times_in(self, lines: [Text], key: Str) -> List<(Int, Text)> {
  if lines == [@word("No departures", "Nejede")] { return [] }
  var times = List<(Int, Text)>(), hours_gone = 0
  for line in lines {
    if line == @word("after midnight", "po půlnoci") {
      expect key.contains(
        @word("is the night that follows the day", "je noc, která po daném dni následuje")
      )
      hours_gone += 24
      continue
    }

    parts = line.words().list()
    (first, last) = span_in(parts[0])
    expect last < 24 and parts.size > 1
    expect first == last
      or key.contains(@word("same minutes in each hour", "stejné minuty každou hodinu"))
    for hour in first..=last {
      for entry in parts[1..] {
        minute = number(entry.first_bytes(2))
        expect entry.size >= 2 and minute < 60
        times.push(((hours_gone + hour) * 60 + minute, entry.bytes[2..].utf8_lossy()))
      }
    }
  }

  expect times.size > 0 and times.map(it => it.0) == times.map(it => it.0).sorted()
  times
}

fn span_in(text: Str) -> (Int, Int) {
  (first, some(last)) = text.cut_text("–") else return (number(text), number(text))
  expect number(first) < number(last)
  (number(first), number(last))
}

fn number(text: Str) -> Int { text.parse_digits(10) else panic("“{text}” isn't a number") }

// The stops that a footnote's trip makes from `here`, and whether it's called a depot journey.
pub fn Passenger.way_in(self, note: Str, here: Str, usual: [Text]) -> (List<Text>, Bool) {
  rest = note.strip_prefix(@word("Depot journey. ", "Jede do vozovny. "))
  (@stops_in(rest else note, here, usual), rest is not none)
}

fn Passenger.stops_in(self, note: Str, here: Str, usual: [Text]) -> List<Text> {
  if note.strip_prefix(@word("Goes only as far as ", "Jede jen do zastávky ")) is some(end) {
    return usual[..@find(without_period(end), usual) + 1].list()
  }

  (sentence, warning) = note.cut_text(@word(" Doesn't call at ", " Vynechá "))
  (from, some(onward)) =
    sentence.cut_text(@word(", goes ", " jede ")) else panic("“{note}” says no way")
  var stops = List<Text>()
  if from != @word("From here", "Odtud") {
    stops.extend(usual[..@find(after(@word("After ", "Ze zastávky "), from), usual) + 1])
  }

  (via, some(to)) =
    onward.cut_text(@word(" to ", " do zastávky ")) else panic("“{note}” has no end")
  if via != @word("straight", "přímo") {
    stops.append(@names_in(after(@word("via ", "přes "), via)))
  }

  if to.strip_suffix(@word(", and ends there.", ", kde končí.")) is some(end) {
    expect warning is none
    return stops + ["{end}"]
  }

  if to.strip_suffix(@word(", then as usual.", " a dál po své trase.")) is some(rejoined) {
    stops.extend(usual[@find(rejoined, usual)..])
  } else {
    stops.push(usual[@find(without_period(to), usual)])
  }

  // A detour warns of just the listed stops that it never calls at, and it does call here.
  missed = if warning is some(names) { @names_in(without_period(names)) } else { [] }
  calls = ["{here}"] + stops
  expect missed == usual.filter(stop => not calls.has(stop))
  stops
}

// Dashes part the names, except within quotes. Czech begins with the word for one stop or several.
fn Passenger.names_in(self, text: Str) -> List<Text> {
  (opening, closing) = (@word("“", "„"), @word("”", "“"))
  noun = @word("", "{text.cut(' ').0} ")
  var names = List<Text>(), is_in_quotes = false
  for part in after(noun, text).split_text(" – ") {
    bare = part.trim_prefix(opening).trim_suffix(closing)
    if is_in_quotes { names[names.size - 1].add(" – {bare}") } else { names.push(bare) }
    is_in_quotes = (is_in_quotes or part.starts_with(opening)) and not part.ends_with(closing)
  }

  expect noun == @word("", if names.size == 1 { "zastávku " } else { "zastávky " })
  names
}

// Where a stop is in the list. One that's listed twice has to come with its visit.
fn Passenger.find(self, mention: Str, usual: [Text]) -> Int {
  (name, remark) = mention.cut_text(" (")
  visits = List.filled_by(usual.size, at => at).filter(at => usual[at] == name)
  expect (remark is none) == (visits.size == 1)
  visit = remark else return visits[0]
  figure = after(@word("visit ", ""), visit).trim_suffix(@word(")", ". průjezd)"))
  visits[number(figure) - 1]
}

fn after(opening: Str, text: Str) -> Text {
  text.strip_prefix(opening) else panic("“{text}” doesn't begin with “{opening}”")
}

fn without_period(text: Str) -> Text { text.strip_suffix(".") else panic("“{text}” has no period") }
