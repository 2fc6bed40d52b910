// A trip is never shown on a day that the pasted text didn't give it. Day types on one line add up,
// and the line is refused if it could mean something else.
import ../rules/timetable { Day }
import ../testing/pastes { pasted, refused, shown_at, starts_on }
import ./source { Part, Source }

test "day types that share their trips are read together" {
  source = pasted("""
    So, Ne
    A 6:10
    Prázdniny, Weekend
    A 7:00
    Workdays
    A 5:00
    A 6:45 7:05 school days
    A;9:00;So;Ne
    10:00;A;Saturday
    """)

  expect refused(source).is_empty()
  expect shown_at("Akát", source)
    == ["5:00 6:45 7:05", "5:00 7:00", "6:10 7:00 9:00 10:00", "6:10 7:00 9:00"]
}

test "day types that are joined by a comma or are in neighboring cells add up" {
  source = pasted("Prázdniny, Weekend\nA 7:00\nA;9:00;So;Ne\nSo A 10:00 Saturday")
  expect refused(source).is_empty()
  expect shown_at("Akát", source) == ["", "7:00", "7:00 9:00 10:00", "7:00 9:00"]
}

test "the running times may have their day types in separate cells" {
  source =
    pasted("Weekend A 8:00", running_times: "So\tNe\t4:00\t8:00\nAkát\tBuk\t2\t6\nBuk\tDub\t3")
  expect refused(source).is_empty()
  expect shown_at("Buk", source) == ["", "", "8:06", "8:06"]
}

test "the same day type may be named twice" {
  source = pasted("PD, Workdays\nA 5:00\nSo A 6:00 Saturday")
  expect refused(source).is_empty()
  expect shown_at("Akát", source) == ["5:00", "5:00", "6:00", ""]
}

test "a day type between two start times is refused" {
  (trips, mistake) = each(
    ("A Workdays 5:00 Saturday 6:10", "Start times 1: Saturday"),
    ("Workdays\nA 5:00 7:25 school days 8:00", "Start times 2: school days"),
    ("A PD 5:00-6:00 every 30 So 7:00-8:00 every 30", "Start times 1: So"),
    ("5:00;So;6:10;Ne;A", "Start times 1: So"),
  )

  expect refused(pasted(trips)) == [mistake]
  expect shown_at("Akát", pasted(trips)) == ["", "", "", ""]
}

test "a day type between two bands is refused" {
  source = pasted(
    "Daily A 5:00",
    running_times: "Workdays 4:00 Weekend 8:00\nAkát > Buk  2 6\nBuk > Dub  3",
  )
  expect refused(source) == ["Running times 1: Weekend"]
}

test "a heading with one day type inside another is refused, with the trips below it" {
  (heading, word) =
    each(("PD prázdniny", "prázdniny"), ("Workdays school holidays", "school holidays"))
  source = pasted("Školní dny\nA 7:05\n{heading}\nA 7:20")
  expect refused(source) == ["Start times 3: {word}"]
  expect shown_at("Akát", source) == ["7:05", "", "", ""]
}

test "one day type inside another is refused wherever they stand on the line" {
  (trips, word) = each(
    ("PD A 5:00 školní dny", "školní dny"),
    ("Weekend, Sunday\nA 5:00", "Sunday"),
    ("Ne, PD, víkend\nA 5:00", "Ne"),
    ("A 5:00 Daily So", "So"),
  )

  expect refused(pasted(trips)) == ["Start times 1: {word}"]
  expect shown_at("Akát", pasted(trips)) == ["", "", "", ""]
}

test "one day type inside another is refused in the running times, with the rows below it" {
  source = pasted("PD A 5:00", running_times: "PD\nBuk > Dub  3\nPD prázdniny\nAkát > Buk  2")
  expect refused(source) == ["Running times 3: prázdniny"]
  expect shown_at("Akát", source) == ["", "", "", ""]
}

test "different day types with only spaces, a route or a time between them are refused" {
  (trips, word) = each(
    ("Workdays Saturday Sunday\nA 5:00 6:10 7:20", "Saturday"),
    ("A 7:05 ne prázdniny", "prázdniny"),
    ("Prázdniny Weekend\nA 7:00", "Weekend"),
    ("So:\u{a0}Ne:\nA 7:00", "Ne:"),
    ("Workdays A 5:00 6:10 Saturday", "Saturday"),
    ("Workdays A Saturday 5:00", "Saturday"),
    ("So, Ne;A;5:00;Ne", "Ne"),
  )

  expect refused(pasted(trips)) == ["Start times 1: {word}"]
  expect shown_at("Akát", pasted(trips)) == ["", "", "", ""]
}

test "day types that aren't joined are refused in the running times, with the rows below them" {
  heading = each("So Ne 4:00", "So  Ne  4:00", "So 4:00 Ne", "So;4:00;Ne")
  source = pasted("So A 5:00", running_times: "{heading}\nAkát > Buk  2\nBuk > Dub  3")
  expect refused(source) == ["Running times 1: Ne"]
  expect shown_at("Akát", source) == ["", "", "", ""]
}

test "a mistake with day types is explained, and its word is pointed at" {
  (text, mistake) = each(
    (
      "A So 5:00 school days 6:10",
      "school days|“school days” stands between two times, so it isn't clear which it's for. Give each day type its own line.",
    ),
    (
      "PD prázdniny:\nA 7:20",
      "prázdniny:|“PD” includes “prázdniny”. Keep just the one that's meant.",
    ),
    (
      "A 7:05 ne prázdniny",
      "prázdniny|“ne” and “prázdniny” would add up to school holidays and Sundays. If that's meant, put them side by side with a comma. Otherwise give each line just its own day type.",
    ),
    (
      "Workdays A 5:00 Saturday",
      "Saturday|“Workdays” and “Saturday” would add up to school days, school holidays and Saturdays. If that's meant, put them side by side with a comma. Otherwise give each line just its own day type.",
    ),
    ("So Ne A 6:75", "6:75|“6:75” isn't a time, such as 6:05 or “6:00-8:00 every 10”."),
  )

  expect starts_on(:saturday, text) == [mistake]
}

// The rest begin with what a clerk means, write it down in the ways that a clerk might, and read
// the posters back.
table Kind        | english: Str      | czech: Str {
  daily           | "Every day"       | "denně"
  workdays        | "Workdays"        | "PD"
  school_days     | "School days"     | "školní dny"
  school_holidays | "School holidays" | "prázdniny"
  weekend         | "Weekend"         | "víkend"
  saturday        | "Saturday"        | "So"
  sunday          | "Sunday"          | "Ne"
}

table has_day(kind: Kind, day: Day) -> Bool {
  :daily                        | _               => true
  :workdays or :school_days     | :school_day     => true
  :workdays or :school_holidays | :school_holiday => true
  :weekend or :saturday         | :saturday       => true
  :weekend or :sunday           | :sunday         => true
  _                             | _               => false
}

data Name { kind: Kind, is_czech: Bool }
type Names = List<Name> where 1 <= it.size <= 4

fn written(name: Name) -> Text {
  if name.is_czech { name.kind.czech } else { name.kind.english }
}

table Gap     | text: Str {
  one_space   | " "
  tab         | "\t"
  semicolon   | ";"
  two_spaces  | "  "
  empty_cell  | "\t\t"
  padded_cell | " ; "
  wide_comma  | ",   "
}

type Layout = headings | own_lines | columns | days_before_times | days_after_times

// The first day type has a trip at 5:00, the second has one at 6:00, and so on.
fn laid_out(names: Names, layout: Layout, gap: Str) -> Text {
  pairs = List.filled_by(names.size, i => (written(names[i]), "{5 + i}:00"))
  match layout {
    :headings => pairs.map(((day, time)) => "{gap}{day}\nA{gap}{time}").join("\n")
    :own_lines => pairs.map(((day, time)) => "A{gap}{time}{gap}{day}").join("\n")
    :columns => "{gap}{pairs.map(it => it.0).join(gap)}\nA{gap}{pairs.map(it => it.1).join(gap)}"
    :days_before_times => "A {pairs.map(((day, time)) => "{day} {time}").join(gap)}"
    :days_after_times => "A {pairs.map(((day, time)) => "{time} {day}").join(gap)}"
  }
}

test "however day types are laid out, each trip is shown on its own days or the clerk is told" (
  names: Names,
  layout: Layout,
  gap: Gap,
) {
  var meant: List<List<Text>> = [["4:00"], ["4:00"], ["4:00"], ["4:00"]]
  for i, name in names {
    for day in Day.all {
      if has_day(name.kind, day) { meant[Int(day)].push("{5 + i}:00") }
    }
  }

  source = pasted("Daily\nA 4:00\n{laid_out(names, layout, gap.text)}")
  shown = shown_at("Akát", source)
  for at, times in shown { expect times.words().list().all(time => meant[at].has(time)) }
  if source.read().mistakes.is_empty() {
    expect shown == meant.map(times => times.join(" "))
  } else {
    expect names.size > 1 and layout is not :headings | :own_lines
  }
}

test "running times that give each day type its own band on one line are never merged" (
  first: Name,
  second: Name,
  gap: Gap,
) {
  heading = [written(first), "4:00", written(second), "8:00"].join(gap.text)
  source = pasted("Daily A 9:00", running_times: "{heading}\nAkát > Buk  2 6\nBuk > Dub  3")
  expect source.read().mistakes.map(((part, it)) => (part, it.piece?.line))
    == [(:running_times, some(1))]
  expect shown_at("Akát", source) == ["", "", "", ""]
}

// Where a line's day types stand. They're joined if commas or cell borders alone part them.
table Spot            | part: Part     | are_joined: Bool {
  heading             | :trips         | true
  before_times        | :trips         | true
  after_times         | :trips         | true
  before_bands        | :running_times | true
  spaced_heading      | :trips         | false
  spaced_after_times  | :trips         | false
  around_route        | :trips         | false
  around_time         | :trips         | false
  around_trip         | :trips         | false
  spaced_before_bands | :running_times | false
  around_band         | :running_times | false
}

// A trip at 5:00, with all of these day types on the first line of one of the texts.
fn named_at(spot: Spot, names: Names) -> Source {
  words = names.map(written)
  (first, others) = (words[0], words[1..].join(", "))
  text = match spot {
    :heading => "{words.join(", ")}\nA 5:00"
    :before_times => "{words.join(", ")} A 5:00"
    :after_times => "A;5:00;{words.join(";")}"
    :before_bands => "{words.join("\t")} 4:00"
    :spaced_heading => "{words.join(" ")}\nA 5:00"
    :spaced_after_times => "A 5:00 {words.join("  ")}"
    :around_route => "{first};A;{others};5:00"
    :around_time => "A, {first}, 5:00, {others}"
    :around_trip => "{first} A 5:00 {others}"
    :spaced_before_bands => "{words.join(" ")} 4:00"
    :around_band => "{first}\t4:00\t{others}"
  }

  if spot.part == :trips { return pasted(text) }
  kinds = Kind.all.filter(kind => names.any(name => name.kind == kind))
  trips = kinds.map(kind => "{kind.english} A 5:00").join("\n")
  pasted(trips, running_times: "{text}\nAkát > Buk  2\nBuk > Dub  3")
}

// Day types that share a day may be meant to add up, or one may be meant to narrow the other.
// Those that aren't joined may each be meant for some of the times.
test "day types that are named together add up, unless that's in doubt and the clerk is told" (
  names: Names,
  spot: Spot,
) {
  overlapping = names.filter(name => {
    names.any(other => {
      other.kind != name.kind
        and Day.all.any(day => has_day(name.kind, day) and has_day(other.kind, day))
    })
  })

  are_apart = not spot.are_joined and names.any(name => name.kind != names[0].kind)
  in_doubt = if overlapping.is_empty() and are_apart { names.list() } else { overlapping }
  source = named_at(spot, names)
  mistakes = source.read().mistakes.filter(it => it.0 == spot.part).map(it => it.1)
  if in_doubt.is_empty() {
    days = Day.all.filter(day => names.any(name => has_day(name.kind, day)))
    expect mistakes.is_empty()
    for at, times in shown_at("Akát", source) {
      expect times == if days.has(Day.all[at]) { "5:00" } else { "" }
    }
  } else {
    expect shown_at("Akát", source) == ["", "", "", ""]
    expect mistakes.size == 1 and mistakes[0].piece?.line == 1
    quoted = in_doubt.filter(name => mistakes[0].message.contains("“{written(name)}”"))
    expect Set.of(quoted.map(name => name.kind)).size == 2
  }
}
