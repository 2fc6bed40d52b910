// The words for day types that the running times and the trip list understand.
import text_search
import ../rules/timetable { Day }
import ./pieces { Mistake, Piece }

// A bare "holidays" is left out, since it could mean the school's or the public ones.
fn days_called(phrase: Str) -> List<Day>? {
  match text_search.fold(phrase).trim_suffix(":") {
    "daily" | "every day" | "denne" => Day.all.list()
    "workday" | "workdays" | "mon-fri" | "pd" | "po-pa" | "pracovni den" | "pracovni dny" => {
      [:school_day, :school_holiday]
    }
    "school day" | "school days" | "skolni den" | "skolni dny" => [:school_day]
    "school holiday" | "school holidays" | "prazdniny" => [:school_holiday]
    "weekend" | "weekends" | "vikend" => [:saturday, :sunday]
    "saturday" | "saturdays" | "sat" | "sobota" | "so" => [:saturday]
    "sunday" | "sundays" | "sun" | "nedele" | "ne" => [:sunday]
    else => none
  }
}

pub fn is_day_word(word: Str) -> Bool { days_called(word) is not none }

// A day type where a line names it, in one word or two.
pub data DayType { piece: Piece, days: List<Day> }

fn DayType.name(self) -> Text { @piece.text.trim_suffix(":") }

fn DayType.is_wider_than(self, other: DayType) -> Bool {
  @days != other.days and other.days.all(day => @days.has(day))
}

// Takes the day types out of a line, and returns them with the words that are left.
pub fn take_day_types(line: Piece) -> (List<DayType>, List<Piece>) {
  words = line.words()
  var named = List<DayType>(), rest = List<Piece>(), at = 0
  while at < words.size {
    if words.get(at + 1) is some(next)
        and days_called("{words[at].text} {next.text}") is some(days) {
      named.push(DayType { piece: line.spanning(words[at], next), days })
      at += 1
    } else if days_called(words[at].text) is some(days) {
      named.push(DayType { piece: words[at], days })
    } else {
      rest.push(words[at])
    }

    at += 1
  }

  (named, rest)
}

// The days that a line gives to all of its times. It fails if the line could mean something else.
pub fn days_meant(named: [DayType], times: [Piece]) -> List<Day> {
  for day_type in named {
    at = day_type.piece.start
    if times.any(time => time.start < at) and times.any(time => time.start > at) {
      fail day_type.piece.mistake(
        "“{day_type.name()}” stands between two times, so it isn't clear which it's for. Give each day type its own line."
      )
    }
  }

  // "PD prázdniny" could be every workday, or only those in the holidays.
  for narrow in named {
    wide = named.first_where(it => it.is_wider_than(narrow)) else continue
    fail narrow.piece.mistake(
      "“{wide.name()}” includes “{narrow.name()}”. Keep just the one that's meant."
    )
  }

  Day.all.filter(day => named.any(day_type => day_type.days.has(day)))
}

// Different day types only add up if a comma or a cell's border joins them. Otherwise they may
// each be for some of the times, and "ne prázdniny" is Czech for "not in the holidays". This is
// checked last on a line, since any other mistake there has a more exact message.
pub fn check_joined(line: Piece, named: [DayType], rest: [Piece]) {
  for at in 1..named.size {
    (left, right) = (named[at - 1], named[at])
    if left.days != right.days and line.has_only_spaces(left.piece, right.piece) {
      fail unjoined(left, right)
    }

    if named.first_where(it => it.days != right.days) is some(other)
        and rest.any(word => left.piece.start < word.start < right.piece.start) {
      fail unjoined(other, right)
    }
  }
}

fn unjoined(other: DayType, day_type: DayType) -> Mistake {
  days = Day.all.filter(day => other.days.has(day) or day_type.days.has(day)).map(plural)
  sum = "{days[..days.size - 1].join(", ")} and {days[days.size - 1]}"
  day_type.piece.mistake(
    "“{other.name()}” and “{day_type.name()}” would add up to {sum}. If that's meant, put them side by side with a comma. Otherwise give each line just its own day type."
  )
}

pub table plural(day: Day) -> Str {
  :school_day     => "school days"
  :school_holiday => "school holidays"
  :saturday       => "Saturdays"
  :sunday         => "Sundays"
}
