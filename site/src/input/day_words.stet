// The words for day types that the running times and the trip list understand.
import text_search
import ../rules/timetable { Day }
import ./pieces { Piece }

// A bare "holidays" is left out, since it could mean the school's or the public ones.
fn days_called(phrase: Str) -> List<Day>? {
  match text_search.fold(phrase).trim_suffix(":") {
    "daily" | "every day" | "denne" => Day.all.list()
    "workday" | "workdays" | "mon-fri" | "pd" | "po-pa" | "pracovni den" | "pracovni dny" => {
      [:school_day, :school_holiday]
    }
    "school day" | "school days" | "skolni den" | "skolni dny" => [:school_day]
    "school holiday" | "school holidays" | "prazdniny" => [:school_holiday]
    "weekend" | "weekends" | "vikend" => [:saturday, :sunday]
    "saturday" | "saturdays" | "sat" | "sobota" | "so" => [:saturday]
    "sunday" | "sundays" | "sun" | "nedele" | "ne" => [:sunday]
    else => none
  }
}

pub fn is_day_word(word: Str) -> Bool { days_called(word) is not none }

// Takes the day types out of a line's words, and returns them with the words that are left.
pub fn take_days(words: [Piece]) -> (List<Day>, List<Piece>) {
  var named = List<Day>(), rest = List<Piece>(), at = 0
  while at < words.size {
    if words.get(at + 1) is some(next)
        and days_called("{words[at].text} {next.text}") is some(days) {
      named.extend(days)
      at += 1
    } else if days_called(words[at].text) is some(days) {
      named.extend(days)
    } else {
      rest.push(words[at])
    }

    at += 1
  }

  (Day.all.filter(day => named.has(day)), rest)
}

pub table plural(day: Day) -> Str {
  :school_day     => "school days"
  :school_holiday => "school holidays"
  :saturday       => "Saturdays"
  :sunday         => "Sundays"
}
