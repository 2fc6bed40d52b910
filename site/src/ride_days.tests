// A ride never takes a running time that was written for other days. This test draws headings with
// and without day types and bands, and gives each a row whose figure tells which heading it's
// under.
import ./input/source { Source }
import ./rules/timetable { Day }

table Days | text: Str {
  unnamed  | ""
  daily    | "Daily"
  workdays | "Workdays"
  weekend  | "So, Ne"
}

table includes(days: Days, day: Day) -> Bool {
  :unnamed or :daily | _                              => true
  :workdays          | :school_day or :school_holiday => true
  :weekend           | :saturday or :sunday           => true
  _                  | _                              => false
}

data Heading { days: Days, has_bands: Bool }
type Headings = List<Heading> where 1 <= it.size <= 4

fn running_times_under(headings: Headings) -> Text {
  var text = ""
  for at, heading in headings {
    bands = if heading.has_bands { "4:00 6:30" } else { "" }
    text.add("{heading.days.text} {bands}\nAkát > Buk {at}  {at + 1}\n")
  }

  text
}

test "a running time only holds on the days that were last named above it" (
  headings: Headings,
  day: Day,
) {
  routes = List.filled_by(headings.size, at => "R{at}: Akát > Buk {at}")
  day_word = ["School days", "School holidays", "Saturday", "Sunday"][Int(day)]
  is_plain = headings.all(it => it.days != :unnamed or not it.has_bands)
    or headings.all(it => it.days is :unnamed | :daily)

  for at in 0..headings.size {
    reading = Source {
      routes: "Direction: Buk\n{routes.join("\n")}",
      running_times: running_times_under(headings),
      trips: "{day_word} R{at} 7:00",
    }.read()

    last_named = headings[..at + 1].last_where(it => it.days != :unnamed)?.days else :unnamed
    if reading.mistakes.is_empty() {
      expect includes(last_named, day)
      expect reading.timetable.routes[at].trips[0].times[1] == 7 * 60 + at + 1
    } else {
      expect not (is_plain and includes(last_named, day))
    }
  }
}
