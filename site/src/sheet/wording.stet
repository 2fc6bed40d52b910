// The words that are printed on a poster, in the language of its passengers.
import time
import ../rules/footnotes { Footnote }
import ../rules/hours { Row }
import ../rules/poster { Poster, Ride }
import ../rules/timetable { Day }

pub table Language | title: Str | tag: Literal {
  czech            | "Čeština"  | "cs"
  english          | "English"  | "en"
}

pub table Phrase  | english: Str                             | czech: Str {
  towards         | "towards"                                | "směr"
  ride_minutes    | "Minutes from here"                      | "Doba jízdy v minutách"
  depot           | "depot"                                  | "vozovna"
  after_midnight  | "after midnight"                         | "po půlnoci"
  no_service      | "No departures"                          | "Nejede"
  valid_from      | "Valid from"                             | "Platí od"
  every_day       | "Every day"                              | "Denně"
  workdays        | "Workdays"                               | "Pracovní dny"
  school_days     | "School days"                            | "Školní dny"
  school_holidays | "Workdays in school holidays"            | "Pracovní dny o prázdninách"
  weekend         | "Saturdays, Sundays and public holidays" | "Soboty, neděle a svátky"
  saturdays       | "Saturdays"                              | "Soboty"
  sundays         | "Sundays and public holidays"            | "Neděle a svátky"
  depot_journey   | "Depot journey."                         | "Jede do vozovny."
  span_key        | "A span of hours has the same minutes in each hour." | "V rozmezí hodin platí stejné minuty každou hodinu."
  night_key       | "“After midnight” is the night that follows the day." | "„Po půlnoci“ je noc, která po daném dni následuje."
}

pub fn Language.say(self, phrase: Phrase) -> Text { @pick(phrase.english, phrase.czech) }

fn Language.pick(self, english: Str, czech: Str) -> Text {
  match self {
    :english => english
    :czech => czech
  }
}

pub fn Language.days(self, days: [Day]) -> Text {
  if days.size == Day.all.size { return @say(:every_day) }
  workdays = workday_phrase(days.has(:school_day), days.has(:school_holiday))
  weekend = weekend_phrase(days.has(:saturday), days.has(:sunday))
  [workdays, weekend].filter_map(phrase => phrase.map(it => @say(it))).join(" + ")
}

table workday_phrase(in_term: Bool, in_holidays: Bool) -> Phrase? {
  true  | true  => :workdays
  true  | false => :school_days
  false | true  => :school_holidays
  false | false => none
}

table weekend_phrase(on_saturday: Bool, on_sunday: Bool) -> Phrase? {
  true  | true  => :weekend
  true  | false => :saturdays
  false | true  => :sundays
  false | false => none
}

pub fn Language.date(self, day: time.Date) -> Text {
  months = [
    "January", "February", "March", "April", "May", "June", "July", "August", "September",
    "October", "November", "December",
  ]
  @pick("{day.day} {months[day.month - 1]} {day.year}", "{day.day}. {day.month}. {day.year}")
}

pub fn hours(row: Row) -> Text { span(row.first_hour % 24, row.last_hour % 24) }

// What stands beside a minute: the page's own letter, and then the clerk's marks.
pub fn letters(letter: Text?, marks: [Text]) -> Text {
  own = letter else return marks.join(",")
  ([own] + marks).join(",")
}

pub fn ride(minutes: Ride) -> Text { span(minutes.least, minutes.most) }

fn span(from: Int, to: Int) -> Text {
  if from == to { "{from}" } else { "{from}–{to}" }
}

// The sentences at the foot of a poster that tell how to read its hours, if it needs them.
pub fn Language.key(self, poster: Poster) -> Text {
  rows = poster.columns.flat_map(column => column.rows)
  var sentences = List<Text>()
  if rows.any(row => row.first_hour != row.last_hour) { sentences.push(@say(:span_key)) }
  if rows.any(row => row.is_after_midnight()) { sentences.push(@say(:night_key)) }
  sentences.join(" ")
}

// Each letter on a poster with its meaning, in alphabetical order.
pub fn Language.legend(self, poster: Poster) -> List<(Text, Text)> {
  ways = poster.footnotes.map(footnote => (footnote.letter, @footnote(footnote, poster)))
  (ways + poster.notes.map(note => (note.mark, note.words))).sorted()
}

// A footnote in words. With the poster's list of stops, it gives every stop that the trip makes.
pub fn Language.footnote(self, footnote: Footnote, poster: Poster) -> Text {
  way = @way(footnote, poster.place.stop, poster.usual)
  if footnote.onward(poster.usual).last() is some(end) and poster.depots.has(end) {
    return "{@say(:depot_journey)} {way}"
  }

  way
}

fn Language.way(self, footnote: Footnote, here: Str, usual: [Text]) -> Text {
  if footnote.rejoined > 0 { return @detour(footnote, here, usual) }
  if footnote.instead.last() is some(end) {
    leg = @leg(footnote.kept, footnote.instead[..footnote.instead.size - 1], end, usual)
    return @pick("{leg}, and ends there.", "{leg}, kde končí.")
  }

  end = @usual_stop(footnote.kept - 1, usual)
  @pick("Goes only as far as {end}.", "Jede jen do zastávky {end}.")
}

fn Language.detour(self, footnote: Footnote, here: Str, usual: [Text]) -> Text {
  back_at = usual.size - footnote.rejoined
  leg = @leg(footnote.kept, footnote.instead, @usual_stop(back_at, usual), usual)
  rest = if footnote.rejoined > 1 { @pick(", then as usual.", " a dál po své trase.") } else { "." }

  // The usual way may come back here, but a trip that skips that visit still calls here now.
  onward = footnote.onward(usual)
  missed = usual[footnote.kept..back_at].filter(stop => stop != here and not onward.has(stop))
  if missed.is_empty() { return leg + rest }
  leg + rest + @pick(" Doesn't call at {@chain(missed)}.", " Vynechá {stops_in_czech(missed)}.")
}

// The part of a trip that's off the usual way, from the last of the `kept` stops.
fn Language.leg(self, kept: Size, via: [Text], to: Str, usual: [Text]) -> Text {
  from = if kept == 0 {
    @pick("From here,", "Odtud")
  } else {
    last_kept = @usual_stop(kept - 1, usual)
    @pick("After {last_kept},", "Ze zastávky {last_kept}")
  }

  if via.is_empty() {
    return @pick("{from} goes straight to {to}", "{from} jede přímo do zastávky {to}")
  }

  @pick(
    "{from} goes via {@chain(via)} to {to}",
    "{from} jede přes {stops_in_czech(via)} do zastávky {to}",
  )
}

// A route with a loop passes some stops twice, and then a name alone wouldn't say where.
fn Language.usual_stop(self, at: Int, usual: [Text]) -> Text {
  name = usual[at]
  if usual.count(stop => stop == name) == 1 { return name }
  visit = usual[..at + 1].count(stop => stop == name)
  @pick("{name} (visit {visit})", "{name} ({visit}. průjezd)")
}

// Names may have commas in them, so dashes keep them apart, and a name with its own dash is quoted.
fn Language.chain(self, stops: [Text]) -> Text {
  names = stops.map(stop => {
    has_dash = stop.words().any(word => word is "-" | "–" | "—")
    if has_dash { @pick("“{stop}”", "„{stop}“") } else { stop }
  })

  names.join(" – ")
}

fn stops_in_czech(stops: [Text]) -> Text {
  "{if stops.size == 1 { "zastávku" } else { "zastávky" }} {Language.czech.chain(stops)}"
}
