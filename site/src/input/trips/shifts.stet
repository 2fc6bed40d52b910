// A shift, such as the +3 in "A 7:00 7:58 +3", moves each trip of its line by a few minutes.
import ../../rules/clock { DayStart, Time }
import ../pieces { Mistake, Piece }
import ./route_codes { code_in }
import ./series { is_every }
import ./start_times { StartTime }
import ./start_words { is_start }

pub type Shift = Int where -59 <= it <= 59

const signs: List<Text> = ["+", "-", "–", "−"]
const digits = ascii_set("0123456789")

// What follows the sign that a word begins with.
fn unsigned(word: Str) -> Str? {
  word.strip_prefix(try signs.first_where(it => word.starts_with(it)))
}

// A sign before a digit is taken for a shift, even for one that can't be used.
pub fn is_signed(word: Piece) -> Bool {
  unsigned(word.text)?.bytes.first() is some(first) and first.is_digit()
}

fn parse(word: Str) -> Shift? {
  minutes = try (try unsigned(word)).parse_digits(10)
  Shift.of(if word.starts_with("+") { minutes } else { -minutes })
}

// A line's shift, which is 0 if it has none, and those of `words` that come before it.
pub fn take_shift(words: [Piece], line: Piece, codes: [Text]) -> (Shift, List<Piece>) {
  claim if not words.any(is_signed) { succeeds and result.0 == 0 and result.1 == words }

  at = shift_at(words, codes) else return (0, words.list())
  (read(words[at], line), words[..at].list())
}

// A route's code may look like a shift. It's only taken for one at the end of a line that has its
// route already.
fn shift_at(words: [Piece], codes: [Text]) -> Int? {
  for at, word in words {
    if not is_signed(word) { continue }
    if code_in(word, codes) is none { return at }
    if at == 0 or at < words.size - 1 { continue }
    follows_times = is_start(words[at - 1]) or (at > 1 and is_every(words[at - 2]))
    if code_in(words[0], codes) is not none or not follows_times { return at }
  }

  none
}

fn read(word: Piece, line: Piece) -> Shift {
  shift = parse(word.text) else fail word.mistake(
    "“{word.text}” isn't a shift. Write a plus or a minus with whole minutes from 0 to 59, such as +3 or -2."
  )

  if line.after(word).words().first() is some(next) {
    fail word.mistake(
      "“{next.text}” can't follow a shift. Write just one shift, as the last word of its line."
    )
  }

  shift
}

pub fn moved(times: [StartTime], shift: Shift, day_start: DayStart) -> List<StartTime> {
  claim fails == any listed in times { listed.time + shift < day_start * 60 }
  claim if succeeds {
    result.size == times.size and every at, listed in times {
      result[at].time == listed.time + shift and result[at].written == listed.written
    }
  }

  // Putting it at the day's end, as if it were written so, would move it by nearly a whole day.
  if times.first_where(it => it.time + shift < day_start * 60) is some(early) {
    otherwise = if day_start > 0 { ", or begin the service day earlier" } else { "" }
    fail early.written.word.mistake(
      "The shift would move the {clock.show(early.time)} trip to before {day_start}:00, when its service day begins. Write a smaller shift{otherwise}."
    )
  }

  // The latest start that can be written is at 46:59, so no shift takes one to a second midnight.
  times.map(it => StartTime { ..it, time: Time(it.time + shift) })
}

// A line that ends as "7:00+3" or "7:00 + 3" does is refused like any other slip, since it could
// be one. Its mistake also says how to write the shift that may have been meant.
pub fn with_hint(mistake: Mistake, line: Piece) -> Mistake {
  words = line.words()
  if words.any(is_signed) { return mistake }
  text = line.spanning(words[0], words[words.size - 1]).name()
  before = text.trim_end_chars(digits)
  sign = signs.first_where(it => before.trim_end().ends_with(it)) else return mistake
  meant = "{sign}{text.last_bytes(text.size - before.size)}"
  if parse(meant) is none { return mistake }
  Mistake {
    ..mistake,
    message: "{mistake.message} If “{meant}” is a shift, write it as one word, with a space before it.",
  }
}
