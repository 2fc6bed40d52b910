// A shift, such as the +3 in "A 7:00 7:58 +3", moves each trip of its line by a few minutes.
import ./pieces { Mistake, Piece }

pub type Shift = Int where -59 <= it <= 59

const signs: List<Text> = ["+", "-", "–", "−"]
const digits = ascii_set("0123456789")

// What follows the sign that a word begins with.
fn unsigned(word: Str) -> Str? {
  word.strip_prefix(try signs.first_where(it => word.starts_with(it)))
}

// A sign before a digit is taken for a shift, even for one that can't be used.
pub fn is_signed(word: Piece) -> Bool {
  unsigned(word.text)?.bytes.first() is some(first) and first.is_digit()
}

fn parse(word: Str) -> Shift? {
  minutes = try (try unsigned(word)).parse_digits(10)
  Shift.of(if word.starts_with("+") { minutes } else { -minutes })
}

pub fn read(word: Piece, line: Piece) -> Shift {
  shift = parse(word.text) else fail word.mistake(
    "“{word.text}” isn't a shift. Write a plus or a minus with whole minutes from 0 to 59, such as +3 or -2."
  )

  if line.after(word).words().first() is some(next) {
    fail word.mistake(
      "“{next.text}” can't follow a shift. Write just one shift, as the last word of its line."
    )
  }

  shift
}

// A line that ends as "7:00+3" or "7:00 + 3" does is refused like any other slip, since it could
// be one. Its mistake also says how to write the shift that may have been meant.
pub fn with_hint(mistake: Mistake, line: Piece) -> Mistake {
  words = line.words()
  if words.any(is_signed) { return mistake }
  text = line.spanning(words[0], words[words.size - 1]).name()
  before = text.trim_end_chars(digits)
  sign = signs.first_where(it => before.trim_end().ends_with(it)) else return mistake
  meant = "{sign}{text.last_bytes(text.size - before.size)}"
  if parse(meant) is none { return mistake }
  Mistake {
    ..mistake,
    message: "{mistake.message} If “{meant}” is a shift, write it as one word, with a space before it.",
  }
}
