// Reads one word of the start times, such as 23:30XP, which is a time and its marks.
import ../../rules/clock { DayStart, Time }
import ../../rules/lists { distinct }
import ../../rules/marks { is_mark }
import ../pieces { Piece }

// `figure` is the word without its marks. In a day that begins at 3:00, a time that's written as
// 0:25 is 24:25 in that day.
pub data ClockTime { figure: Piece, as_written: Time, in_day: Time }

// The two ends of a series, or else just the word.
pub fn ends_of(word: Piece) -> List<Piece> { word.split(["-", "–"]) }

pub fn unmarked(word: Piece) -> Piece { word.cut_letters().0 }

// A time or the ends of a series, with or without marks.
pub fn is_start(word: Piece) -> Bool { clock.parse(unmarked(ends_of(word)[0]).text) is not none }

pub fn read_time(word: Piece, day_start: DayStart) -> ClockTime {
  claim if succeeds { result.in_day >= day_start * 60 }

  figure = unmarked(word)
  as_written = clock.parse(figure.text) else {
    could_be_marks = not word.text.is_empty() and word.text.bytes.all(it => marks.alphabet.has(it))
    hint = if could_be_marks {
      " Write a mark right after its time, as in 6:05{word.text}."
    } else {
      ""
    }

    fail word.mistake("“{word.text}” isn't a time, such as 6:05 or “6:00-8:00 every 10”.{hint}")
  }

  ClockTime { figure, as_written, in_day: clock.in_service_day(as_written, day_start) }
}

pub fn read_marks(word: Piece) -> List<Text> {
  letters = word.cut_letters().1.bytes.map(letter => "{Char(letter)}")
  if letters.first_where(letter => not is_mark(letter)) is some(other) {
    fail word.mistake("“{other}” isn't a mark. Write a capital from A to Z, but not I or O.")
  }

  distinct(letters).sorted()
}
