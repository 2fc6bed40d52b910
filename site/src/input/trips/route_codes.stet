// Finds the route that a line of trips is for.
import ../pieces { Piece }
import ./series { is_every }
import ./start_words { is_start }

pub fn code_in(word: Piece, codes: [Text]) -> read Text? {
  codes.first_where(code => code == word.text.trim_suffix(":"))
}

// The route's code comes before the times or after them.
pub fn take_code(words: [Piece], codes: [Text]) -> (Text, List<Piece>) {
  claim if succeeds { codes.has(result.0) }

  (first, last) = (words[0], words[words.size - 1])
  if code_in(first, codes) is some(code) {
    if words.size == 1 {
      fail first.mistake("Give the start times of route {code} on its line.")
    }

    return (code, words[1..].list())
  }

  if is_start(first)
      and code_in(last, codes) is some(code)
      and not is_every(words[words.size - 2]) {
    return (code, words[..words.size - 1].list())
  }

  if is_start(first) {
    fail first.mistake("Say which route this is. The routes are {codes.join(", ")}.")
  }

  fail first.mistake("There's no route {first.text}. The routes are {codes.join(", ")}.")
}
