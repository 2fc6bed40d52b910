// All of a stop's departures in one direction are on one poster.
import unicode
import ../rules/stages
import ../testing/pastes { pasted, refused }
import ./source { Source }

// A short run from Buk, under a heading of its own.
fn with_short_run(heading: Str, route: Str = "S: Buk > Dub") -> Source {
  whole = pasted("So A 5:00\nSo S 6:00")
  Source { ..whole, routes: "{whole.routes}\n{heading}\n{route}" }
}

test "the empty cells after a direction aren't part of its name" {
  posters = stages.all_posters(with_short_run("Směr;Dub;;").read().timetable)
  expect posters.map(it => "{it.place.stop} → {it.place.direction}") == ["Akát → Dub", "Buk → Dub"]
}

test "a direction or a stop that's spelled in two ways is refused" {
  expect refused(with_short_run("Direction: DUB")) == ["Routes 3: DUB"]

  var source = with_short_run("", route: "S: buk > Dub")
  source.running_times += "\nbuk > Dub  3"
  expect refused(source) == ["Routes 4: buk"]
}

// The next test writes a direction and a stop a second time, in the ways that a clerk might, and
// counts the departures on the posters.

type Slip = capitals | small_letters | no_accent | separate_accent | no_comma | no_space | no_period
type Slips = List<Slip> where it.size <= 2

fn written_with(slips: Slips, name: Str) -> Text {
  var text: Text = name
  for slip in slips {
    text = match slip {
      :capitals => unicode.upper(text)
      :small_letters => unicode.lower(text)
      :no_accent => text.replace("á", "a")
      :separate_accent => text.replace("á", "a\u{301}")
      :no_comma => text.replace(",", "")
      :no_space => text.replace(", ", ",")
      :no_period => text.replace(".", "")
    }
  }

  text
}

table Layout  | before: Str   | after: Str {
  by_hand     | "Direction: " | ""
  with_remark | "směr: "      | "  # short runs"
  tabs        | "Směr\t"      | "\t\t"
  semicolons  | "Směr;"       | ";;"
  padded      | "Směr ; "     | " ; ;"
}

test "a stop has one poster with all of its departures, or the clerk is told of a second spelling" (
  in_direction: Slips,
  in_stop: Slips,
  layout: Layout,
) {
  (direction, stop) = ("Lesná, nám.", "Lipová, žel. st.")
  again = written_with(in_stop, stop)
  reading = Source {
    routes: """
      Direction: {direction}
      A: {stop} > Dub
      {layout.before}{written_with(in_direction, direction)}{layout.after}
      S: {again} > Javor
      """,
    running_times: "{stop} > Dub  2\n{again} > Javor  3",
    trips: "Sunday\nA 5:00\nS 6:00",
  }.read()

  if reading.mistakes.is_empty() {
    expect stages.all_posters(reading.timetable).map(poster => Int(poster.read(:sunday).size))
      == [2]
  } else {
    expect in_direction.size + in_stop.size > 0
    expect reading.mistakes[0].1.message.contains(
      if in_direction.is_empty() { stop } else { direction }
    )
  }
}
