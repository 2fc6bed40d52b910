// Reads the route variants, which look like this:
//
//     Depot: Vozovna
//     Direction: Lesná
//     A: Nádraží > Divadlo > Nemocnice > Lesná
//     AV: Nádraží ... Nemocnice > Vozovna
import text_search
import ../rules/clock
import ./day_words
import ./names { Names }
import ./pieces { Mistake, Piece }
import ./text_lines { lines_of }

pub data Variant { code: Text, direction: Text, stops: List<Text> }

pub data RouteList {
  variants: List<Variant> = [],
  depots: List<Text> = [],
  mistakes: List<Mistake> = [],
}

pub fn RouteList.codes(self) -> List<Text> { @variants.map(variant => variant.code) }

pub fn RouteList.calls_at(self, stop: Str) -> Bool { @variants.any(it => it.stops.has(stop)) }

// Each route has a code of its own, and somewhere to go.
pub spec fn are_well_formed(variants: [Variant]) -> Bool {
  every at, variant in variants {
    variant.stops.size >= 2 and every earlier in 0..at { variants[earlier].code != variant.code }
  }
}

pub fn read(text: Str) -> RouteList {
  claim are_well_formed(result.variants)

  var list = RouteList {}, direction: Text? = none, depots = List<Piece>()
  var direction_names = Names(), stop_names = Names()
  for line in lines_of(text) {
    label = line.piece.split([":", "\t", ";"])[0]
    (kind, rest) = (kind_of(label), after_label(line.piece, label))
    if line.broken_cell is some(cell) {
      list.mistakes.push(cell.mistake("“{cell.text}” is a spreadsheet's error, and not a name."))

      // A route is left out, or the preview would show the cell as a stop. Other lines still count.
      if kind == :route { continue }
    }

    match kind {
      :depots => depots.append(rest.phrases())
      :direction => {
        direction = rest.name()
        direction_names.add(rest) catch mistake { list.mistakes.push(mistake) }
      }
      :route => list.add(label, rest, direction, edit stop_names) catch mistake {
        list.mistakes.push(mistake)
      }
    }
  }

  for depot in depots {
    if list.calls_at(depot.name()) {
      list.depots.push(depot.name())
    } else if list.mistakes.is_empty() {
      list.mistakes.push(list.unknown_stop(depot))
    }
  }

  list
}

type LineKind = depots | direction | route

fn kind_of(label: Piece) -> LineKind {
  match text_search.fold(label.text) {
    "depot" | "vozovna" => :depots
    "direction" | "smer" => :direction
    else => :route
  }
}

// A spreadsheet pads a short row with empty cells, which are left out too.
fn after_label(line: Piece, label: Piece) -> Piece {
  rest = line.after(label).without_empty_cells()
  separators = rest.text.size - rest.text.trim_start_chars(ascii_set(":;\t ")).size
  rest.after(Piece { ..rest, text: rest.text.first_bytes(separators) })
}

pub fn RouteList.unknown_stop(self, stop: Piece) -> Mistake {
  stops = @variants.flat_map(variant => variant.stops)
  hint = match stops.first_where(it => text_search.fold(it) == text_search.fold(stop.name())) {
    some(similar) => " Did you mean “{similar}”?"
    none => ""
  }

  stop.mistake("No route calls at “{stop.name()}”.{hint}")
}

fn RouteList.add(edit self, code: Piece, stop_list: Piece, heading: Text?, edit stop_names: Names) {
  if code.words().size != 1 or code.words()[0] != code or stop_list.text.is_empty() {
    fail code.mistake(
      "Begin with a one-word code and a colon, as in “A: Nádraží > Divadlo” or “Direction: Lesná”."
    )
  }

  if day_words.is_day_word(code.text) or clock.parse(code.text) is not none {
    fail code.mistake(
      "“{code.text}” would be read as a day or a time. Give the route another code."
    )
  }

  if @variants.any(variant => variant.code == code.text) {
    fail code.mistake("There's already a route {code.text}.")
  }

  direction = heading else ""
  if direction.is_empty() {
    fail code.mistake("Put a line such as “Direction: Lesná” above route {code.text}.")
  }

  stops = @read_stops(stop_list, direction, edit stop_names)
  if stops.size < 2 {
    fail stop_list.mistake("A route needs at least two stops, with > between them.")
  }

  @variants.push(Variant { code: code.text, direction, stops })
}

fn RouteList.read_stops(
  self,
  stop_list: Piece,
  direction: Str,
  edit stop_names: Names,
) -> List<Text> {
  var stops = List<Text>(), has_gap = false
  for phrase in stop_list.phrases() {
    for i, stop in phrase.split(["...", "…"]) {
      if i > 0 { has_gap = true }
      if stop.text.is_empty() { continue }
      stop_names.add(stop)
      if has_gap {
        from = stops.last() else fail phrase.mistake("Name a stop before the dots.")
        stops.append(@fill_dots(from, stop, direction))
      }

      if stops.last() == stop.name() { fail stop.mistake("“{stop.name()}” comes twice in a row.") }
      stops.push(stop.name())
      has_gap = false
    }
  }

  if has_gap { fail stop_list.mistake("Name a stop after the dots.") }
  stops
}

// Dots follow the first earlier route of the same direction that links the two stops, or else the
// first of another direction, backward.
fn RouteList.fill_dots(self, from: Str, stop: Piece, direction: Str) -> List<Text> {
  to = stop.name()
  own = @variants.filter(it => it.direction == direction)
  if first_way(own.map(it => it.stops), from, stop) is some(way) { return way }

  others = @variants.filter(it => it.direction != direction)
  way = first_way(others.map(it => it.stops.reversed()), from, stop) else fail stop.mistake(
    "No route above links “{from}” with “{to}”, so the dots can't be filled in."
  )

  // With two other directions, there's no telling which of them this one runs against.
  if others.any(it => it.direction != others[0].direction)
      and first_way(others.map(it => it.stops), from, stop) is some(forward)
      and forward != way {
    fail stop.mistake(
      "The routes above go different ways between “{from}” and “{to}”, so write the stops out."
    )
  }

  way
}

// The stops between the two, on the first of the routes that goes from one to the other.
fn first_way(routes: [List<Text>], from: Str, to: Piece) -> List<Text>? {
  for stops in routes {
    start = stops.find_where(stop => stop == from) else continue
    end = stops.find_last_where(stop => stop == to.name()) else continue
    if end <= start { continue }

    // This is the route's longest way, so any other begins or ends inside it.
    way = stops[start + 1..end].list()
    if way.has(from) or way.has(to.name()) {
      fail to.mistake(
        "The route that these dots would follow has more than one way from “{from}” to “{to.name()}”, so write the stops out."
      )
    }

    return way
  }

  none
}
