// Finds the marks in the start times that no poster would show.
import ../rules/marks { Notes }
import ./pieces { Mistake }
import ./route_list { Variant, are_well_formed }
import ./trip_list { TripList }
import ./trips/start_times { Written }

// Each mark has a note, which applies as its trip leaves the first stop.
pub spec fn are_all_shown(starts: TripList, variants: [Variant], notes: Notes) -> Bool {
  every start, written in starts.starts {
    every variant in variants {
      variant.code != start.code or are_shown_on(variant, written, notes)
    }
  }
}

spec fn are_shown_on(variant: Variant, written: Written, notes: Notes) -> Bool {
  every mark in written.marks { notes.apply(mark, variant.stops[1..]) }
}

pub fn check(starts: TripList, variants: [Variant], notes: Notes) -> List<Mistake> {
  proved require are_well_formed(variants)
  claim result.is_empty() == are_all_shown(starts, variants, notes)

  // One word may give many starts.
  var mistakes = Set<Mistake>()
  for start, written in starts.starts {
    variant = variants.first_where(it => it.code == start.code) else continue
    if unshown_mark(variant, written, notes) is some(mistake) { mistakes.add(mistake) }
  }

  mistakes.keys()
}

fn unshown_mark(variant: Variant, written: Written, notes: Notes) -> Mistake? {
  require variant.stops.size > 0
  claim (result is none) == are_shown_on(variant, written, notes)

  mark = try written.marks.first_where(it => not notes.shows(it, variant.stops[1..]))
  written.marked.mistake(match notes.by_mark.get(mark)?.before {
    some(stop) => "Note {mark} would never be shown, since route {variant.code} doesn't have {stop} ahead of it. Take the {mark} off, or write another stop in its note."
    none =>
      "Mark {mark} has no note. Write “{mark}:” and its words in the Notes, or take the {mark} off."
  })
}
