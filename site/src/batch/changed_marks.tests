// A change to notes or marks makes just those posters due that would read differently.
import test_tabs { BrowserTab, css }
import ../rules/clock
import ../rules/stages
import ../rules/timetable { Day }
import ../sheet/heading { Heading }
import ../testing/model { Mark, Plan, Run, all_driven, written }
import ../testing/print_steps { list_rows, open_recorded, summary }
import ../testing/sample_lines { dub_line, marked_trips, noted_line, usual_notes }
import ../testing/steps { go_to, poster_at, store_line }
import ./batch { Batch, Printed }
import ./differences

// Each due poster's stop, what's said of it, and the minutes that are highlighted on it.
fn changes_after(tab: BrowserTab, trips: Str, notes: Str) -> List<Text> {
  store_line(tab, dub_line(trips, notes: notes))
  go_to(tab, "Print")
  rows = list_rows(tab)
  go_to(tab, "Timetable")
  rows.map(row => {
    tab.type("Poster", row.place())
    ([row.stop, row.changes] + tab.texts(css(".preview .fresh"))).join("|")
  })
}

test "an edit that no poster shows makes nothing due" with test_tabs {
  set_time_limit(120s)
  tab = open_recorded(noted_line(marked_trips), button: "Print 3 posters")
  for (trips, notes) in [
    (marked_trips, usual_notes.replace("Low floor.", "Step-free.")),
    (marked_trips, usual_notes.lines().reversed().join("\n")),
    (marked_trips, usual_notes.replace("P: ", "P;  ")),
    (marked_trips.replace("XP", "PX"), usual_notes),
  ] {
    store_line(tab, dub_line(trips, notes: notes))
    expect summary(tab) == "Every poster is up to date"
  }
}

test "changed marks are told as that, and highlighted, but a letter that gave way isn't"
    with test_tabs {
  set_time_limit(120s)
  tab = open_recorded(noted_line(marked_trips), button: "Print 3 posters")
  expect changes_after(tab, marked_trips.replace("8:00P", "8:00"), usual_notes)
    == ["Akát|Workdays: changed marks at 8:00.|00C", "Buk|Workdays: changed marks at 8:02.|02C"]
  expect changes_after(tab, marked_trips.replace("7:00", "7:00C"), usual_notes) == [
    "Akát|Workdays: changed marks at 7:00.|00C",
    "Buk|Workdays: changed marks at 7:02.|02C",
    "Cedr|Workdays: changed marks at 7:05.|05C",
  ]
  expect poster_at(tab, "Akát").starts_with("Workdays|7 00C|8 00E,P|")
}

test "a reworded note is named by its mark, and a new “All” note is told" with test_tabs {
  set_time_limit(120s)
  tab = open_recorded(noted_line(marked_trips), button: "Print 3 posters")
  expect changes_after(tab, marked_trips, usual_notes.replace("24 December", "Christmas Eve"))
    == ["Akát", "Buk", "Cedr"].map(stop => "{stop}|Note X has been reworded.")
  expect changes_after(tab, marked_trips, usual_notes + "\nAll: Zone 100")
    == ["Akát", "Buk", "Cedr"].map(stop => "{stop}|The “All” notes have changed.")
}

// Other marks for one run.
data MarkEdit { plan: u8, run: u8, marks: List<Mark> }

test "other marks make just those posters due that would read differently, and are told as that" (
  drawn: List<Plan>,
  mark_edits: List<MarkEdit>,
) {
  // There are few times, so that trips often share a minute.
  plans = drawn.map(plan => Plan {
    ..plan,
    runs: plan.runs.map(run => Run { ..run, start: run.start % 3 * 60 }),
  })

  var edited = copy plans
  for change in mark_edits {
    if plans.is_empty() { break }
    edit runs = edited[Int(change.plan) % plans.size].runs
    if runs.size > 0 { runs[Int(change.run) % runs.size].marks = change.marks }
  }

  heading = Heading {}
  var batch = Batch()
  for poster in stages.all_posters(written(plans, 0).read().timetable) {
    batch.record(heading, poster)
  }

  var source = written(edited, 0)
  source.notes = source.notes.lines().reversed().join("\n")
  posters = stages.all_posters(source.read().timetable)
  (were, are) = (all_driven(plans, 0), all_driven(edited, 0))
  for poster in posters {
    here = are.filter(it => it.0 == poster.place.direction and it.1 == poster.place.stop)
    changed = here.filter(it => are.count(other => other == it) > were.count(other => other == it))
    expect batch.due(heading, posters).has(poster) == not changed.is_empty()

    before = batch.printed[poster.place]
    expect differences.fresh(before.poster, poster)
      == Set.of(changed.map(it => (Day.all[it.2], clock.Time(it.3))))
    lines = differences.describe(before, Printed { heading, poster })
    expect lines.is_empty() == changed.is_empty()
    expect lines.all(line => line.contains(": changed marks at ") and not line.has(';'))
  }
}
