// The clerk's notes and marks on the page, with posters that were worked out by hand.
import test_tabs { BrowserTab, css }
import ./testing/print_steps { list_rows, open_recorded, summary }
import ./testing/sample_lines { dub_line, marked_trips, noted_line, usual_notes }
import ./testing/steps { go_to, open_line, paste, poster_at, refusals, store_line }

with test_tabs

test "a mistake in the notes is listed at its line, and stops the printing" {
  set_time_limit(120s)
  tab = open_line(noted_line("Daily A 7:00"))
  for notes in [
    "P:", "p: Low floor.", "O: Low floor.", "PX: Low floor.", "Low floor.", "P: One.\nP: Two.",
    "N before Jedle: Waits.", "P;#REF!",
  ] {
    paste(tab, "Notes", notes)
    expect refusals(tab) == ["Notes, line {notes.lines().size}"]
  }

  paste(tab, "Notes", usual_notes)
  expect tab.texts(css(".verdict")) == ["No mistakes. 3 routes and 3 posters."]
}

test "a trip's marks go with it to every stop, also after midnight" {
  tab = open_line(noted_line(marked_trips))
  weekend = "Saturdays, Sundays and public holidays|No departures"
  (short_run, mine) = ("C|Goes only as far as Cedr.", "P|Fridays only.|X|Not on 24 December.")
  expect poster_at(tab, "Akát") == "Workdays|7 00|8 00C,P|23 58P,X|{weekend}|{short_run}|{mine}"
  expect poster_at(tab, "Buk")
    == "Workdays|7 02|8 02C,P|after midnight|0 00P,X|{weekend}|{short_run}|{mine}"
  expect poster_at(tab, "Cedr") == "Workdays|7 05|after midnight|0 03P,X|{weekend}|{mine}"
}

test "days share a column, and hours a row, just when their marks agree too" {
  trips = "Weekend A 6:00-7:00 every 60 8:00-9:00 every 60X\nSaturday A 12:00\nSunday A 12:00X"
  tab = open_line(noted_line(trips))
  (morning, note) = ("6–7 00|8–9 00X", "X|Not on 24 December.")
  expect poster_at(tab, "Akát")
    == "Workdays|No departures|Saturdays|{morning}|12 00|Sundays and public holidays|{morning}|12 00X|{note}"
  paste(tab, "Start times", trips.replace("12:00\n", "12:00X\n"))
  expect poster_at(tab, "Akát")
    == "Workdays|No departures|Saturdays, Sundays and public holidays|{morning}|12 00X|{note}"
}

test "the page's own letters skip just the marks that this poster shows" {
  tab = open_line(noted_line("Daily K 7:00\nDaily A 8:00C"))
  expect poster_at(tab, "Akát") == "Every day|7 00E|8 00C|C|Low floor.|E|Goes only as far as Cedr."
  expect tab.texts(css(".preview .ahead")) == ["2 Buk", "5 Cedr", "9 Dub"]
  paste(tab, "Start times", "Daily K 7:00\nDaily A 8:00\nDaily S 9:00C")
  expect poster_at(tab, "Akát") == "Every day|7 00C|8 00|C|Goes only as far as Cedr."
  expect poster_at(tab, "Cedr") == "Every day|8 05|9 00C|C|Low floor."
}

test "a “before” note is only shown while its stop is ahead" {
  line = noted_line("Saturday A 7:00N\nSunday A 7:00")
  tab = open_line(line)
  note = "N|Connects at Cedr with line 4."
  for (stop, minute) in [("Akát", "00"), ("Buk", "02")] {
    expect poster_at(tab, stop)
      == "Workdays|No departures|Saturdays|7 {minute}N|Sundays and public holidays|7 {minute}|{note}"
  }

  expect poster_at(tab, "Cedr")
    == "Workdays|No departures|Saturdays, Sundays and public holidays|7 05"
  paste(tab, "Routes", line.source.routes + "\nL: Akát > Buk > Cedr > Buk > Dub")
  paste(tab, "Running times", line.source.running_times + "\nBuk > Dub  4")
  paste(tab, "Start times", "Daily L 7:00N")
  expect poster_at(tab, "Buk")
    == "Every day|7 02N 08C|C|From here, goes straight to Dub. Doesn't call at Cedr.|{note}"
}

test "every poster has the “All” notes below its footnotes, as they were written" {
  notes = "# ours\nVše: Prázdniny: 1. 7.; volejte #12 <b>\nN před Buk;Čeká na vlak.\nAll: Zone 100"
  tab = open_line(dub_line("Daily A 7:00N", notes: notes))
  notices = "Prázdniny: 1. 7.; volejte #12 <b>|Zone 100"
  expect poster_at(tab, "Akát") == "Every day|7 00N|N|Čeká na vlak.|{notices}"
  expect poster_at(tab, "Buk") == "Every day|7 02|{notices}"
  expect poster_at(tab, "Cedr") == "Every day|7 05|{notices}"
}

test "a spreadsheet's empty cells aren't printed with a note" {
  notes = "P;Fridays only.;;\nAll;;Zone 100\nAll: Zone 100; zone 101;"
  tab = open_line(dub_line("Daily A 7:00P", notes: notes))
  expect poster_at(tab, "Akát") == "Every day|7 00P|P|Fridays only.|Zone 100|Zone 100; zone 101"
}

// Each due poster's stop, what's said of it, and the minutes that are highlighted on it.
fn changes_after(tab: BrowserTab, trips: Str, notes: Str) -> List<Text> {
  store_line(tab, dub_line(trips, notes: notes))
  go_to(tab, "Print")
  rows = list_rows(tab)
  go_to(tab, "Timetable")
  rows.map(row => {
    tab.type("Poster", row.place())
    ([row.stop, row.changes] + tab.texts(css(".preview .fresh"))).join("|")
  })
}

test "an edit that no poster shows makes nothing due" {
  set_time_limit(120s)
  tab = open_recorded(noted_line(marked_trips), button: "Print 3 posters")
  for (trips, notes) in [
    (marked_trips, usual_notes.replace("Low floor.", "Step-free.")),
    (marked_trips, usual_notes.lines().reversed().join("\n")),
    (marked_trips, usual_notes.replace("P: ", "P;  ")),
    (marked_trips.replace("XP", "PX"), usual_notes),
  ] {
    store_line(tab, dub_line(trips, notes: notes))
    expect summary(tab) == "Every poster is up to date"
  }
}

test "changed marks are told as that, and highlighted, but a letter that gave way isn't" {
  set_time_limit(120s)
  tab = open_recorded(noted_line(marked_trips), button: "Print 3 posters")
  expect changes_after(tab, marked_trips.replace("8:00P", "8:00"), usual_notes)
    == ["Akát|Workdays: changed marks at 8:00.|00C", "Buk|Workdays: changed marks at 8:02.|02C"]
  expect changes_after(tab, marked_trips.replace("7:00", "7:00C"), usual_notes) == [
    "Akát|Workdays: changed marks at 7:00.|00C",
    "Buk|Workdays: changed marks at 7:02.|02C",
    "Cedr|Workdays: changed marks at 7:05.|05C",
  ]
  expect poster_at(tab, "Akát").starts_with("Workdays|7 00C|8 00E,P|")
}

test "a reworded note is named by its mark, and a new “All” note is told" {
  set_time_limit(120s)
  tab = open_recorded(noted_line(marked_trips), button: "Print 3 posters")
  expect changes_after(tab, marked_trips, usual_notes.replace("24 December", "Christmas Eve"))
    == ["Akát", "Buk", "Cedr"].map(stop => "{stop}|Note X has been reworded.")
  expect changes_after(tab, marked_trips, usual_notes + "\nAll: Zone 100")
    == ["Akát", "Buk", "Cedr"].map(stop => "{stop}|The “All” notes have changed.")
}
