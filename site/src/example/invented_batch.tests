// The example's invented batch never sends anyone to a stop. Whatever was printed from the example,
// and whatever it then becomes, just the posters that were recorded are to be taken down.
import test_tabs { BrowserTab, css, open_tab }
import ../testing/print_steps { list_rows, listed, print_and_record, retype_trips, summary, tick }
import ../testing/sample_lines { small_routes, small_running_times, small_trips }
import ../testing/steps { go_to, open_file, paste }

with test_tabs

type Printing = nothing | first_due | all_due

// None of these keeps a poster towards Hlavní nádraží.
type Sequel = fewer_trips | own_line | own_line_to_the_same_terminus

fn places(tab: BrowserTab, status: Str) -> List<Text> {
  list_rows(tab).filter(row => row.status == status).map(row => row.place()).sorted()
}

// Returns the places that were recorded.
fn print(tab: BrowserTab, printing: Printing) -> List<Text> {
  due = places(tab, "Changed")
  match printing {
    :nothing => []
    :first_due => {
      tick(tab, due[0])
      print_and_record(tab, "Print 1 ticked")
      [due[0]]
    }
    :all_due => {
      print_and_record(tab, "Print 12 posters")
      due
    }
  }
}

fn reopen_from_a_file(tab: BrowserTab) {
  tab.click("Download this line")
  open_file(tab, "line-7.json", tab.downloads()[0].body)
}

fn paste_over(tab: BrowserTab, sequel: Sequel) {
  go_to(tab, "Timetable")
  paste(tab, "Start times", "Daily A 5:00")
  if sequel is not :fewer_trips {
    terminus = if sequel is :own_line { "Dub" } else { "Sídliště Lesná" }
    paste(tab, "Routes", "Direction: {terminus}\nA: Akát > {terminus}")
    paste(tab, "Running times", "Akát > {terminus}  2")
  }

  go_to(tab, "Print")
}

test "just the posters that were recorded are ever to be taken down" {
  set_time_limit(120s)
  printing = each(Printing.nothing, Printing.first_due, Printing.all_due)
  sequel = each(Sequel.fewer_trips, Sequel.own_line, Sequel.own_line_to_the_same_terminus)
  tab = open_tab("/")
  go_to(tab, "Print")
  recorded = print(tab, printing)
  if each(false, true) { reopen_from_a_file(tab) }
  paste_over(tab, sequel)

  still_needed = places(tab, "Changed")
  expect sequel is :fewer_trips or still_needed.is_empty()
  expect places(tab, "Take down") == recorded.filter(place => not still_needed.has(place))
}

test "the example has changes to show, but its batch doesn't haunt a line that's pasted over it" {
  tab = open_tab("/")
  go_to(tab, "Print")
  expect summary(tab) == "12 posters to print"
  expect listed(tab)[6]
    == "Nemocnice | Hlavní nádraží | Changed | Saturdays: added 0:50 (after midnight)."
  go_to(tab, "Timetable")
  paste(tab, "Routes", small_routes)
  paste(tab, "Running times", small_running_times)
  retype_trips(tab, small_trips)
  expect tab.texts(css(".batch hgroup > *"))
    == ["6 posters to print", "Line 7 has 6 posters. None has been printed yet."]
}

test "only the example's posters that were recorded are to be taken down after a paste over it" {
  set_time_limit(120s)
  tab = open_tab("/")
  go_to(tab, "Print")
  recorded = list_rows(tab).map(row => "{row.stop} | {row.direction}")
  print_and_record(tab, "Print 12 posters")
  expect summary(tab) == "Every poster is up to date"

  go_to(tab, "Timetable")
  paste(tab, "Routes", "Direction: Dub\nA: Akát > Buk > Dub")
  paste(tab, "Running times", "Akát > Buk  2\nBuk > Dub  3")
  retype_trips(tab, "Daily A 5:00")
  expected = recorded.map(place => "{place} | Take down | Nothing leaves here any more.")
    + ["Akát", "Buk"].map(stop => "{stop} | Dub | New | It hasn't been printed before.")
  for _ in 0..2 {
    expect summary(tab) == "2 posters to print, and 12 to take down"
    expect listed(tab).sorted() == expected.sorted()
    tab.reload()
    go_to(tab, "Print")
  }
}
