// The example's invented batch never sends anyone to a stop. Whatever was printed from the example,
// and whatever it then becomes, just the posters that were recorded are to be taken down.
import test_tabs { BrowserTab, css, open_tab }
import ./testing/steps { go_to, paste }

with test_tabs

type Printing = nothing | first_due | all_due

// None of these keeps a poster towards Hlavní nádraží.
type Sequel = fewer_trips | own_line | own_line_to_the_same_terminus

fn places(tab: BrowserTab, state: Str) -> List<Text> {
  cells = tab.texts(css(".batch tbody tr > :nth-child(n + 2):nth-child(-n + 4)"))
  cells.chunks(3).filter(row => row[2] == state).map(row => "{row[0]} → {row[1]}").sorted()
}

// Returns the places that were recorded.
fn print(tab: BrowserTab, printing: Printing) -> List<Text> {
  due = places(tab, "Changed")
  match printing {
    :nothing => return []
    :first_due => {
      tab.click(css(".batch tbody tr:has([aria-label='Look at {due[0]}']) input"))
      tab.click("Print 1 ticked")
    }
    :all_due => tab.click("Print 12 posters")
  }

  tab.click("Yes, record the batch")
  if printing is :first_due { [due[0]] } else { due }
}

fn reopen_from_a_file(tab: BrowserTab) {
  tab.click("Download this line")
  tab.add_file("line-7.json", "application/json", tab.downloads()[0].body)
  tab.type(css("input[type=file]"), "line-7.json")
}

fn paste_over(tab: BrowserTab, sequel: Sequel) {
  go_to(tab, "Timetable")
  paste(tab, "Start times", "Daily A 5:00")
  if sequel is not :fewer_trips {
    terminus = if sequel is :own_line { "Dub" } else { "Sídliště Lesná" }
    paste(tab, "Routes", "Direction: {terminus}\nA: Akát > {terminus}")
    paste(tab, "Running times", "Akát > {terminus}  2")
  }

  go_to(tab, "Print")
}

test "just the posters that were recorded are ever to be taken down" {
  set_time_limit(120s)
  printing = each(Printing.nothing, Printing.first_due, Printing.all_due)
  sequel = each(Sequel.fewer_trips, Sequel.own_line, Sequel.own_line_to_the_same_terminus)
  tab = open_tab("/")
  go_to(tab, "Print")
  recorded = print(tab, printing)
  if each(false, true) { reopen_from_a_file(tab) }
  paste_over(tab, sequel)

  still_needed = places(tab, "Changed")
  expect sequel is :fewer_trips or still_needed.is_empty()
  expect places(tab, "Take down") == recorded.filter(place => not still_needed.has(place))
}
