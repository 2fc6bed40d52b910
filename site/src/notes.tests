// The clerk's notes and marks on the page, with posters that were worked out by hand.
import test_tabs { BrowserTab, css }
import ./input/source { Source }
import ./state/line { Line }
import ./steps { go_to, paste }

with test_tabs

pub const usual_notes = """
  P: Fridays only.
  X: Not on 24 December.
  C: Low floor.
  N before Cedr: Connects at Cedr with line 4.
  """

pub fn noted_line(trips: Str, notes: Str = usual_notes) -> Line {
  Line {
    ..steps.small_line(),
    source: Source {
      routes: "Direction: Dub\nA: Akát > Buk > Cedr > Dub\nK: Akát > Buk > Cedr\nS: Cedr > Dub",
      running_times: "Akát > Buk  2\nBuk > Cedr  3\nCedr > Dub  4",
      trips,
      notes,
    },
  }
}

// Where the mistakes are said to be, once it's seen that nothing can be printed.
fn refusals(tab: BrowserTab) -> List<Text> {
  places = tab.texts(css(".mistakes .link"))
  go_to(tab, "Print")
  expect tab.is_visible("Go to the timetable") and not tab.is_visible("Print all")
  tab.click("Go to the timetable")
  places
}

test "a mistake in the notes is listed at its line, and stops the printing" {
  set_time_limit(120s)
  tab = steps.open_line(noted_line("Daily A 7:00"))
  for notes in [
    "P:", "p: Low floor.", "O: Low floor.", "PX: Low floor.", "Low floor.", "P: One.\nP: Two.",
    "N before Jedle: Waits.", "P;#REF!",
  ] {
    paste(tab, "Notes", notes)
    expect refusals(tab) == ["Notes, line {notes.lines().size}"]
  }

  paste(tab, "Notes", usual_notes)
  expect tab.texts(css(".verdict")) == ["No mistakes. 3 routes and 3 posters."]
}

test "so is a mistake with a mark" {
  set_time_limit(120s)
  tab = steps.open_line(noted_line("Daily A 7:00"))
  for trips in [
    "Daily A 7:00Q", "Daily A 7:00p", "Daily A 7:00 P", "Daily A 6:00-8:00P every 60",
    "Daily A 7:00 7:00P", "Saturday A 23:30P 3:30P", "A Workdays 5:00P Saturday 6:10P",
    "Daily S 9:00N",
  ] {
    paste(tab, "Start times", trips)
    expect refusals(tab) == ["Start times, line 1"]
  }
}

test "the notes have their help, and outlast a reload" {
  tab = steps.open_line(noted_line("Daily A 7:00", notes: ""))
  tab.click("Notes")
  expect tab.texts(css(".help code")).map(code => code.cut(':').0)
    == ["P", "N before Divadlo", "All"]
  tab.type("Text of the notes", usual_notes)
  tab.reload()
  tab.click("Notes")
  expect tab.value("Text of the notes") == usual_notes
}
