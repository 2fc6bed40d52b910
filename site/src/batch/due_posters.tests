// A clerk edits, prints and takes down in any order, while a plain model keeps track of what hangs
// at each stop. After every step, the page has to list just the stops where that's out of date.
import test_tabs { BrowserTab, css, open_tab }
import ../input/source { Source }
import ../state/line { Line }
import ../testing/print_steps { list_rows, print_and_record, tick }
import ../testing/sample_lines { small_line, small_trips }
import ../testing/steps { go_to, open_small_line, store_line }

with test_tabs

type Version = original | moved_short_run | one_way | no_trips | mistyped

type Step = retype(Version) | print_due(came_out: Bool) | print_one | take_one_down | reload

type Steps = List<Step> where it.size <= 10

fn trips_of(version: Version) -> Text {
  match version {
    :original => small_trips
    :moved_short_run => small_trips.replace("S 9:10", "S 7:10")
    :one_way => small_trips.replace("Daily B 12:00", "")
    :no_trips => "# To come"
    :mistyped => small_trips.replace("B 12:00", "B 12:75")
  }
}

// The posters that a version needs, worked out by hand. Two that read the same have one number.
fn needed(version: Version) -> Map<Text, Int> {
  var posters = Map<Text, Int>()
  if version is :no_trips { return posters }
  for stop in ["Akát", "Buk"] { posters["{stop} → Javor"] = Int(version is :moved_short_run) }
  posters["Dub → Javor"] = 0
  if version is :one_way { return posters }
  for stop in ["Javor", "Dub", "Buk"] { posters["{stop} → Akát"] = 0 }
  posters
}

type Street { version: Version = :original, hanging: Map<Text, Int> = Map() }

fn Street.due(self) -> List<Text> {
  if @version is :mistyped { return [] }
  needed(@version).filter((place, poster) => @hanging.get(place) != poster).keys()
}

fn Street.unwanted(self) -> List<Text> {
  if @version is :mistyped { return [] }
  @hanging.keys().filter(place => not needed(@version).has(place))
}

fn Street.errands(self) -> List<Text> {
  to_print = @due().map(place => "{place}: {if @hanging.has(place) { "Changed" } else { "New" }}")
  (to_print + @unwanted().map(place => "{place}: Take down")).sorted()
}

fn Street.hang(edit self, place: Text) { @hanging[place] = needed(@version)[place] }

fn statuses(tab: BrowserTab) -> List<Text> {
  list_rows(tab).map(row => "{row.place()}: {row.status}").sorted()
}

fn Street.follow(edit self, step: Step, tab: BrowserTab) {
  due = @due()
  match step {
    :retype(version) => {
      small = small_line()
      store_line(tab, Line { ..small, source: Source { ..small.source, trips: trips_of(version) } })
      @version = version
    }
    :print_due(came_out) => if not due.is_empty() {
      tab.click("Print {due.size.with_noun("poster", "posters")}")
      tab.click(if came_out { "Yes, record the batch" } else { "No" })
      if came_out {
        for place in due { @hang(place) }
      }
    }
    :print_one => if due.first() is some(place) {
      tick(tab, place)
      print_and_record(tab, "Print 1 ticked")
      @hang(place)
    }
    :take_one_down => if @unwanted().first() is some(place) {
      tab.click("Taken down at {place}")
      _ = @hanging.swap_remove(place)
    }
    :reload => {
      tab.reload()
      go_to(tab, "Print")
    }
  }
}

fn walk(steps: [Step]) {
  tab = open_small_line()
  go_to(tab, "Print")
  var street = Street {}
  for step in steps {
    street.follow(step, tab)
    errands = street.errands()
    expect statuses(tab) == errands
    expect tab.texts(css(".bar .badge")).join("")
      == if errands.is_empty() { "" } else { "{errands.size}" }
  }
}

test "the list has just the stops whose posters are out of date" (steps: Steps) {
  set_time_limit(120s)
  walk(steps)
}

test "the list has just the stops that are out of date, through a season with every kind of step" {
  set_time_limit(120s)
  walk([
    :print_one, :print_due(false), :print_due(true), :retype(:moved_short_run), :print_one, :reload,
    :retype(:original), :retype(:mistyped), :retype(:one_way), :take_one_down, :print_due(true),
    :retype(:no_trips), :take_one_down, :reload, :retype(:original),
  ])
}

test "two tabs that print at once each add to the batch" {
  (one, other) = (open_small_line(), open_tab("/"))
  go_to(one, "Print")
  go_to(other, "Print")
  tick(one, "Akát → Javor")
  one.click("Print 1 ticked")
  tick(other, "Dub → Akát")
  print_and_record(other, "Print 1 ticked")
  one.click("Yes, record the batch")
  left: List<Text> = [
    "Buk → Akát: New", "Buk → Javor: New", "Dub → Javor: New", "Javor → Akát: New",
  ]
  expect test_tabs.becomes_true(5s, () => statuses(one) == left and statuses(other) == left)
}

test "a print run isn't recorded for another line that opens before the clerk answers" {
  (one, other) = (open_small_line(), open_tab("/"))
  go_to(one, "Print")
  one.click("Print all")
  for item in ["Add a copy of the example", "Line 4, from 1 March 2027", "Delete this line…"] {
    other.click(css("#lines"))
    other.click(item)
  }

  other.click("Delete")
  one.click("Yes, record the batch")
  expect one.texts(css(".batch hgroup > *"))
    == ["24 posters to print", "Line 7 has 24 posters. None has been printed yet."]
}
