import test_tabs { BrowserTab, css }
import ../testing/sample_lines { dub_line }
import ../testing/steps { open_line, open_small_line }

with test_tabs

// No text of this line is blank, so each one's help starts closed.
fn open_help(part: Str) -> BrowserTab {
  tab = open_line(dub_line("Daily A 7:00", notes: "All: Zone 100"))
  tab.click(part)
  tab.click(css(".help summary"))
  tab
}

fn expect_rules(tab: BrowserTab, rules: Str) {
  for rule in rules.split('|') { expect tab.has_text(css(".help"), rule) }
}

const day_type_rules = "between two times|includes another|need a comma"

test "the start times' help gives the rules for day types, headings, night runs and shifts" {
  tab = open_help("Start times")
  expect_rules(tab, day_type_rules)
  expect_rules(tab, "Columns aren't read|12 hours earlier|29:59|a heading too|Merged cells")
  expect_rules(tab, "0 to 59 whole minutes, as the line's last word")
  expect tab.is_visible("A 7:00 7:58 +3")
}

test "the routes' help gives the rules for dots, loops and broken cells" {
  tab = open_help("Routes")
  expect_rules(tab, "more than one way|write the stops out|No footnote on that stop's poster")
  expect_rules(tab, "whatever touches it")
}

test "the running times' help gives the rules for day types, bands and empty cells" {
  tab = open_help("Running times")
  expect_rules(tab, day_type_rules)
  expect_rules(tab, "in the night|first two bands are both earlier|headed with that time")
  expect_rules(tab, "after an empty cell")
}

test "the notes' help gives the rules for broken and empty cells" {
  expect_rules(open_help("Notes"), "whatever touches it|at both ends of the words are dropped")
}

test "the help of blank notes is open, and has each kind of label" {
  tab = open_line(dub_line("Daily A 7:00"))
  tab.click("Notes")
  expect tab.texts(css(".help code")).map(code => code.cut(':').0)
    == ["P", "N before Divadlo", "All"]
}

test "on a short screen, the open help leaves the four texts' tabs in sight" {
  tab = open_small_line()
  tab.resize(1280, 600)
  tabs = css(".editor [role=tablist]")
  height = tab.bounding_box(tabs).height
  tab.click(css(".help summary"))
  expect tab.bounding_box(tabs).height == height
}
