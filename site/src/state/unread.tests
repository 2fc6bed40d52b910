// Nothing that was saved is lost without a yes. The saved lines are damaged, edited and discarded
// in any order, and after each step the page has to offer just the texts that weren't discarded.
import test_tabs { BrowserTab, becomes_true, css, open_tab, wait }
import ../testing/steps { open_small_line }

with test_tabs

table Damage | text: Str {
  cut_off    | `{"by_id":{"small":{"source":{"trips":"Neděle`
  odd_bytes  | "\u{feff}\r\n\t ž \u{0}\n"
  emptied    | ""
}

type Step = damage(Damage) | type_a_time | discard_first(is_sure: Bool) | reload
type Steps = List<Step> where it.size <= 6

fn offered(tab: BrowserTab) -> List<Text> {
  earlier = tab.downloads().size
  for at in 0..tab.count(css(".unread")) {
    tab.click(css(":nth-child({at + 1} of .unread) button", text: "Download the text"))
  }

  // A browser only begins ten downloads at a time, and the rest wait their turn.
  wait(2s)
  tab.downloads()[earlier..].map(file => file.text())
}

fn walk(steps: [Step]) {
  tab = open_small_line()
  var kept = List<Text>(), in_place: Text? = none
  for at, step in steps {
    match step {
      // Nothing can bring back a text that was overwritten from outside the page.
      :damage(damage) => {
        tab.store(:local, "lines", damage.text)
        in_place = damage.text
      }
      :type_a_time => {
        tab.type(css("#part-text"), "Daily A {5 + at}:00")
        if in_place.take() is some(text) { kept.push_unique(text) }
      }
      :discard_first(is_sure) => if offered(tab).first() is some(text) {
        tab.click(css(":nth-child(1 of .unread) button", text: "Discard the text…"))
        tab.click(if is_sure { "Yes, discard it" } else { "No" })
        if is_sure { kept.retain(other => other != text) }
        if is_sure and in_place == text { in_place = none }
      }
      :reload => tab.reload()
    }

    var expected = kept
    if in_place is some(text) { expected.push_unique(text) }
    expect offered(tab).sorted() == expected.sorted()
  }
}

test "each unreadable text is offered until it's discarded" (steps: Steps) {
  set_time_limit(120s)
  walk(steps)
}

test "an unreadable text is offered until it's discarded, through a second damage, a no and a yes" {
  set_time_limit(120s)
  walk([
    :damage(:cut_off), :type_a_time, :damage(:odd_bytes), :reload, :type_a_time, :damage(:cut_off),
    :discard_first(false), :discard_first(true), :reload, :discard_first(true), :type_a_time,
  ])
}

fn discard_in(tab: BrowserTab) {
  tab.click("Discard the text…")
  tab.click("Yes, discard it")
}

test "an unreadable text that this tab only comes across as it saves is offered" {
  tab = open_small_line()
  tab.store(:local, "lines", "cut off", is_heard: false)
  tab.type(css("#part-text"), "Daily A 5:00")
  expect offered(tab) == ["cut off"]
}

test "a yes is only for the text that was asked about, and other tabs follow it" {
  set_time_limit(120s)
  (one, other) = (open_small_line(), open_tab("/"))
  one.store(:local, "lines", "first")
  one.click("Discard the text…")
  other.type(css("#part-text"), "Daily A 5:00")
  other.store(:local, "lines", "second")
  one.click("Yes, discard it")
  expect offered(one) == ["second"] and offered(other) == ["second"]
  discard_in(other)
  expect becomes_true(5s, () => offered(one).is_empty())
}

test "with no room for a copy, an unreadable text stays, and discarding it saves the change" {
  set_time_limit(120s)
  tab = open_small_line()
  large = "x".repeat(3_000_000)
  tab.store(:local, "lines", large)
  tab.reload()
  tab.type(css("#part-text"), "Daily A 5:00")
  expect tab.stored(:local, "lines")?.size == large.size
  expect offered(tab).map(text => text == large) == [true]
  discard_in(tab)
  tab.reload()
  expect offered(tab).is_empty() and tab.value(css("#part-text")) == "Daily A 5:00"
}

test "an emptied text is offered as unreadable" { walk([:damage(:emptied), :type_a_time]) }
