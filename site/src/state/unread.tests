// Nothing that was saved is lost without a yes. The saved lines are damaged, edited and discarded
// in any order, and after each step the page has to offer just the texts that weren't discarded.
import test_tabs { BrowserTab, css }
import ../steps { open_small_line }

with test_tabs

table Damage | text: Str {
  cut_off    | `{"by_id":{"small":{"source":{"trips":"Neděle`
  odd_bytes  | "\u{feff}\r\n\t ž \u{0}\n"
  emptied    | ""
}

type Step = damage(Damage) | type_a_time | discard_first(is_sure: Bool) | reload
type Steps = List<Step> where it.size <= 6

fn offered(tab: BrowserTab) -> List<Text> {
  earlier = tab.downloads().size
  for at in 0..tab.count(css(".unread")) {
    tab.click(css(".unread:nth-of-type({at + 1}) button", text: "Download the text"))
  }

  tab.downloads()[earlier..].map(file => file.text())
}

fn walk(steps: [Step]) {
  tab = open_small_line()
  var kept = List<Text>(), in_place: Text? = none
  for at, step in steps {
    match step {
      // Nothing can bring back a text that was overwritten from outside the page.
      :damage(damage) => {
        tab.store(:local, "lines", damage.text)
        in_place = damage.text
      }
      :type_a_time => {
        tab.type(css("#part-text"), "Daily A {5 + at}:00")
        if in_place.take() is some(text) { kept.push_unique(text) }
      }
      :discard_first(is_sure) => if offered(tab).first() is some(text) {
        tab.click(css(".unread:nth-of-type(1) button", text: "Discard the text…"))
        tab.click(if is_sure { "Yes, discard it" } else { "No" })
        if is_sure { kept.retain(other => other != text) }
        if is_sure and in_place == text { in_place = none }
      }
      :reload => tab.reload()
    }

    var expected = kept
    if in_place is some(text) { expected.push_unique(text) }
    expect offered(tab).sorted() == expected.sorted()
  }
}

test "each unreadable text is offered until it's discarded" (steps: Steps) {
  set_time_limit(120s)
  walk(steps)
}
