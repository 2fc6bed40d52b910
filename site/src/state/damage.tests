// Whatever the page has saved, it either reads it back or says that it can't.
import test_tabs { BrowserTab, becomes_true, css }
import ../steps { go_to, open_small_line }

with test_tabs

type Saved = lines | batch

fn text_of(saved: Saved, tab: BrowserTab) -> Text? {
  match saved {
    :lines => tab.stored(:local, "lines")
    :batch => tab.stored_file("batches/small").map(file => file.text())
  }
}

fn warnings_after_saving(text: Str, saved: Saved, tab: BrowserTab) -> Int {
  match saved {
    :lines => tab.store(:local, "lines", text)
    :batch => tab.store_file("batches/small", text.bytes)
  }

  tab.reload()
  tab.count(css(".bar .alert"), showing: "can't be read")
}

test "the clerk is told when something that was saved is damaged, and only then" {
  set_time_limit(120s)
  saved = each(Saved.lines, Saved.batch)
  tab = open_small_line()
  go_to(tab, "Print")
  tab.click("Print all")
  tab.click("Yes, record the batch")
  expect becomes_true(5s, () => text_of(saved, tab) is not none)

  whole = text_of(saved, tab) else panic("it was just seen")
  damaged: List<Text> = [
    whole.first_bytes(whole.size / 2),
    whole + whole,
    whole.replace("english", "slovak"),
    whole.replace(`"4"`, "4"),
  ]

  for text in damaged { expect warnings_after_saving(text, saved, tab) == 1 }
  expect warnings_after_saving(whole, saved, tab) == 0
}
