// Whatever the page has saved, it either reads it back or says that it can't.
import test_tabs { BrowserTab, becomes_true, css }
import ../testing/print_steps { open_recorded }
import ../testing/sample_lines { small_line }
import ../testing/steps { open_small_line, paste }

with test_tabs

type Saved = lines | batch

fn text_of(saved: Saved, tab: BrowserTab) -> Text? {
  match saved {
    :lines => tab.stored(:local, "lines")
    :batch => tab.stored_file("batches/small").map(file => file.text())
  }
}

fn warnings_after_saving(text: Str, saved: Saved, tab: BrowserTab) -> Int {
  match saved {
    :lines => tab.store(:local, "lines", text)
    :batch => tab.store_file("batches/small", text.bytes)
  }

  tab.reload()
  tab.count(css(".bar .alert"), showing: "can't be read")
}

test "the clerk is told when something that was saved is damaged, and only then" {
  set_time_limit(120s)
  saved = each(Saved.lines, Saved.batch)
  tab = open_recorded(small_line())
  expect becomes_true(5s, () => text_of(saved, tab) is not none)

  whole = text_of(saved, tab) else panic("it was just seen")
  damaged: List<Text> = [
    whole.first_bytes(whole.size / 2),
    whole + whole,
    whole.replace("english", "slovak"),
    whole.replace(`"4"`, "4"),
  ]

  for text in damaged { expect warnings_after_saving(text, saved, tab) == 1 }
  expect warnings_after_saving(whole, saved, tab) == 0
}

fn warnings(tab: BrowserTab) -> Int { tab.count(css(".bar .alert"), showing: "can't be read") }

fn start_times(tab: BrowserTab) -> Text { tab.value("Text of the start times") }

test "unreadable lines outlast an edit and a reload, and only go after a yes" {
  set_time_limit(120s)
  tab = open_small_line()
  whole = text_of(:lines, tab) else panic("the small line is saved")
  cut_off = whole.first_bytes(whole.size / 2)
  expect warnings_after_saving(cut_off, :lines, tab) == 1
  expect tab.texts(css("#lines")) == ["Line 7"]

  changed = start_times(tab).replace("4:35", "4:36")
  paste(tab, "Start times", changed)
  expect warnings(tab) == 1
  tab.reload()
  expect warnings(tab) == 1 and start_times(tab) == changed

  tab.click("Discard the text…")
  tab.click("No")
  expect warnings(tab) == 1 and start_times(tab) == changed
  tab.click("Download the text")
  expect tab.downloads().map(file => file.text()) == [cut_off]

  tab.click("Discard the text…")
  tab.click("Yes, discard it")
  expect warnings(tab) == 0
  tab.reload()
  expect warnings(tab) == 0 and start_times(tab) == changed
}
