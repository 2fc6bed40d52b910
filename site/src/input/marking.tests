// Marks are written after a start time, and each needs a note that some poster shows.
import test_tabs
import ../testing/pastes { starts_on }
import ../testing/sample_lines { noted_line }
import ../testing/steps { open_line, paste, refusals }
import ./source { Source }

test "marks follow a time or an interval, in any order" {
  expect starts_on(:sunday, "Daily A 6:00 6.10XP 06:20:00PXP 7:00-7:30 po 30X 8:00\nNe;9:00Z;10")
    == ["A 6:00", "A 6:10PX", "A 6:20PX", "A 7:00X", "A 7:30X", "A 8:00", "10 9:00Z"]
}

test "a mistake with a mark is explained, and a marked time is a time for every rule" {
  not_a_mark = "isn't a mark. Write a capital from A to Z, but not I or O."
  on_an_end = "A mark can't be on an end of a series. Write it after the interval, as in “every 10P”, or give that trip its own time."
  (text, mistake) = each(
    ("Daily A 7:00p", "7:00p|“p” {not_a_mark}"),
    ("Daily 7:00PO A", "7:00PO|“O” {not_a_mark}"),
    ("Daily A 6:00-8:00 every 10I", "10I|“I” {not_a_mark}"),
    (
      "Daily A 7:00 P",
      "P|“P” isn't a time, such as 6:05 or “6:00-8:00 every 10”. Write a mark right after its time, as in 6:05P.",
    ),
    ("Daily A 6:00-8:00P every 60", "8:00P|{on_an_end}"),
    ("Daily A 6:00P-8:00 every 60", "6:00P|{on_an_end}"),
    ("Daily 7:00P", "7:00P|Say which route this is. The routes are A, B, 10."),
    ("Ne A 7:00 7:00P", "7:00P|Line 1 already has the 7:00 trip of route A on Sundays."),
    (
      "Saturday A 23:30P 3:30P",
      "3:30|“3:30” is over 12 hours earlier than “23:30”, in a day that begins at 3:00. Write 27:30 for the night, or give it a separate line for the morning.",
    ),
    (
      "So A 35:10P",
      "35:10|“35:10” is too late for a start. Write it as the clock shows it, or as 24:00 to 29:59 for a night run.",
    ),
    (
      "A Workdays 5:00P Saturday 6:10P",
      "Saturday|“Saturday” stands between two times, so it isn't clear which it's for. Give each day type its own line.",
    ),
  )

  expect starts_on(:saturday, text) == [mistake]
}

test "a mark that no poster would show is pointed at, once for each word" {
  source = Source {
    routes: "Direction: North\nA: P > Q > R\nB: P > Q\nL: P > Q > P",
    running_times: "P > Q  2\nQ > R  4",
    notes: "F before P: At the first stop.\nN before R: At the last.\nU: Unused.",
    trips: "Workdays\nA 6:00N 7:00-9:00 every 10NZ\nB 6:00N\nA 6:30F\nL 6:30F",
  }

  mistakes = source.read().mistakes
  expect mistakes.map(it => it.1.piece?.text else "") == ["10NZ", "6:00N", "6:30F"]
  expect mistakes[..2].map(((part, it)) => "{part.title}: {it.message}") == [
    "Start times: Mark Z has no note. Write “Z:” and its words in the Notes, or take the Z off.",
    "Start times: Note N would never be shown, since route B doesn't have R ahead of it. Take the N off, or write another stop in its note.",
  ]
}

test "a mistake with a mark is listed at its line, and stops the printing" with test_tabs {
  set_time_limit(120s)
  tab = open_line(noted_line("Daily A 7:00"))
  for trips in [
    "Daily A 7:00Q", "Daily A 7:00p", "Daily A 7:00 P", "Daily A 6:00-8:00P every 60",
    "Daily A 7:00 7:00P", "Saturday A 23:30P 3:30P", "A Workdays 5:00P Saturday 6:10P",
    "Daily S 9:00N",
  ] {
    paste(tab, "Start times", trips)
    expect refusals(tab) == ["Start times, line 1"]
  }
}
