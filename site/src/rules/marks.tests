// The clerk's notes and marks on the page, with posters that were worked out by hand.
import test_tabs { css }
import ../testing/sample_lines { dub_line, marked_trips, noted_line }
import ../testing/steps { open_line, paste, poster_at }

with test_tabs

test "a trip's marks go with it to every stop, also after midnight" {
  tab = open_line(noted_line(marked_trips))
  weekend = "Saturdays, Sundays and public holidays|No departures"
  (short_run, mine) = ("C|Goes only as far as Cedr.", "P|Fridays only.|X|Not on 24 December.")
  expect poster_at(tab, "Akát") == "Workdays|7 00|8 00C,P|23 58P,X|{weekend}|{short_run}|{mine}"
  expect poster_at(tab, "Buk")
    == "Workdays|7 02|8 02C,P|after midnight|0 00P,X|{weekend}|{short_run}|{mine}"
  expect poster_at(tab, "Cedr") == "Workdays|7 05|after midnight|0 03P,X|{weekend}|{mine}"
}

test "days share a column, and hours a row, just when their marks agree too" {
  trips = "Weekend A 6:00-7:00 every 60 8:00-9:00 every 60X\nSaturday A 12:00\nSunday A 12:00X"
  tab = open_line(noted_line(trips))
  (morning, note) = ("6–7 00|8–9 00X", "X|Not on 24 December.")
  expect poster_at(tab, "Akát")
    == "Workdays|No departures|Saturdays|{morning}|12 00|Sundays and public holidays|{morning}|12 00X|{note}"
  paste(tab, "Start times", trips.replace("12:00\n", "12:00X\n"))
  expect poster_at(tab, "Akát")
    == "Workdays|No departures|Saturdays, Sundays and public holidays|{morning}|12 00X|{note}"
}

test "the page's own letters skip just the marks that this poster shows" {
  tab = open_line(noted_line("Daily K 7:00\nDaily A 8:00C"))
  expect poster_at(tab, "Akát") == "Every day|7 00E|8 00C|C|Low floor.|E|Goes only as far as Cedr."
  expect tab.texts(css(".preview .ahead")) == ["2 Buk", "5 Cedr", "9 Dub"]
  paste(tab, "Start times", "Daily K 7:00\nDaily A 8:00\nDaily S 9:00C")
  expect poster_at(tab, "Akát") == "Every day|7 00C|8 00|C|Goes only as far as Cedr."
  expect poster_at(tab, "Cedr") == "Every day|8 05|9 00C|C|Low floor."
}

test "a “before” note is only shown while its stop is ahead" {
  line = noted_line("Saturday A 7:00N\nSunday A 7:00")
  tab = open_line(line)
  note = "N|Connects at Cedr with line 4."
  for (stop, minute) in [("Akát", "00"), ("Buk", "02")] {
    expect poster_at(tab, stop)
      == "Workdays|No departures|Saturdays|7 {minute}N|Sundays and public holidays|7 {minute}|{note}"
  }

  expect poster_at(tab, "Cedr")
    == "Workdays|No departures|Saturdays, Sundays and public holidays|7 05"
  paste(tab, "Routes", line.source.routes + "\nL: Akát > Buk > Cedr > Buk > Dub")
  paste(tab, "Running times", line.source.running_times + "\nBuk > Dub  4")
  paste(tab, "Start times", "Daily L 7:00N")
  expect poster_at(tab, "Buk")
    == "Every day|7 02N 08C|C|From here, goes straight to Dub. Doesn't call at Cedr.|{note}"
}

test "every poster has the “All” notes below its footnotes, as they were written" {
  notes = "# ours\nVše: Prázdniny: 1. 7.; volejte #12 <b>\nN před Buk;Čeká na vlak.\nAll: Zone 100"
  tab = open_line(dub_line("Daily A 7:00N", notes: notes))
  notices = "Prázdniny: 1. 7.; volejte #12 <b>|Zone 100"
  expect poster_at(tab, "Akát") == "Every day|7 00N|N|Čeká na vlak.|{notices}"
  expect poster_at(tab, "Buk") == "Every day|7 02|{notices}"
  expect poster_at(tab, "Cedr") == "Every day|7 05|{notices}"
}
