// Pastes as a clerk would write them, with the departures that were worked out by hand.
import ./input/source { Source }
import ./rules/clock
import ./rules/timetable { Day }
import ./testing/pastes { pasted, refused, shown_at }

// Buk's Sunday departures, when the ride from Akát takes 2, 6 and 4 minutes in the three bands.
fn at_buk(bands: Str, starts: Str) -> Text {
  source =
    pasted("Daily A {starts}", running_times: "Daily {bands}\nAkát > Buk  2 6 4\nBuk > Dub  3")
  expect refused(source).is_empty()
  shown_at("Buk", source)[Int(Day.sunday)]
}

test "a first band that's headed before the day begins holds in the night too" {
  expect at_buk("0:00 5:00 19:00", "4:30 12:00 23:59 0:00 0:25") == "4:32 12:06 24:02 24:03 24:27"
  expect at_buk("0:30 5:00 19:00", "4:30 0:25 0:30") == "4:32 24:29 24:32"
  expect at_buk("2:00 5:00 1:00", "0:59 1:10 2:00") == "25:05 25:14 26:02"
}

test "a first band doesn't come back if another begins at its time of the night or later" {
  expect at_buk("0:00 5:00 0:30", "4:30 0:25 0:30") == "4:32 24:31 24:34"
  expect at_buk("0:00 5:00 24:00", "4:30 0:25") == "4:32 24:29"
}

test "a first band that's headed within the day doesn't come back" {
  expect at_buk("4:00 7:00 19:00", "3:30 2:50") == "3:32 26:54"
  expect at_buk("3:00 7:00 19:00", "3:00 27:00") == "3:02 27:04"
}

// A day that begins at `day_start`, with these bands and figures for the ride from Akát.
fn with_bands(day_start: clock.DayStart, bands: Str, figures: Str, trips: Str) -> Source {
  times = "Daily {bands}\nAkát > Buk  {figures}\nBuk > Dub  3"
  Source { ..pasted(trips, running_times: times), day_start }
}

test "a heading is refused if its first two bands are both written before the day begins" {
  (day_start, second) = each((5, "4:30"), (3, "2:30"), (5, "4:59"))
  source = with_bands(clock.DayStart(day_start), "0:00 {second}", "2 6", "Daily A 12:00")
  expect refused(source) == ["Running times 1: {second}"]
  expect shown_at("Buk", source) == ["", "", "", ""]
}

test "it's read if one of them begins within the day" {
  night = "Daily A 12:00\nDaily A 0:25 4:45"
  (source, shown) = each(
    (with_bands(4, "0:00 4:30", "2 6", "Daily A 12:00"), "12:06"),
    (with_bands(5, "5:00 0:00 4:30", "6 2 6", night), "12:06 24:27 28:51"),
    (with_bands(5, "0:00 5:00", "2 6", night), "12:06 24:27 28:47"),
  )

  expect refused(source).is_empty()
  expect shown_at("Buk", source) == List.filled(4, "{shown}")
}

test "bands with no day type are refused below a heading that has only some days" {
  times = "Workdays\n4:00 6:30\nAkát > Buk  2 6\nBuk > Dub  3"
  source = pasted("Daily A 7:00", running_times: times)
  expect refused(source) == ["Running times 2: 4:00"]
  expect shown_at("Buk", source) == ["", "", "", ""]
}

test "a band headed 0:00 holds after midnight in a day that begins then too" {
  times = "Daily 0:00 5:00 19:00\nAkát > Buk  2 6 4\nBuk > Dub  3"
  source = Source { ..pasted("Ne A 0:25 23:50 24:25", running_times: times), day_start: 0 }
  expect shown_at("Buk", source) == ["", "", "", "0:27 23:54 24:27"]
}

// Trips at 5:00 and 7:00, with this row for the ride from Akát under three bands.
fn with_first_ride(row: Str, gap: Str) -> Source {
  times = "Daily;4:00;7:00;8:00\n{row}\nBuk > Dub;3"
  pasted("Daily A 5:00 7:00", running_times: times.replace(";", gap))
}

test "a lone running time in a later band's column is refused" {
  source = with_first_ride("Akát > Buk;;5;", each(";", "\t"))
  expect refused(source) == ["Running times 2: 5"]
  expect shown_at("Buk", source) == ["", "", "", ""]
}

test "a lone running time holds all day in the first band's column, or if there's one band" {
  source = each(
    with_first_ride("Akát > Buk;5;;", ";"),
    with_first_ride("Akát;;Buk;5;;", "\t"),
    pasted("Daily A 5:00 7:00", running_times: "Akát > Buk;;5\nBuk > Dub;3"),
    pasted("Daily A 5:00 7:00", running_times: "Daily;0:00\nAkát > Buk;;5\nBuk > Dub;3"),
  )

  expect refused(source).is_empty()
  expect shown_at("Buk", source) == List.filled(4, "5:05 7:05")
}
