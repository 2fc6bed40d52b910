// Pastes as a clerk would write them, with the departures that were worked out by hand.
import ./input/source { Source }
import ./rules/clock
import ./rules/stages
import ./rules/timetable { Day }
import ./testing/pastes { pasted, refused, shown_at }

test "day types side by side in a heading are refused, with the trips below them" {
  trips = each(
    "\tWorkdays\tSaturday\tSunday\nA\t5:00\t6:10\t7:20",
    ";Workdays;Saturday\nA;5:00;6:10",
    "Workdays  Saturday\nA 5:00 6:10",
    "Workdays,  Saturday\nA 5:00 6:10",
    "Workdays\u{a0} Saturday\nA 5:00 6:10",
    "School days, Prázdniny\tSaturday\nA 5:00 6:10",
  )

  expect refused(pasted(trips)) == ["Start times 1: Saturday"]
  expect shown_at("Akát", pasted("Sunday\nA 4:00\n{trips}")) == ["", "", "", "4:00"]
}

test "a day type between two start times is refused" {
  (trips, mistake) = each(
    ("A Workdays 5:00 Saturday 6:10", "Start times 1: Saturday"),
    ("Workdays\nA 5:00 7:25 school days 8:00", "Start times 2: school days"),
    ("A PD 5:00-6:00 every 30 So 7:00-8:00 every 30", "Start times 1: So"),
    ("5:00;So;6:10;Ne;A", "Start times 1: So"),
  )

  expect refused(pasted(trips)) == [mistake]
  expect shown_at("Akát", pasted(trips)) == ["", "", "", ""]
}

test "a day type between two bands is refused" {
  source = pasted(
    "Daily A 5:00",
    running_times: "Workdays 4:00 Weekend 8:00\nAkát > Buk  2 6\nBuk > Dub  3",
  )
  expect refused(source) == ["Running times 1: Weekend"]
}

test "day types that share their trips are read together" {
  source = pasted("""
    So, Ne
    A 6:10
    Prázdniny, Weekend
    A 7:00
    Workdays
    A 5:00
    A 6:45 7:05 school days
    A;9:00;So;Ne
    10:00;A;Saturday
    """)

  expect refused(source).is_empty()
  expect shown_at("Akát", source)
    == ["5:00 6:45 7:05", "5:00 7:00", "6:10 7:00 9:00 10:00", "6:10 7:00 9:00"]
}

test "a gap that parts no two day types is harmless" {
  (trips, shown) = each(
    ("\tSo , Ne\t\t\nA 5:00", ["", "", "5:00", "5:00"]),
    ("So, School  days, Ne\nA 5:00", ["5:00", "", "5:00", "5:00"]),
    ("Saturday\tSo\nA\t5:00\t6:10", ["", "", "5:00 6:10", ""]),
    ("A 5:00-5:10 So every 10", ["", "", "5:00 5:10", ""]),
  )

  expect refused(pasted(trips)).is_empty()
  expect shown_at("Akát", pasted(trips)) == shown.map(it => "{it}")
}

test "the running times may have their day types in separate cells" {
  source =
    pasted("Weekend A 8:00", running_times: "So\tNe\t4:00\t8:00\nAkát\tBuk\t2\t6\nBuk\tDub\t3")
  expect refused(source).is_empty()
  expect shown_at("Buk", source) == ["", "", "8:06", "8:06"]
}

test "a heading with one day type inside another is refused, with the trips below it" {
  (heading, word) =
    each(("PD prázdniny", "prázdniny"), ("Workdays school holidays", "school holidays"))
  source = pasted("Školní dny\nA 7:05\n{heading}\nA 7:20")
  expect refused(source) == ["Start times 3: {word}"]
  expect shown_at("Akát", source) == ["7:05", "", "", ""]
}

test "one day type inside another is refused wherever they stand on the line" {
  (trips, word) = each(
    ("PD A 5:00 školní dny", "školní dny"),
    ("Weekend, Sunday\nA 5:00", "Sunday"),
    ("Ne, PD, víkend\nA 5:00", "Ne"),
    ("A 5:00 Daily So", "So"),
  )

  expect refused(pasted(trips)) == ["Start times 1: {word}"]
  expect shown_at("Akát", pasted(trips)) == ["", "", "", ""]
}

test "one day type inside another is refused in the running times, with the rows below it" {
  source = pasted("PD A 5:00", running_times: "PD\nBuk > Dub  3\nPD prázdniny\nAkát > Buk  2")
  expect refused(source) == ["Running times 3: prázdniny"]
  expect shown_at("Akát", source) == ["", "", "", ""]
}

test "the same day type may be named twice" {
  source = pasted("PD, Workdays\nA 5:00\nSo A 6:00 Saturday")
  expect refused(source).is_empty()
  expect shown_at("Akát", source) == ["5:00", "5:00", "6:00", ""]
}

// Buk's Sunday departures, when the ride from Akát takes 2, 6 and 4 minutes in the three bands.
fn at_buk(bands: Str, starts: Str) -> Text {
  source =
    pasted("Daily A {starts}", running_times: "Daily {bands}\nAkát > Buk  2 6 4\nBuk > Dub  3")
  expect refused(source).is_empty()
  shown_at("Buk", source)[Int(Day.sunday)]
}

test "a first band that's headed before the day begins holds in the night too" {
  expect at_buk("0:00 5:00 19:00", "4:30 12:00 23:59 0:00 0:25") == "4:32 12:06 24:02 24:03 24:27"
  expect at_buk("0:30 5:00 19:00", "4:30 0:25 0:30") == "4:32 24:29 24:32"
  expect at_buk("2:00 5:00 1:00", "0:59 1:10 2:00") == "25:05 25:14 26:02"
}

test "a first band doesn't come back if another begins at its time of the night or later" {
  expect at_buk("0:00 5:00 0:30", "4:30 0:25 0:30") == "4:32 24:31 24:34"
  expect at_buk("0:00 5:00 24:00", "4:30 0:25") == "4:32 24:29"
}

test "a first band that's headed within the day doesn't come back" {
  expect at_buk("4:00 7:00 19:00", "3:30 2:50") == "3:32 26:54"
  expect at_buk("3:00 7:00 19:00", "3:00 27:00") == "3:02 27:04"
}

// A day that begins at `day_start`, with these bands and figures for the ride from Akát.
fn with_bands(day_start: clock.DayStart, bands: Str, figures: Str, trips: Str) -> Source {
  times = "Daily {bands}\nAkát > Buk  {figures}\nBuk > Dub  3"
  Source { ..pasted(trips, running_times: times), day_start }
}

test "a heading is refused if its first two bands are both written before the day begins" {
  (day_start, second) = each((5, "4:30"), (3, "2:30"), (5, "4:59"))
  source = with_bands(clock.DayStart(day_start), "0:00 {second}", "2 6", "Daily A 12:00")
  expect refused(source) == ["Running times 1: {second}"]
  expect shown_at("Buk", source) == ["", "", "", ""]
}

test "it's read if one of them begins within the day" {
  night = "Daily A 12:00\nDaily A 0:25 4:45"
  (source, shown) = each(
    (with_bands(4, "0:00 4:30", "2 6", "Daily A 12:00"), "12:06"),
    (with_bands(5, "5:00 0:00 4:30", "6 2 6", night), "12:06 24:27 28:51"),
    (with_bands(5, "0:00 5:00", "2 6", night), "12:06 24:27 28:47"),
  )

  expect refused(source).is_empty()
  expect shown_at("Buk", source) == List.filled(4, "{shown}")
}

// A short run from Buk, under a heading of its own.
fn with_short_run(heading: Str, route: Str = "S: Buk > Dub") -> Source {
  whole = pasted("So A 5:00\nSo S 6:00")
  Source { ..whole, routes: "{whole.routes}\n{heading}\n{route}" }
}

test "the empty cells after a direction aren't part of its name" {
  posters = stages.all_posters(with_short_run("Směr;Dub;;").read().timetable)
  expect posters.map(it => "{it.place.stop} → {it.place.direction}") == ["Akát → Dub", "Buk → Dub"]
}

test "a direction or a stop that's spelled in two ways is refused" {
  expect refused(with_short_run("Direction: DUB")) == ["Routes 3: DUB"]

  var source = with_short_run("", route: "S: buk > Dub")
  source.running_times += "\nbuk > Dub  3"
  expect refused(source) == ["Routes 4: buk"]
}

test "bands with no day type are refused below a heading that has only some days" {
  times = "Workdays\n4:00 6:30\nAkát > Buk  2 6\nBuk > Dub  3"
  source = pasted("Daily A 7:00", running_times: times)
  expect refused(source) == ["Running times 2: 4:00"]
  expect shown_at("Buk", source) == ["", "", "", ""]
}

test "a band headed 0:00 holds after midnight in a day that begins then too" {
  times = "Daily 0:00 5:00 19:00\nAkát > Buk  2 6 4\nBuk > Dub  3"
  source = Source { ..pasted("Ne A 0:25 23:50 24:25", running_times: times), day_start: 0 }
  expect shown_at("Buk", source) == ["", "", "", "0:27 23:54 24:27"]
}

test "a night run that's listed past the start of the day isn't taken for a morning one" {
  trips = each(
    "Saturday A 23:30 0:30 2:30 3:30",
    "Saturday A 23:30 3:30",
    "Saturday A 22:00-2:00 every 60 3:00",
    "Saturday A 0:30 4:30",
    "Daily A 18:01 6:00",
  )

  expect refused(pasted(trips)) == ["Start times 1: {trips.cut_last(' ').1 else ""}"]
  expect shown_at("Akát", pasted(trips)) == ["", "", "", ""]
}

test "nor is it in a day that begins at 0:00" {
  source = Source { ..pasted("Saturday A 23:30 0:30"), day_start: 0 }
  expect refused(source) == ["Start times 1: 0:30"]
}

test "a start or an end of a series that's written as 30:00 or later is refused" {
  (trips, word) = each(
    ("Daily A 35:10", "35:10"),
    ("Daily A 30:00", "30:00"),
    ("Daily A 23:00-30:00 every 60", "30:00"),
  )

  expect refused(pasted(trips)) == ["Start times 1: {word}"]
}

test "night runs may be written up to 29:59, and a list may step back by 12 hours" {
  source = pasted("""
    Saturday A 23:30 0:30 2:30 27:30
    Saturday A 3:30
    Sunday A 18:00 6:00 29:59
    Workdays A 23:00-28:00 every 60
    """)

  nightly = "23:00 24:00 25:00 26:00 27:00 28:00"
  expect refused(source).is_empty()
  expect shown_at("Akát", source)
    == [nightly, nightly, "3:30 23:30 24:30 26:30 27:30", "6:00 18:00 29:59"]
}

test "different day types with only spaces, a route or a time between them are refused" {
  (trips, word) = each(
    ("Workdays Saturday Sunday\nA 5:00 6:10 7:20", "Saturday"),
    ("A 7:05 ne prázdniny", "prázdniny"),
    ("Prázdniny Weekend\nA 7:00", "Weekend"),
    ("So:\u{a0}Ne:\nA 7:00", "Ne:"),
    ("Workdays A 5:00 6:10 Saturday", "Saturday"),
    ("Workdays A Saturday 5:00", "Saturday"),
    ("So, Ne;A;5:00;Ne", "Ne"),
  )

  expect refused(pasted(trips)) == ["Start times 1: {word}"]
  expect shown_at("Akát", pasted(trips)) == ["", "", "", ""]
}

test "so are they in the running times, with the rows below them" {
  heading = each("So Ne 4:00", "So  Ne  4:00", "So 4:00 Ne", "So;4:00;Ne")
  source = pasted("So A 5:00", running_times: "{heading}\nAkát > Buk  2\nBuk > Dub  3")
  expect refused(source) == ["Running times 1: Ne"]
  expect shown_at("Akát", source) == ["", "", "", ""]
}

test "day types that are joined by a comma or are in neighboring cells still add up" {
  source = pasted("Prázdniny, Weekend\nA 7:00\nA;9:00;So;Ne\nSo A 10:00 Saturday")
  expect refused(source).is_empty()
  expect shown_at("Akát", source) == ["", "7:00", "7:00 9:00 10:00", "7:00 9:00"]
}

test "a heading that's followed by another heading is refused" {
  (trips, mistakes) = each(
    ("Saturday\n# and\nSunday\nA 6:10", "1: Saturday"),
    ("So, Ne\n\nPD\nPrázdniny\nA 6:10", "1: So, Ne|3: PD"),
    ("Saturday\nPrázdniny 2027\nA 6:10", "1: Saturday|2: 2027"),
    ("Prázdniny 2027\nSaturday\nA 6:10", "1: 2027"),
  )

  expect refused(pasted(trips)).join("|").replace("Start times ", "") == mistakes
}

test "a heading may end the text, or stand above a line that has its own day type" {
  expect refused(pasted(each("Workdays\nA 5:00\nSaturday", "Saturday\nSunday A 5:00"))).is_empty()
}

test "the trips below a heading with a number in it aren't taken for the heading before" {
  source = pasted("Workdays\nA 5:00\nPrázdniny 2027\nA 7:20")
  expect refused(source) == ["Start times 3: 2027"]
  expect shown_at("Akát", source) == ["5:00", "5:00", "", ""]
}

// Trips at 5:00 and 7:00, with this row for the ride from Akát under three bands.
fn with_first_ride(row: Str, gap: Str) -> Source {
  times = "Daily;4:00;7:00;8:00\n{row}\nBuk > Dub;3"
  pasted("Daily A 5:00 7:00", running_times: times.replace(";", gap))
}

test "a lone running time in a later band's column is refused" {
  source = with_first_ride("Akát > Buk;;5;", each(";", "\t"))
  expect refused(source) == ["Running times 2: 5"]
  expect shown_at("Buk", source) == ["", "", "", ""]
}

test "a lone running time holds all day in the first band's column, or if there's one band" {
  source = each(
    with_first_ride("Akát > Buk;5;;", ";"),
    with_first_ride("Akát;;Buk;5;;", "\t"),
    pasted("Daily A 5:00 7:00", running_times: "Akát > Buk;;5\nBuk > Dub;3"),
    pasted("Daily A 5:00 7:00", running_times: "Daily;0:00\nAkát > Buk;;5\nBuk > Dub;3"),
  )

  expect refused(source).is_empty()
  expect shown_at("Buk", source) == List.filled(4, "5:05 7:05")
}
