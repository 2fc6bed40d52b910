import test_tabs
import ../rules/fixtures { north, stops }
import ../testing/sample_lines { dub_line, spur_line }
import ../testing/steps { open_line, poster_at, store_line }
import ./passenger { Passenger }

fn sentence(language: Language, way: List<Text>, usual: List<Text>, here: Str = "A") -> Text {
  invented = footnotes.footnotes_for([way], usual, [])
  language.footnote(invented[0], Poster {
    place: north(here),
    earlier: [],
    usual,
    rides: [],
    depots: ["Depot"],
    columns: [],
    footnotes: invented,
  })
}

test "each kind of footnote, in both languages" {
  (way, english, czech) = each(
    ("B C", "Goes only as far as C.", "Jede jen do zastávky C."),
    (
      "B Depot",
      "Depot journey. After B, goes straight to Depot, and ends there.",
      "Jede do vozovny. Ze zastávky B jede přímo do zastávky Depot, kde končí.",
    ),
    (
      "X Y Z",
      "From here, goes via X – Y to Z, and ends there.",
      "Odtud jede přes zastávky X – Y do zastávky Z, kde končí.",
    ),
    (
      "B X D E",
      "After B, goes via X to D, then as usual. Doesn't call at C.",
      "Ze zastávky B jede přes zastávku X do zastávky D a dál po své trase. Vynechá zastávku C.",
    ),
    (
      "B E",
      "After B, goes straight to E. Doesn't call at C – D.",
      "Ze zastávky B jede přímo do zastávky E. Vynechá zastávky C – D.",
    ),
  )

  expect sentence(:english, stops(way), stops("B C D E")) == english
  expect sentence(:czech, stops(way), stops("B C D E")) == czech
}

test "a trip that ends at any of the depots is a depot journey, even on the usual way"
    with test_tabs {
  var line = dub_line("Daily A 7:00\nDaily K 8:00\nDaily V 9:00")
  line.source.routes += "\nV: Akát > Buk > Vozovna\nDepot: Cedr; Vozovna"
  line.source.running_times += "\nBuk > Vozovna  5"
  to_cedr = "C|Depot journey. Goes only as far as Cedr."
  to_vozovna = "V|Depot journey. After Buk, goes straight to Vozovna, and ends there."
  expect poster_at(open_line(line), "Akát") == "Every day|7 00|8 00C|9 00V|{to_cedr}|{to_vozovna}"
}

test "a stop that's passed twice is told apart" {
  expect sentence(:english, stops("B C B"), stops("B C B D")) == "Goes only as far as B (visit 2)."
}

test "a footnote doesn't say that the trip misses the stop where its poster hangs" with test_tabs {
  tab = open_line(spur_line("Daily A 7:00"))
  to_dub = "From here, goes straight to Dub. Doesn't call at Cedr."
  expect poster_at(tab, "Buk") == "Every day|7 02 08C|C|{to_dub}"

  store_line(tab, spur_line("Daily A 7:00\nDaily S 9:00", more_routes: "S: Buk > Cedr > Dub"))
  expect poster_at(tab, "Buk")
    == "Every day|7 02 08C|9 00B|B|After Cedr, goes straight to Dub.|C|{to_dub}"
  expect poster_at(tab, "Cedr")
    == "Every day|7 05|9 03B|B|From here, goes straight to Dub. Doesn't call at Buk."
}

test "a Czech footnote doesn't say that the trip misses the stop where its poster hangs"
    with test_tabs {
  var line = spur_line("Daily A 7:00")
  line.heading.language = :czech
  expect poster_at(open_line(line), "Buk")
    == "Denně|7 02 08C|C|Odtud jede přímo do zastávky Dub. Vynechá zastávku Cedr."
}

test "no two ways get the same words, even on a route with loops" {
  language = each(Language.czech, Language.english)
  usual = stops(each("P", "P Q R", "P Q P R", "P Q R Q P"))
  here = each("A", "Q")
  var ways: List<List<Text>> = [[]], said = Set<Text>()
  for _ in 0..5 {
    ways = ways.flat_map(way => stops("P Q R X").map(stop => way + [stop]))
    for way in ways {
      if way != usual { expect said.add(sentence(language, way, usual, here: here)) }
    }
  }
}

test "a passenger works out every way from its footnote, even on a route with loops" {
  language = each(Language.czech, Language.english)
  reader = Passenger { is_czech: language == :czech }
  usual = stops(each("P", "P Q R", "P Q P R", "P Q R Q P", "P Q Depot"))
  here = each("A", "Q")
  var ways: List<List<Text>> = [[]]
  for _ in 0..5 {
    ways = ways.flat_map(way => stops("P Q R Depot").map(stop => way + [stop]))
    for way in ways {
      if way == usual { continue }
      words = sentence(language, way, usual, here: here)
      expect reader.way_in(words, here, usual) == (way, way.last() == "Depot")
    }
  }
}

test "a name with a dash in it isn't taken for two stops" {
  language = each(Language.czech, Language.english)
  (one, two) = (["P – Q", "Z"].map(it => "{it}"), stops("P Q Z"))
  (way, usual) =
    each((one, stops("Z")), (two, stops("Z")), (stops("Z"), one), (stops("P") + one, stops("X Y")))

  reader = Passenger { is_czech: language == :czech }
  expect reader.way_in(sentence(language, way, usual), "A", usual) == (way, false)
}

test "a name with a dash or a spaced hyphen is quoted among other stops" {
  way: List<Text> = ["P – Q", "R - S", "T-U", "Z"]
  expect sentence(:english, way, stops("Z")) == "From here, goes via “P – Q” – “R - S” – T-U to Z."
  expect sentence(:czech, way, stops("Z"))
    == "Odtud jede přes zastávky „P – Q“ – „R - S“ – T-U do zastávky Z."
}

test "a passenger takes every column's title for just its own days" {
  (language, bits) = (each(Language.czech, Language.english), each(1..16))
  days = Day.all.filter(day => (bits >> Int(day)) % 2 == 1)
  expect Passenger { is_czech: language == :czech }.days_in(language.days(days)) == days
}

test "days that share a column are named together" {
  english = Language.english
  expect english.days(Day.all) == "Every day"
  expect english.days([:school_day, :school_holiday]) == "Workdays"
  expect english.days([:school_day, :saturday]) == "School days + Saturdays"
  expect english.days([:school_holiday, :sunday])
    == "Workdays in school holidays + Sundays and public holidays"
  expect Language.czech.days([:saturday, :sunday]) == "Soboty, neděle a svátky"
}

expect hours(Row { first_hour: 24, last_hour: 25, entries: [] }) == "0–1"
