// Routes that pass a stop twice, on the page, with posters that were worked out by hand. The spur
// turns off at Buk for Cedr, and comes back.
import test_tabs { css }
import ./input/source { Source }
import ./state/line { Line }
import ./testing/sample_lines { small_line }
import ./testing/steps { paste, poster_at, poster_text, refusals }

with test_tabs

const spur_routes = "Direction: Dub\nA: Akát > Buk > Cedr > Buk > Dub"

fn spur(trips: Str, more_routes: Str = "") -> Line {
  Line {
    ..small_line(),
    source: Source {
      routes: "{spur_routes}\n{more_routes}",
      running_times: "Akát > Buk  2\nBuk > Cedr  3\nBuk > Dub  4\nCedr > Dub  5",
      trips,
    },
  }
}

test "dots with more than one way are listed at their line, and stop the printing" {
  set_time_limit(120s)
  tab = steps.open_line(spur("Daily A 7:00\nDaily S 9:00"))
  for route in [
    "S: Cedr > Buk ... Dub",
    "S: Buk ... Dub",
    "S: Akát ... Buk",
    "Direction: Akát\nS: Dub > Buk > Cedr > Buk ... Akát",
  ] {
    paste(tab, "Routes", "{spur_routes}\n{route}")
    expect tab.has_text(css(".verdict"), "so write the stops out")
    expect refusals(tab) == ["Routes, line {2 + route.lines().size}"]
  }
}

test "dots with one way follow it, though the route passes a stop twice" {
  tab = steps.open_line(spur("Daily S 9:00", more_routes: "S: Cedr ... Dub"))
  expect tab.texts(css(".verdict")) == ["No mistakes. 2 routes and 2 posters."]
  expect poster_at(tab, "Cedr") == "Every day|9 00"
  expect poster_at(tab, "Buk") == "Every day|9 03"

  paste(tab, "Routes", "{spur_routes}\nDirection: Akát\nS: Dub ... Akát")
  expect tab.texts(css(".verdict")) == ["No mistakes. 2 routes and 3 posters."]
  for (stop, row) in [("Dub", "9 00"), ("Buk", "9 04 10C"), ("Cedr", "9 07")] {
    tab.type("Poster", "{stop} → Akát")
    expect poster_text(tab).filter(it => it.starts_with("9")) == [row]
  }

  paste(tab, "Routes", "Direction: Dub\nA: Akát > Buk > Cedr > Dub > Akát\nS: Akát ... Cedr")
  expect tab.texts(css(".verdict")) == ["No mistakes. 2 routes and 2 posters."]
  expect poster_at(tab, "Akát") == "Every day|9 00"
  expect poster_at(tab, "Buk") == "Every day|9 02"
}

test "a footnote doesn't say that the trip misses the stop where its poster hangs" {
  tab = steps.open_line(spur("Daily A 7:00"))
  to_dub = "From here, goes straight to Dub. Doesn't call at Cedr."
  expect poster_at(tab, "Buk") == "Every day|7 02 08C|C|{to_dub}"

  steps.store_line(tab, spur("Daily A 7:00\nDaily S 9:00", more_routes: "S: Buk > Cedr > Dub"))
  expect poster_at(tab, "Buk")
    == "Every day|7 02 08C|9 00B|B|After Cedr, goes straight to Dub.|C|{to_dub}"
  expect poster_at(tab, "Cedr")
    == "Every day|7 05|9 03B|B|From here, goes straight to Dub. Doesn't call at Buk."
}

test "nor does it in Czech" {
  var line = spur("Daily A 7:00")
  line.heading.language = :czech
  expect poster_at(steps.open_line(line), "Buk")
    == "Denně|7 02 08C|C|Odtud jede přímo do zastávky Dub. Vynechá zastávku Cedr."
}
