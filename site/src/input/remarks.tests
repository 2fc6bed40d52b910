// A # begins a remark, which changes nothing.
import test_tabs { css }
import ../testing/sample_lines { dub_line }
import ../testing/spreadsheets { Gap, pasted_with, sheet }
import ../testing/steps { open_line, poster_text }
import ./note_list
import ./route_list
import ./source { Part }

test "in the notes, a # that begins a line is a remark" {
  remark = each("#", "#P: Off for now.", "  # indented", "# was #REF!", "########", "#12 #REF!")
  expect note_list.read(remark, route_list.RouteList {}) == note_list.NoteList {}
}

const remarks: List<Text> = [
  "#", "# 9:30", "#early", "#A 9:30", "#AV", "#Really?", "#?", "# POZOR!", "# was #REF!",
  "#\tA\t9:30", "### Morning ###", "# was #REF!.", "#was(#N/A)", "#9!", "#Ř>#N/A",
]

test "a remark changes nothing, whichever row it follows" (part: Part, gap: Gap, pick: u8) {
  plain = pasted_with(part, sheet(part), gap).read()
  remark = remarks[Int(pick) % remarks.size]
  for at in 0..sheet(part).size {
    var rows = sheet(part)

    // In the notes, only a # that begins a line is a remark.
    if part != :notes { rows[at].push(remark) }
    rows.append([[remark], ["########", "", ""]])
    reading = pasted_with(part, rows, gap).read()
    expect reading.mistakes.is_empty() and reading.timetable == plain.timetable
  }
}

test "a broken cell inside a remark is harmless, and so is any other # in a note" with test_tabs {
  trips = "Daily A 7:00 # was #REF!.\nDaily A 8:00 #later"
  tab = open_line(dub_line(trips, notes: "All: Linka #9."))
  expect tab.texts(css(".verdict")) == ["No mistakes. 3 routes and 3 posters."]
  expect poster_text(tab) == ["Every day", "7–8 00", "Linka #9."]
}
