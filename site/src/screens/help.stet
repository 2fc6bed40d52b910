import ../input/source { Part }

// It starts open beside a blank text, and stays as it is once typing begins.
pub view Help(part: Part, is_blank: Bool) {
  var is_open = is_blank

  <details class="help" open={@is_open}>
    <summary>"How to write {part.title.lower_ascii()}"</summary>
    match part {
      :trips => <TripsHelp/>
      :routes => <RoutesHelp/>
      :running_times => <RunningTimesHelp/>
      :notes => <NotesHelp/>
    }
    <p class="muted">
      if part == :notes {
        "Write one note on each line, or none at all. The first colon, tab or semicolon ends its label. Semicolons, tabs and spaces at both ends of the words are dropped, and everything between is printed as you wrote it, including quotes. Only a # that begins a line is a remark. Outside a remark, a broken cell such as #REF! or #N/A is a mistake, whatever touches it."
      } else {
        "Cells from a spreadsheet can be pasted as they are, but not with a column for each day type. A # begins a remark, but a broken cell such as #REF! or #N/A is a mistake, whatever touches it, unless a remark has already begun."
      }
    </p>
  </details>
}

view Tip(code: Str, children: view()) {
  <div><dt><code>{code}</code></dt><dd>children()</dd></div>
}

view OverlapTip() {
  <Tip code="School holidays">
    "Just the workdays in the holidays. A line with one day type that includes another, as in “Workdays school holidays”, is a mistake, so keep the one that's meant."
  </Tip>
}

view CommaTip() {
  <Tip code="So, Ne">
    "Different day types on a line need a comma. It's a mistake if only spaces stand between them, or if a route or a time does. “Ne” is always Sunday, and never “not”."
  </Tip>
}

view TripsHelp() {
  <dl>
    <Tip code="Workdays">
      "A heading for the trips below: Workdays, School days, School holidays, Saturday, Sunday, Weekend or Daily. PD, So and Ne work too. It's a mistake if the next line is a heading too, or if it has other words, so put a # before a remark such as a year."
    </Tip>
    <Tip code="Saturday, Sunday">
      "Day types that share their trips. Otherwise give each its own heading. Columns aren't read, so a tab, a semicolon or two spaces between a heading's day types is a mistake."
    </Tip>
    <Tip code="A 4:35 5:05">"A route, and when its trips leave their first stop."</Tip>
    <Tip code="A 6:00-8:00 every 10">
      "A series, which includes 8:00. Split one that runs through the start of the service day."
    </Tip>
    <Tip code="A 23:30XP">
      "Marks for your notes, in any order and with no space. For a series, put them after the interval, as in “every 10P”."
    </Tip>
    <Tip code="A 7:00 7:58 +3">
      "A shift, which starts every trip on this line 3 minutes later, or with -3, earlier. It's 0 to 59 whole minutes, as the line's last word. It can't move a trip to before the service day begins."
    </Tip>
    <Tip code="A 7:25 school days">
      "Days for all of this line, and for it alone. A day type between two times is a mistake."
    </Tip>
    <Tip code="Saturday;A;6:10">
      "A spreadsheet's row. Merged cells aren't read, so it's a mistake if the next row begins with an empty cell and has no day type."
    </Tip>
    <Tip code="A 0:25">"A night run at the end of its day, just as 24:25 is."</Tip>
    <Tip code="A 23:30 27:30">
      "A night run after the next service day has begun, up to 29:59. A start that's over 12 hours earlier in the service day than the time before it is a mistake, so give a morning run a separate line."
    </Tip>
    <CommaTip/>
    <OverlapTip/>
  </dl>
}

view RoutesHelp() {
  <dl>
    <Tip code="Direction: Lesná">"A heading for the routes below. List the main route first."</Tip>
    <Tip code="A: Nádraží > Lesná">"A code of your choice, and each stop in order."</Tip>
    <Tip code="S: Buk > Cedr > Buk">
      "A route may pass a stop twice. No footnote on that stop's poster says that a trip doesn't call there."
    </Tip>
    <Tip code="B: Nádraží ... Divadlo">
      "Dots fill in the stops from a route above, backward if it's in the other direction. They're a mistake if that route has more than one way from their first stop to their second, as it may if it passes one of them twice. Then write the stops out."
    </Tip>
    <Tip code="Depot: Vozovna">"A trip that ends at this stop is a depot journey."</Tip>
  </dl>
}

view RunningTimesHelp() {
  <dl>
    <Tip code="Workdays 4:00 6:30">
      "Day types, and on the same line, when each band of the day begins. A day type between two times is a mistake."
    </Tip>
    <Tip code="Nádraží > Divadlo; 2 3">
      "Minutes for each band, or one figure for all day. The band is the one in which the trolleybus leaves the first of the two stops. Under several bands, a lone figure after an empty cell is a mistake."
    </Tip>
    <Tip code="Divadlo > Nádraží; 4">"Only needed if the way back takes a different time."</Tip>
    <Tip code="Daily 0:00 5:00 19:00">
      "A first band that's headed 0:00, or before the service day begins, holds in the morning until the second, and again from its own time in the night. It doesn't come back if another band begins at that time of the night or later."
    </Tip>
    <Tip code="Daily 5:00 0:00 4:30">
      "It's a mistake if the first two bands are both earlier than the service day begins, as “0:00 4:30” is in a day from 5:00. Put first the band that holds when the day begins, headed with that time."
    </Tip>
    <CommaTip/>
    <OverlapTip/>
  </dl>
}

view NotesHelp() {
  <dl>
    <Tip code="P: Fridays only.">
      "A mark and its words. A mark is one capital from A to Z, but not I or O. Put it right after a start time, as in 23:30P."
    </Tip>
    <Tip code="N before Divadlo: …">
      "Only shown where the trip still has that stop ahead of it. “Před” works too."
    </Tip>
    <Tip code="All: Zone 100">"On every poster, below the footnotes. “Vše” works too."</Tip>
  </dl>
}
