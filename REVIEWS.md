# Reviews

Of the two reviews below, the first's bugs 1 and 3, its question about a note's empty cells, and all three of the second's bugs have been fixed. The owner has decided that the rest stay as they are, and README.md gives as limits those that can spoil a poster or the list of changes.

## 9 January 2027, at 13b7d0a

I tried the built page in Chromium:

- Shifts with series, marks, bands, midnight, both ends of the service day and huge figures. I found no bug in them.
- Loops, circular routes, depot runs, second spellings, and merged and broken cells.
- 10,000 random or damaged texts, with no panic.
- Two tabs during a print run, undo, full storage, odd dates, and a backup that was opened twice, cut short or damaged.
- A line with 88 posters and a trip every 3 minutes. It loads in under a second, and I looked at a poster and the list of changes as PDFs.

A slash stands for a new line. The routes are "Direction: Dub / A: Akát > Buk > Cedr > Dub / K: Akát > Buk > Cedr", and unless others are given, the running times are "Akát > Buk  2 / Buk > Cedr  3 / Cedr > Dub  4".

### Bugs, worst first

1. **The night's running times hold all day, if the day's band begins before the service day does.**
   - Input: the service day begins at 5:00. The running times are "Daily 0:00 4:30 / Akát > Buk  2 6 / Buk > Cedr  3 / Cedr > Dub  4", and the start times are "Daily A 12:00".
   - Right: Buk has 12:06 and Cedr 12:09, or else the heading is refused, as "Daily 0:00 4:30 19:00" is. Noon is in the band from 4:30, and README.md lets the first band hold only in the morning and the night.
   - Seen: "No mistakes", with 12:02 at Buk and 12:05 at Cedr. Trips at 5:30 and 23:00 are 4 minutes early too. A service day from 4:00 gives 12:06. With the usual 3:00, "Daily 0:00 2:30" goes wrong in the same way.
2. **Posters are due though nothing on them has changed.**
   - Input: add "Depot: Vozovna / V: Akát > Buk > Vozovna" to the routes and "Buk > Vozovna  5" to the running times. Print and record "Daily A 7:00 / Daily V 8:00". Then write "Depot: Vozovna" a second time, as a clerk might above another direction.
   - Right: nothing is due. The ticket says that posters are due only if they would read differently.
   - Seen: Akát and Buk are due, with "The footnotes or depots have changed." The sheets that go to the printer are identical to the old ones. The same happens on first adding "Depot: Vozovna" where V only passes it, as in "V: Akát > Buk > Vozovna > Dub".
3. **A broken cell in a note gets onto the posters, if a period or a bracket touches it.**
   - Input: the note "All: Prázdniny jsou do #REF!." or "All: Zone (#N/A)".
   - Right: a mistake, since README.md refuses a broken cell "anywhere in a note". Without its period, the first one is refused.
   - Seen: "No mistakes", and the poster has the words as they are.

### For the owner to decide

README.md allows these or is silent, but each could hurt. None gives a warning.

- **Merged day cells are only caught at the start of a row.** In "Workdays / A;Saturday;6:10 / K;;7:10", K runs on workdays and not on Saturdays. The same goes for a day column at the end. Refuse those too?
- **A # can still hide trips.** "Daily A 7:00  ####  8:00", with spaces between its columns, loses the 8:00. So does "Daily;A;7:00;#;8:00". Refuse them?
- **A colon, quotes or an invisible space make a second direction.** With K under "Direction: Dub:", Akát and Buk each get two posters, with some of the departures on each. Count those as second spellings?
- **A spreadsheet's empty cells are printed after a note.** "P;Fridays only.;;" gives "Fridays only.;;", though empty cells after tabs are dropped. Drop these too?
- **Parts of the example can outlive it.** Paste three texts over it, and "7:00P" takes its invented "Not on Fridays." If the new routes have a "Sídliště Lesná", Print also says that the last batch was printed on 7 December 2026. Clear those?
- **Line details can undo another tab's.** Open the form, change the operator in a second tab, and save the first form. The old operator comes back, though the four texts are kept. Is that acceptable?
- **A poster's second page doesn't say whose it is.** On the 88-poster line, one had evening rows and all the footnotes, but no stop heading, line number or column titles. Repeat those, or warn before printing?
- **A damaged batch in a file gives untrue changes,** such as "added 8:00" for a trip that was always there. In three tries, the damaged poster was due each time, so the cost was a reprint. Leave it?

## 9 January 2027, a second review, at 6ce7b07

The code hasn't changed since the review above, so its bugs are still open. I tried the built page in Chromium, mostly where that review didn't:

- Dots and footnotes on routes that pass a stop twice, and odd headings and cells in the running times.
- 300 drawn lines with long Czech names, footnotes and marks, measuring each one's first poster as it prints. No minute left its column. Two ran on to a second page, both at the smallest type.
- Double clicks, dead keys, the clipboard, Escape, sorting and ticking the list, and the links from Stages to a line of text.
- A tab that was frozen or reached by Back while another edited, blocked storage, and a batch that couldn't be saved.
- Printing in dark mode and from a phone's width.
- Pasting 3,120 rows that change all of 118 posters, which takes under a second, and scrolling through that list.

A slash stands for a new line. Unless others are given, the routes and running times are those of the review above. "The spur" is a line that turns off at Buk for Cedr and comes back: "Direction: Dub / A: Akát > Buk > Cedr > Buk > Dub", with the running times "Akát > Buk  2 / Buk > Cedr  3 / Buk > Dub  4".

### Bugs, worst first

1. **Dots after a stop's second visit send the trip round the loop again, which makes up departures.**
   - Input: the spur, with the route "S: Cedr > Buk ... Dub" and the start times "Daily S 9:00".
   - Right: Cedr has just 9:00 and Buk just 9:03, as with "S: Cedr > Buk > Dub", or else the dots are refused. Dots follow A, and once A has come from Cedr to Buk, it goes straight to Dub.
   - Seen: "No mistakes", and S runs Cedr, Buk, Cedr, Buk, Dub. Cedr has 9:00 and 9:06, Buk has 9:03 and 9:09, and the ride from Cedr to Dub takes 13 minutes in place of 7. The way back, "B: Dub > Buk > Cedr > Buk ... Akát" under "Direction: Akát", gets an extra lap too.
   - A test in route_list.tests has dots run from a stop's first visit. None of its cases has a stop before that one, and README.md doesn't give that rule.
2. **A footnote says that a trip doesn't call at the very stop where the poster hangs.**
   - Input: the spur, with "Daily A 7:00". Look at Buk's poster.
   - Right: the footnote for 7:08 says that it misses Cedr, and doesn't deny that it calls at Buk. It leaves Buk at 7:08, and a passenger has to be able to read that back.
   - Seen: "From here, goes straight to Dub. Doesn't call at Cedr – Buk." In Czech it's "Vynechá zastávky Cedr – Buk." Every trip of A gets this on its second visit, and at Buk those are the quick ones to Dub.
3. **A broken cell in a route cuts the route short, if the arrows have no spaces.**
   - Input: K is "K: Akát>Buk>#REF!>Dub", with "Daily A 7:00 / Daily K 8:00".
   - Right: a mistake, as it is with spaces round the arrows. README.md and the help say that a broken cell is one.
   - Seen: "No mistakes". Akát's 8:00 "Goes only as far as Buk", and Buk has no 8:02. It's like bug 3 above, but in the routes, and it loses departures.

### For the owner to decide

README.md allows these or is silent, but each could hurt. None gives a warning.

- **Dots can run the wrong way round a circular line.** With "Direction: Okruh / A: Akát > Buk > Cedr > Dub > Akát / Direction: Vozovna / V: Akát ... Cedr > Vozovna", V goes by Dub and not by Buk. Dub gets a poster for it, and Buk doesn't. Refuse dots that could go either way round?
- **A row's day type replaces its heading's, even where the two have no day in common.** "Saturday / A 7:00 / A 9:00 prázdniny" looks like Saturdays in the holidays, but the 9:00 is shown on holiday workdays, and never on Saturdays. Likewise, with the notes N and E, a stray space in "Workdays / A 7:00 NE" moves the trip to Sundays. Refuse those?
- **An older backup says that every poster is up to date, when newer ones are hanging.** Record "Daily A 7:00" and download it. Record "Daily A 7:05", and then open the file to go back. Nothing is due, though the stops have the 7:05 posters, and the menu has two lines with the same title. Ask which batch to keep?
- **The browser's own Print gives a real poster that's never recorded.** Record 7:00, change it to 7:05, print that from Timetable, and change it back. Nothing is due. Ask whether it came out, or mark it as a draft?
- **Undo is lost on looking at another text.** Paste over the start times by mistake, open Routes, and come back. Ctrl+Z does nothing, and the old text is gone unless it was downloaded. Keep it?
- **"Taken down" can't be undone.** One click on the wrong row drops that stop from the list, while its old poster still hangs. Offer an undo?
- **The running times accept day types that head columns,** if each row has just one figure. Under the cells "Workdays" and "Weekend", a figure in either column holds for both. Refuse that heading, as the start times do?
