# Reviews

## 9 January 2027, at 13b7d0a

I tried the built page in Chromium:

- Shifts with series, marks, bands, midnight, both ends of the service day and huge figures. I found no bug in them.
- Loops, circular routes, depot runs, second spellings, and merged and broken cells.
- 10,000 random or damaged texts, with no panic.
- Two tabs during a print run, undo, full storage, odd dates, and a backup that was opened twice, cut short or damaged.
- A line with 88 posters and a trip every 3 minutes. It loads in under a second, and I looked at a poster and the list of changes as PDFs.

A slash stands for a new line. The routes are "Direction: Dub / A: Akát > Buk > Cedr > Dub / K: Akát > Buk > Cedr", and unless others are given, the running times are "Akát > Buk  2 / Buk > Cedr  3 / Cedr > Dub  4".

### Bugs, worst first

1. **The night's running times hold all day, if the day's band begins before the service day does.**
   - Input: the service day begins at 5:00. The running times are "Daily 0:00 4:30 / Akát > Buk  2 6 / Buk > Cedr  3 / Cedr > Dub  4", and the start times are "Daily A 12:00".
   - Right: Buk has 12:06 and Cedr 12:09, or else the heading is refused, as "Daily 0:00 4:30 19:00" is. Noon is in the band from 4:30, and README.md lets the first band hold only in the morning and the night.
   - Seen: "No mistakes", with 12:02 at Buk and 12:05 at Cedr. Trips at 5:30 and 23:00 are 4 minutes early too. A service day from 4:00 gives 12:06. With the usual 3:00, "Daily 0:00 2:30" goes wrong in the same way.
2. **Posters are due though nothing on them has changed.**
   - Input: add "Depot: Vozovna / V: Akát > Buk > Vozovna" to the routes and "Buk > Vozovna  5" to the running times. Print and record "Daily A 7:00 / Daily V 8:00". Then write "Depot: Vozovna" a second time, as a clerk might above another direction.
   - Right: nothing is due. The ticket says that posters are due only if they would read differently.
   - Seen: Akát and Buk are due, with "The footnotes or depots have changed." The sheets that go to the printer are identical to the old ones. The same happens on first adding "Depot: Vozovna" where V only passes it, as in "V: Akát > Buk > Vozovna > Dub".
3. **A broken cell in a note gets onto the posters, if a period or a bracket touches it.**
   - Input: the note "All: Prázdniny jsou do #REF!." or "All: Zone (#N/A)".
   - Right: a mistake, since README.md refuses a broken cell "anywhere in a note". Without its period, the first one is refused.
   - Seen: "No mistakes", and the poster has the words as they are.

### For the owner to decide

README.md allows these or is silent, but each could hurt. None gives a warning.

- **Merged day cells are only caught at the start of a row.** In "Workdays / A;Saturday;6:10 / K;;7:10", K runs on workdays and not on Saturdays. The same goes for a day column at the end. Refuse those too?
- **A # can still hide trips.** "Daily A 7:00  ####  8:00", with spaces between its columns, loses the 8:00. So does "Daily;A;7:00;#;8:00". Refuse them?
- **A colon, quotes or an invisible space make a second direction.** With K under "Direction: Dub:", Akát and Buk each get two posters, with some of the departures on each. Count those as second spellings?
- **A spreadsheet's empty cells are printed after a note.** "P;Fridays only.;;" gives "Fridays only.;;", though empty cells after tabs are dropped. Drop these too?
- **Parts of the example can outlive it.** Paste three texts over it, and "7:00P" takes its invented "Not on Fridays." If the new routes have a "Sídliště Lesná", Print also says that the last batch was printed on 7 December 2026. Clear those?
- **Line details can undo another tab's.** Open the form, change the operator in a second tab, and save the first form. The old operator comes back, though the four texts are kept. Is that acceptable?
- **A poster's second page doesn't say whose it is.** On the 88-poster line, one had evening rows and all the footnotes, but no stop heading, line number or column titles. Repeat those, or warn before printing?
- **A damaged batch in a file gives untrue changes,** such as "added 8:00" for a trip that was always there. In three tries, the damaged poster was due each time, so the cost was a reprint. Leave it?
