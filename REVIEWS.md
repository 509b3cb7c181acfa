# Reviews

## 2027-01-09, of commit 8b8fa9e

I drove the built page in Chromium, and read its printed PDFs. I found four bugs. None breaks a
proved rule.

Figures are metres across and down. **The hall** is 10 by 7.2, with qibla 0, the usual sizes and the
imam on the top wall. It has a 1.2 m exit at (5, 7.2), a 1.2 m aisle from there to (5, 0), and a
men's area over all of it. It holds 84.

### Bugs, worst first

**1. Printing from the Plan tab leaves out all but one carpet, once there are 84 or more.**

- Input: make the hall, its aisle and its area 50.4 long, with the exit at (5, 50.4). That's 588
  places on 84 carpets. Stay on the Plan tab, and use the browser's own Print.
- Right: a line for each of the 84 carpets. SPEC.md says that the page prints the measurements for
  both ends of each row, and the same command prints the sample whole.
- Seen: one carpet's line, and then four pages with only the table's heading. Nothing warns of it.
  A court of 30 by 30 printed 1 of its 100 carpets, and the court for 8,000 lost its row marks too.
  With 83 carpets, from the Marking sheet tab, or on a second Print, every line is there.
- README.md warned of this only for a court for 8,000, but it starts close to the sample's size.

**2. "Bring back" can delete another courtyard for good.**

- Input: from the sample, use **Start a new one…** six times, for courtyards named A to F. The menu
  offers to bring back E, D, C, B and A. Choose **Bring back E**, and reload.
- Right: A is still offered. README.md says that the menu can bring back "the last five courtyards
  that a new one, a file or the sample replaced", and those are still A to E.
- Seen: the menu offers only four, F, D, C and B. A is no longer in the browser's storage, and
  nothing said that it would go.
- Three courtyards are enough. Start A, B and C. Bring back the latest B, C, B and C in turn, and
  change the qibla of each. The menu then offers "B, C, B, C, B", and A has gone.

**3. A refused figure is dropped without a word if the next step is the sheet.**

- Input: in the hall, type `42.5` in **People per metre of exit**, and click **Marking sheet**
  without pressing Enter.
- Right: "Enter a whole number from 10 to 500.", or some other sign that the limit wasn't taken. An
  allowed figure is used when it's entered this way, and a qibla of `295°` gets a notice.
- Seen: no complaint on the sheet, or on going back to the plan. The sheet seats all 84 with no
  limit, where 42 would seat at most 50. The browser's own Print does the same: with a limit of 60
  already set, it gave the sheet for 60. So do a qibla of `-65` and a place width of `65`. The only
  clue is the old setting in the sheet's small print.

**4. A wide door's landing takes places on the far side of a solid wall.**

- Input: walls through (0, 0), (9, 0), (9, 8), (10, 8), (10, 0), (20, 0), (20, 12) and (0, 12),
  which make two wings with a passage of 1 m outside, between them. The qibla is 0, the imam is at
  (10, 0), and the slide is 0 by hand. Add a men's area (10, 0)–(20, 12), a 1.2 m exit at (15, 12),
  and a 1.2 m aisle from there to (15, 0). It holds 140. Now add a 4 m door at (9, 4), in the other
  wing.
- Right: still 140. The wall from (10, 0) to (10, 8) is solid, so the floor behind it isn't in front
  of any door.
- Seen: 133, with no note. Part of a landing is drawn against that solid wall.

### For the owner to decide

These are gaps that README.md or a claim leaves, and each could put too many people behind an exit.

- **Should an exit that's mostly barred count at its full width?** Give the hall a 4 m exit, and
  20 people per metre. Draw barriers (3, 7.1)–(4.6, 7.1) and (5.4, 7.1)–(7, 7.1) across it, which
  leave 0.8 m. The page says "74 of 80", with no note. At that figure, 0.8 m would take 16.
- **Should aisles have a limit, or a warning?** A court of 40 by 60 with no figure seats 3,200 along
  one aisle of 0.8 m. It only says that no limit is set for the exits.
- **Should the page look just beyond a door?** With barriers that fence the hall's only exit in,
  40 cm outside it, all 84 are still counted, with no note.
- **Should doors that overlap get a note?** TICKET.md keeps the rule that each counts in full. But
  it's easy to do by accident: at 20 per metre, one click of the Door tool on the hall's exit takes
  it from 24 places to 56.

### Tried, and nothing found

- About 1,660 generated courtyards, with the tick for marks off and on. They had L and U shapes,
  corners in either order, joined areas, limits and ticks, and rows almost along a wall. I rebuilt
  each carpet from the sheet's words, and checked it against the qibla, the imam's line, the walls,
  aisles, pillars, areas, tapes and exits' limits. No stretch was refused. I didn't check their
  ways out, or that the search found every place.
- About 13,000 random clicks, drags and keys on the plan, with reloads. None panicked.
- Delete, Undo, Escape and Print during a drag, two tabs, a file saved and opened, a file cut short,
  and numbers typed in Indonesian, German and Arabic.
- A court of 200 by 160 opens in 6 s. **Suggest an aisle** took 15 s at most, in large courts.
