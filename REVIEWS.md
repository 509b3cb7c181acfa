# Reviews

## 2027-01-09, of commit 8b8fa9e

I drove the built page in Chromium, and read its printed PDFs. I found four bugs. None breaks a
proved rule.

Figures are metres across and down. **The hall** is 10 by 7.2, with qibla 0, the usual sizes and the
imam on the top wall. It has a 1.2 m exit at (5, 7.2), a 1.2 m aisle from there to (5, 0), and a
men's area over all of it. It holds 84.

### Bugs, worst first

**1. Printing from the Plan tab leaves out all but one carpet, once there are 84 or more.**

- Input: make the hall, its aisle and its area 50.4 long, with the exit at (5, 50.4). That's 588
  places on 84 carpets. Stay on the Plan tab, and use the browser's own Print.
- Right: a line for each of the 84 carpets. SPEC.md says that the page prints the measurements for
  both ends of each row, and the same command prints the sample whole.
- Seen: one carpet's line, and then four pages with only the table's heading. Nothing warns of it.
  A court of 30 by 30 printed 1 of its 100 carpets, and the court for 8,000 lost its row marks too.
  With 83 carpets, from the Marking sheet tab, or on a second Print, every line is there.
- README.md warned of this only for a court for 8,000, but it starts close to the sample's size.

**2. "Bring back" can delete another courtyard for good.**

- Input: from the sample, use **Start a new one…** six times, for courtyards named A to F. The menu
  offers to bring back E, D, C, B and A. Choose **Bring back E**, and reload.
- Right: A is still offered. README.md says that the menu can bring back "the last five courtyards
  that a new one, a file or the sample replaced", and those are still A to E.
- Seen: the menu offers only four, F, D, C and B. A is no longer in the browser's storage, and
  nothing said that it would go.
- Three courtyards are enough. Start A, B and C. Bring back the latest B, C, B and C in turn, and
  change the qibla of each. The menu then offers "B, C, B, C, B", and A has gone.

**3. A refused figure is dropped without a word if the next step is the sheet.**

- Input: in the hall, type `42.5` in **People per metre of exit**, and click **Marking sheet**
  without pressing Enter.
- Right: "Enter a whole number from 10 to 500.", or some other sign that the limit wasn't taken. An
  allowed figure is used when it's entered this way, and a qibla of `295°` gets a notice.
- Seen: no complaint on the sheet, or on going back to the plan. The sheet seats all 84 with no
  limit, where 42 would seat at most 50. The browser's own Print does the same: with a limit of 60
  already set, it gave the sheet for 60. So do a qibla of `-65` and a place width of `65`. The only
  clue is the old setting in the sheet's small print.

**4. A wide door's landing takes places on the far side of a solid wall.**

- Input: walls through (0, 0), (9, 0), (9, 8), (10, 8), (10, 0), (20, 0), (20, 12) and (0, 12),
  which make two wings with a passage of 1 m outside, between them. The qibla is 0, the imam is at
  (10, 0), and the slide is 0 by hand. Add a men's area (10, 0)–(20, 12), a 1.2 m exit at (15, 12),
  and a 1.2 m aisle from there to (15, 0). It holds 140. Now add a 4 m door at (9, 4), in the other
  wing.
- Right: still 140. The wall from (10, 0) to (10, 8) is solid, so the floor behind it isn't in front
  of any door.
- Seen: 133, with no note. Part of a landing is drawn against that solid wall.

### For the owner to decide

These are gaps that README.md or a claim leaves, and each could put too many people behind an exit.

- **Should an exit that's mostly barred count at its full width?** Give the hall a 4 m exit, and
  20 people per metre. Draw barriers (3, 7.1)–(4.6, 7.1) and (5.4, 7.1)–(7, 7.1) across it, which
  leave 0.8 m. The page says "74 of 80", with no note. At that figure, 0.8 m would take 16.
- **Should aisles have a limit, or a warning?** A court of 40 by 60 with no figure seats 3,200 along
  one aisle of 0.8 m. It only says that no limit is set for the exits.
- **Should the page look just beyond a door?** With barriers that fence the hall's only exit in,
  40 cm outside it, all 84 are still counted, with no note.
- **Should doors that overlap get a note?** TICKET.md keeps the rule that each counts in full. But
  it's easy to do by accident: at 20 per metre, one click of the Door tool on the hall's exit takes
  it from 24 places to 56.

### Tried, and nothing found

- About 1,660 generated courtyards, with the tick for marks off and on. They had L and U shapes,
  corners in either order, joined areas, limits and ticks, and rows almost along a wall. I rebuilt
  each carpet from the sheet's words, and checked it against the qibla, the imam's line, the walls,
  aisles, pillars, areas, tapes and exits' limits. No stretch was refused. I didn't check their
  ways out, or that the search found every place.
- About 13,000 random clicks, drags and keys on the plan, with reloads. None panicked.
- Delete, Undo, Escape and Print during a drag, two tabs, a file saved and opened, a file cut short,
  and numbers typed in Indonesian, German and Arabic.
- A court of 200 by 160 opens in 6 s. **Suggest an aisle** took 15 s at most, in large courts.

## 2027-01-09, second review, of commit 52769b8

I looked where the review above didn't: at the ways out, and at whether the search finds every
place. I found two more bugs, and saw both in the built page, in Chromium. Neither breaks a proved
rule. The hall is as above. Exits and aisles are 1.2 m wide, and pillars are the usual round 0.5 m,
unless a size is given.

### Bugs, worst first

**1. People beside an open exit are sent to a far one, which the sheet calls their nearest.**

- Input: a court of 10 by 36, all for men, with qibla 0 and the imam at (2, 0). Door 1 is an exit at
  (5, 36), and Door 2 is one at (5, 0). Draw an aisle from (5, 36) to (5, 1.4). Its end overlaps
  Door 2's landing, and the passage between them is 97 cm wide.
- Right: 210 people by each door, and carpet 2a has 3 m to go, to Door 2. The sheet says that "each
  stretch takes its nearest exit", and README.md says that a passage of 85 cm is found. The page
  gives just those figures once a limit of 500 is entered, though neither exit fills.
- Seen: 406 people by Door 1 and 14 by Door 2, with no note and nothing red. Carpet 2a is sent 35 m
  to Door 1, and the sheet prints that under "Leaves by". With the aisle's end at (5, 1.3), it's
  210 each.
- An aisle that passes a side door does it too. In the same court, use 1.6 m exits at (1.6, 36) and
  (0, 3), and an aisle from (1.6, 36) to (1.6, 0). They get 375 and 13, but 208 and 180 with a limit.
- A limit doesn't always mend it. To the first input, add a limit of 500, and aisles through
  (5, 0.6), (9.4, 0.6), (9.4, 35.4) and (5, 35.4). Carpet 2a goes 35 m again, with Door 2 at
  "67 of 600". README.md says that it takes the nearest exit that has room.
- In 54 of 3,000 generated courtyards, some stretch went over 3 m further than to its nearest exit.

**2. A pillar on an aisle's edge cuts off whole rows that have 95 cm to walk past it.**

- Input: in the hall, slide the rows 0 cm by hand, and click the Pillar tool at (5.5, 1.2). The
  pillar stands in the aisle, and 15 cm over its edge. It takes 25 cm of the depth of rows 1 and 2,
  and leaves 85 cm of aisle.
- Right: still 84. README.md says that a row that's level with something in the aisle needs "75 cm
  of its own depth clear of it", and that open floor counts within the stretch's own row. Each of
  these rows has 95 cm.
- Seen: 70, and "14 places left out, with no aisle at either end", though the aisle is at their end.
- Sliding doesn't always get round it. Pillars at (5.6, 1.2), (5.6, 3.6) and (5.6, 6) should leave
  78 places at a slide of 0. The page gives 42 there, and 49 at its best slide.
- One centimetre decides it. With a 2 m aisle and a slide of 0, a square pillar at (5.75, 1.2) gives
  72. At (5.76, 1.2), where it leaves more of the aisle free, it gives 60.

### For the owner to decide

- **With no limit, should people be counted who go out through a blocked exit?** In place of the
  hall's door and aisle, draw a 3 m exit at (5, 7.2), with a pillar at (5, 6.9), and an exit at
  (9, 7.2). Draw aisles through (4, 0), (4, 9), (9, 9) and (9, 7.2), which go outside the walls and
  aren't shown there. The page says that something is too close in front of Door 1, but seats 72 and
  counts them all at Door 2. Of those, 69 go out through Door 1. With any limit they're left out.
- **Should the longest way out count the walk along the carpet?** Take a men's hall of 40 by 7.2,
  with an exit at (0.6, 7.2) and an aisle from there to (0.6, 0). Each row has 64 places and one open
  end. The sheet's only distance is "at most 8 m from its end", but the furthest person has 45 m to
  go. Nothing limits a stretch's length, or notes it.
- **Should chairs need a wider way than 75 cm?** With the hall all for chairs, and its exit and
  aisle 0.8 m wide, 72 are seated with no note. That matters if some are wheelchairs.

### Tried, and nothing else found

The generated courtyards went through a native build of the page's planning code.

- The ways out of about 53,000 stretches, in 3,000 courtyards, measured with arithmetic of my own.
  Each kept 75 cm clear to within a few millimetres, and kept to the aisles once it was in one.
- 1,000 courtyards, searched on a grid for free floor with no stretch, and for stretches that were
  wrongly cut off. Only bug 2's kind turned up, where the way is off the middle of the row.
- Reversing the order of the things, the corners and each aisle's ends changed no total by more than
  three places. Each of 378 suggested aisles gained places, and none was red.
- About 8,400 extreme drawings, with slivers, 60 corners, the largest and smallest sizes, and the
  imam hundreds of metres away. None panicked, and no stretch was refused.
- In the page: a half-typed field and then a tap on a phone, keys behind a dialog, full storage, an
  unreadable saved plan, the qibla from a map position, and the print styles in dark mode. With 30
  exits, a limit and 324 pillars, a change took 4 s.
- Too slight to list above: a suggested aisle throws away a shape that was begun during its search.
