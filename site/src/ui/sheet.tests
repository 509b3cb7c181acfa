import test_tabs { BrowserTab, css }
import ../planning/courtyard { Item }
import ../planning/sample
import ../planning/sketches {
  aisle, aisle_short_of_a_door, area, at, bare_hall, colonnade, enclosure, exit, four_pillars,
  front_door, hall, hall_of_length, hand_slid_hall, long_court, off_mark_hall, on_marks, pillar,
  six_row_hall,
}
import ../visits { open_with, print_on_a4, saved }

with test_tabs

fn open_sheet(yard: Courtyard) -> BrowserTab {
  tab = open_with(yard)
  tab.click("Marking sheet")
  tab
}

test "the sheet gives the totals, and the carpet to cut for each group" {
  yard = hall([pillar(775, 60), area(:women, 0, 360, 1000, 600), area(:chairs, 0, 0, 500, 120)])
  tab = open_sheet(Courtyard { ..yard, slide: 0 })
  expect tab.texts(css(".summary")) == ["64 places: 31 for men, 28 for women and 5 for chairs."]
  expect tab.texts(css(".sheet .note")) == ["3 places left out, with no aisle at either end."]
  expect tab.texts(css(".cuts h3, .cuts li")) == [
    "Men: 18.60 m in 5 pieces", "4 × 4.20", "1 × 1.80",
    "Women: 16.80 m in 4 pieces", "4 × 4.20",
    "Chairs: 3.75 m in 1 piece", "1 × 3.75",
  ]
}

test "the sheet gives both ends of each row and each carpet" {
  tab = open_sheet(hall())
  rows = tab.texts(css(".rows tbody tr"))
  expect rows.size == 5 and rows[1] == "2 D→A 4.80 B→C 1.20 10.00 2a, 2b"

  // 2a's left end is at (0.2, 1.2) and its right end at (4.4, 1.2). 4b's are at y = 3.6.
  carpets = tab.texts(css(".carpets tbody tr"))
  expect carpets.size == 10
  expect carpets[2] == "2a Men 7 4.20 0.20 to 4.40 A 1.22 · B 9.87 A 4.56 · D 6.51 Door 1"
  expect carpets[7] == "4b Men 7 4.20 5.60 to 9.80 B 5.69 · C 5.01 C 2.41 · D 10.09 Door 1"
  expect tab.texts(css(".carpet-name"))[..3] == ["1a", "1b", "2a"]
}

// The imam is in corner B and faces 45 degrees, so a line d behind his meets both walls at d × √2
// from B, and is 2d long.
test "the marks of a slanting row are where they work out by hand" {
  yard = Courtyard {
    ..bare_hall([exit(400, 600), aisle(430, 570, 900, 100), area(:men, 0, 0, 1000, 600)]),
    imam: at(1000, 0),
    qibla: 450,
    slide: 600,
  }

  tab = open_sheet(yard)
  expect tab.texts(css(".rows tbody tr"))[0] == "1 A→B 7.45 B→C 2.55 3.60 1a, 1b"
  mark = css(".wall-mark:nth-child(2 of .wall-mark)")
  expect tab.attribute(mark, "cx") == "10000" and tab.attribute(mark, "cy") == "2546"
  expect tab.texts(css(".basis")) == [
    "Qibla 45.0° from north. Rows are 1.20 m deep, places 0.60 m wide and chairs 0.75 m. "
      + "Row 1 starts 1.80 m behind the imam's line.",
  ]
}

test "a row whose string would meet a pillar says to use two tapes" {
  tab = open_sheet(Courtyard { ..hall([pillar(900, 240)]), slide: 0 })
  expect tab.texts(css(".rows tbody td:last-child"))[1..3] == ["2a, 2b", "3a, 3b (use two tapes)"]
}

test "a tape from a point on a wall is listed, and the sheet says how to read it" {
  tab = open_sheet(four_pillars())
  expect tab.texts(css(".carpets tbody tr")).first_where(it => it.starts_with("2a "))
    == "2a Men 5 3.00 2.40 to 5.40 B 9.68 · C 11.76 A+4 1.84 · A+6 1.34 Door 1"
  expect not tab.has_text(css(".sheet"), "can't fix")
  expect tab.has_text(css(".carpets > p"), "“A+4 1.84” is 1.84 m from the point that's 4 m from A")
}

test "tapes from points on the walls fit across the paper" {
  set_time_limit(120s)
  tab = open_sheet(colonnade())
  print_on_a4(tab)
  expect tab.count(css(".carpets tbody tr")) == 48
  expect not tab.overflows_horizontally(css("html, .carpets, .data-table, td, th"))
}

test "carpets that neither a string nor tapes can reach are named above the plan" {
  tab = open_sheet(enclosure())
  note = "This sheet can't fix the position of carpets 1a, 1b, 2a and 2b. "
    + "Something is in the string's way, and an end is out of sight of two tapes."
  expect tab.texts(css(".summary strong")) == ["16 places"]
  expect tab.count(css(".carpets td", text: "Out of sight")) == 8
  for is_printing in [false, true] {
    tab.set_printing(is_printing)
    expect tab.texts(css(".sheet .note")) == [note] and tab.is_visible(note)
    expect tab.bounding_box(css(".sheet .note")).y < tab.bounding_box(css(".marked")).y
  }
}

test "a row that has neither a clear string nor any tapes points to the note" {
  tab = open_sheet(enclosure())
  expect tab.texts(css(".rows tbody td:last-child"))
    == ["1a, 1b (see the note)", "2a, 2b (see the note)"]
}

test "a sheet with no rows says why, and has no tables" {
  tab = open_sheet(bare_hall([]))
  expect tab.count(css(".sheet .note")) == 2 and tab.count(css("table")) == 0
}

test "printing from the plan gives the sheet, with every carpet and no buttons" {
  tab = open_with(sample.ministry())
  carpets = tab.count(css(".carpet"))
  expect tab.is_visible("Undo")
  print_on_a4(tab)
  expect not tab.overflows_horizontally(css("html, td, th"))
  expect tab.texts(css(".carpets tbody tr")).size == carpets
  expect not tab.is_visible("Print") and not tab.is_visible("Undo")
}

test "the first Print from the plan has all 42 rows and 84 carpets of a long hall" {
  tab = open_with(hall_of_length(5040))
  tab.set_printing(true)
  expect tab.texts(css(".summary strong")) == ["588 places"]
  expect tab.count(css(".rows tbody tr"), showing: "→") == 42
  expect tab.count(css(".carpets tbody tr"), showing: " to ") == 84
}

test "a qibla that's typed just before printing is the one that's printed" {
  tab = open_with(hall())
  tab.type("Qibla, from north", "12.5")
  tab.set_printing(true)
  expect tab.has_text(css(".basis"), "Qibla 12.5°") and saved(tab).qibla == 125
}

test "whatever is being typed counts as entered, however the sheet is reached" {
  set_time_limit(120s)
  way = each(0..3)
  tab = open_with(hall())
  entries = [
    ("Name", "East court"),
    ("Top of the plan faces", "5"),
    ("Row depth", "1.50"),
    ("Width", "2.00"),
  ]

  for (field, text) in entries {
    tab.type("Selected", "Aisle 1")
    tab.type(field, text)
    match way {
      0 => tab.click("Marking sheet")
      1 => tab.tap("Marking sheet")
      else => for is_printing in [true, false] { tab.set_printing(is_printing) }
    }

    expect tab.is_visible("Print")
    tab.click("Plan")
    tab.type("Selected", "Aisle 1")
    expect tab.value(field) == text
  }
}

test "the sheet states the limit, and lays and cuts a shortened carpet at its new length" {
  tab = open_sheet(six_row_hall(50))
  expect tab.has_text(css(".basis"), "The limit is 50 people per metre of exit. Row 1")
  expect tab.texts(css(".sheet .note")) == ["24 places left out, because the exits are full."]
  expect tab.texts(css(".cuts li, .exits li")) == ["8 × 4.20", "1 × 2.40", "Door 1 60 of 60"]
  carpets = tab.texts(css(".carpets tbody tr"))
  expect carpets.size == 9 and carpets[8].starts_with("5a Men 4 2.40 2.00 to 4.40 ")
  expect tab.count(css(".rows tbody tr")) == 5 and tab.count(css(".marked .exits-full")) == 4
}

test "each carpet's line says which door it leaves by" {
  tab = open_sheet(six_row_hall(45, [front_door()]))
  expect tab.texts(css(".carpets th")).last() == "Leaves by"
  expect tab.texts(css(".carpets td:is(:first-child, :last-child)"))[8..12]
    == ["3a", "Door 2", "3b", "Door 1"]

  carpets = open_sheet(six_row_hall(40, [front_door()])).texts(css(".carpets tbody tr"))
  expect carpets[10].starts_with("6a Men 6 3.60 0.80 to 4.40 ") and carpets[10].ends_with("Door 1")
  expect carpets[11].starts_with("6b Men 4 2.40 5.60 to 8.00 ") and carpets[11].ends_with("Door 2")
}

test "with carpets on marks, the sheet's plan and figures move, and its rows and cuts don't" {
  yard = Courtyard { ..off_mark_hall(), people_per_metre: 50 }
  (unmoved, grey) = (
    css(".rows tbody tr, .cuts li, .exits li, .note"),
    css(".exits-full:nth-child(1 of .exits-full)"),
  )
  before = open_sheet(yard)
  (words, floor) = (before.texts(unmoved), before.attribute(grey, "points"))
  expect words.has("Door 1 60 of 60") and floor == "130,4800 1930,4800 1930,6000 130,6000"

  tab = open_sheet(on_marks(yard))
  expect tab.texts(unmoved) == words and tab.attribute(grey, "points") == floor
  carpets = tab.texts(css(".carpets tbody tr"))
  expect carpets[0] == "1a Men 7 4.20 0.10 to 4.30 A 0.10 · D 7.20 A 4.30 · D 8.39 Door 1"
  expect carpets[8].starts_with("5a Men 4 2.40 1.90 to 4.30 ")
  expect tab.attribute(css(".marked .carpet:nth-child(9 of .carpet) polygon"), "points")
    == "1900,4800 4300,4800 4300,6000 1900,6000"
}

test "rows that walk past a pillar on the aisle's edge are on the sheet, with nothing red" {
  tab = open_sheet(hand_slid_hall([pillar(550, 120)]))
  expect tab.texts(css(".summary strong, .cuts li, .sheet .note")) == ["84 places", "12 × 4.20"]
  expect tab.count(css(".cut-off, .dead-end")) == 0

  tab_69 = open_sheet(hand_slid_hall([pillar(560, 94)]))
  expect tab_69.texts(css(".summary strong, .sheet .note"))
    == ["77 places", "6 places left out, with no aisle at either end."]
  expect tab_69.count(css(".cut-off, .dead-end")) == 1
}

test "the sheet sends a carpet to the door that's beside it, through a passage of 97 cm" {
  tab = open_sheet(long_court(each(none, 500), aisle_short_of_a_door()))
  expect tab.texts(css(".exits .number")).all(it => it.starts_with("210 "))
  expect tab.has_text(css(".exits"), "at most 18 m")
  expect tab.texts(css(".carpets td:is(:first-child, :last-child)"))[4..6] == ["2a", "Door 2"]
}
