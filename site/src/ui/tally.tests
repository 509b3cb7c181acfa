import test_tabs { BrowserTab, css, role, wait }
import ../planning/courtyard { Item }
import ../planning/sample
import ../planning/sketches {
  aisle, area, back_rows_for_women, bare_hall, barrier, exit, exit_for, front_door, hall,
  hand_slid_hall, pillar, six_row_hall, wide_hall,
}
import ../visits { click_at, enter, open_with, point_at, saved, total }

with test_tabs

test "a bare courtyard says what to draw next, and hands over the tool" {
  tab = open_with(bare_hall([]))
  expect tab.count(css(".note")) == 2 and tab.count(css(".exits")) == 0
  tab.click("Add a door")
  expect tab.attribute(role(:button, "Door"), "aria-pressed") == "true"
}

test "places with no way out are drawn and reported, but not counted" {
  tab = open_with(Courtyard { ..hall([pillar(775, 60)]), slide: 0 })
  expect tab.texts(css(".total, .note p"))
    == ["66 places", "3 places left out, with no aisle at either end."]
  expect tab.attribute(css(".cut-off"), "points") == "8200,0 10000,0 10000,1200 8200,1200"
}

test "an aisle that leads nowhere is marked, and can be selected from its note" {
  tab = open_with(hall([aisle(800, 60, 1000, 60)]))
  expect tab.attribute(css(".dead-end"), "x1") == "8000"
  tab.click("Select it")
  expect tab.value("Selected") == "Aisle 2"
}

test "only the part of an aisle that's cut off is red" {
  tab = open_with(wide_hall(400, [barrier(300, 360, 630, 360)]))
  expect tab.texts(css(".total, .note p"))[..2] == [
    "20 places",
    "Aisle 1 doesn't lead to an exit where it's red. It has to join a door or another aisle, "
      + "and be 75 cm wide past anything that stands in it.",
  ]

  expect ["y1", "y2"].map(end => tab.attribute(css(".dead-end"), end) else "") == ["3500", "0"]
  expect tab.attribute(css(".dead-tip"), "d") == "M3000,0A1 1 0 0 1 7000,0z"
}

test "each door is given the people who are nearest to it" {
  tab = open_with(hall([exit(500, 0)]))
  expect tab.texts(css(".exits li > :first-child")) == ["Door 1", "Door 2"]

  // The middle row is as near to one door as to the other.
  expect tab.texts(css(".exits .number")).sorted() == ["28 people", "42 people"]
  expect tab.has_text(css(".exits"), "at most 4 m")

  uneven = open_with(Courtyard { ..hall([exit(500, 0)]), slide: 100 })
  expect uneven.texts(css(".exits .number")) == ["14 people", "42 people"]
}

test "a suggested aisle is added once, says what it gained, and can be undone" {
  tab = open_with(Courtyard {
    ..bare_hall([exit(500, 600), area(:men, 0, 0, 1000, 600)]),
    slide: 0,
  })

  expect total(tab) == "14 places"
  tab.double_click("Suggest an aisle")
  wait(1s)
  expect total(tab) == "70 places" and saved(tab).items.size == 3
  expect tab.is_visible("The new aisle gains 56 places.")
  tab.click("Undo")
  expect total(tab) == "14 places"
}

test "if no aisle would help, the page says so and adds none" {
  tab = open_with(Courtyard { ..hall([pillar(775, 60)]), slide: 0 })
  tab.click("Suggest an aisle")
  wait(1s)
  expect tab.is_visible("None of the aisles that were tried would gain a place.")
  expect saved(tab).items.size == 4
}

const chairs_note =
  "Chairs get no places at this slide. A slide of 60 cm gives them 3, with 52 in all."

test "chairs that the best slide misses are told of one that seats them" {
  yard = hall([area(:chairs, 560, 50, 800, 180)])
  tab = open_with(yard)
  expect tab.texts(css(".total, .tally dd")) == ["62 places", "62", "0", "0"]
  expect tab.is_visible(chairs_note) and not tab.has_text(css(".tally"), "no room")
  tab.click("Marking sheet")
  expect tab.texts(css(".sheet .note"))[0] == chairs_note
  tab.click("Plan")
  tab.click("Use that slide")
  expect tab.texts(css(".total, .tally dd")) == ["52 places", "49", "0", "3"]
  expect saved(tab).slide == 600
    and tab.is_visible("Use the best")
    and not tab.is_visible(chairs_note)
  tab.click("Undo")
  expect total(tab) == "62 places" and saved(tab) == yard
}

test "an area that no slide would help has no room" {
  tab = open_with(hall([area(:chairs, 560, 50, 800, 150)]))
  expect tab.is_visible("Area for chairs 1 has no room for a stretch.")
  expect not tab.has_text(css(".tally"), "A slide of")
}

test "a slide's figures aren't quoted while a drag makes them stale" {
  tab = open_with(hall([area(:chairs, 560, 50, 800, 180)]))
  click_at(tab, 700, 100)
  point_at(tab, 800, 180)
  tab.pointer_down()
  point_at(tab, 900, 180)
  expect not tab.has_text(css(".tally"), "A slide of")
    and not tab.has_text(css(".tally"), "no room")
  tab.pointer_up()
  expect tab.has_text(css(".tally"), "A slide of") and saved(tab).items[3].points()[2].x == 9000
}

test "places that the exits have no room for are grey, with those cut from a stretch" {
  tab = open_with(six_row_hall(50))
  expect tab.texts(css(".total, .note p"))
    == ["60 places", "24 places left out, because the exits are full."]
  expect tab.count(css(".exits-full")) == 4 and tab.count(css(".cut-off, .note button")) == 0
  expect tab.attribute(css(":nth-child(1 of .exits-full)"), "points")
    == "200,4800 2000,4800 2000,6000 200,6000"
}

test "men who are left out for the women aren't said to have no room" {
  tab = open_with(six_row_hall(40, [back_rows_for_women()]))
  expect tab.texts(css(".tally dd, .note p"))
    == ["20", "28", "0", "36 places left out, because the exits are full."]
}

test "places that only reach another group's exit are red, but their aisle isn't" {
  tab = open_with(six_row_hall(none, [back_rows_for_women()], [:men, :chairs]))
  expect tab.texts(css(".tally dd, .note p"))
    == ["56", "0", "0", "28 places left out, with no way to an exit for women."]
  expect tab.count(css(".cut-off")) == 4 and tab.count(css(".exits-full, .dead-end")) == 0
  expect tab.is_visible("Suggest an aisle")
}

test "the note about another slide counts what the exits take" {
  chairs = area(:chairs, 560, 50, 800, 180)
  expect open_with(six_row_hall(none, [chairs])).texts(css(".total, .note p")) == [
    "76 places",
    "Chairs get no places at this slide. A slide of 60 cm gives them 3, with 66 in all.",
  ]

  tab = open_with(six_row_hall(50, [chairs]))
  expect tab.texts(css(".total, .note p")) == [
    "60 places",
    "Chairs get no places at this slide. A slide of 50 cm gives them 3, with 60 in all.",
    "16 places left out, because the exits are full.",
  ]

  tab.click("Use that slide")
  expect tab.texts(css(".tally dd")) == ["57", "0", "3"]
}

test "each exit's people are shown against what it takes, or else that there's no limit" {
  tab = open_with(six_row_hall(none, [front_door()]))
  expect tab.texts(css(".exits :is(.number, p)")) == [
    "42 people",
    "42 people",
    "Each stretch takes its nearest exit, which is at most 4 m from its end.",
    "No limit is set for the exits.",
  ]

  enter(tab, "People per metre of exit", "45")
  expect tab.texts(css(".exits .number")) == ["49 of 54", "35 of 36"]
  enter(tab, "People per metre of exit", "40")
  expect tab.texts(css(".exits :is(.number, p)")) == [
    "48 of 48",
    "32 of 32",
    "Each stretch takes the exit that it's given, which is at most 8 m from its end.",
  ]

  // Carpet 6b is beside Door 1.
  point_at(tab, 650, 660)
  expect tab.texts(css(".hint"))
    == ["Men: 4 places on 2.40 m of carpet. The way out is 8 m, to Door 2."]
  points = tab.attribute(css(".way-out polyline"), "points") else ""
  expect points.starts_with("5600,6600 ") and points.ends_with(" 5000,0")
}

test "an exit that isn't for all is labelled with its groups" {
  more: List<Item> = [back_rows_for_women(), front_door([:men])]
  tab = open_with(six_row_hall(none, more, [:women, :chairs]))
  labels: List<Text> = ["Door 1 (women and chairs)", "Door 2 (men)"]
  expect tab.texts(css(".door-name")) == labels
    and tab.texts(css(".exits li > :first-child")) == labels
  expect tab.texts(css(".exits .number")) == ["28 people", "56 people"]
  expect tab.is_visible("No limit is set for the exits.")
    and not tab.has_text(css(".exits"), "nearest")
  enter(tab, "People per metre of exit", "45")
  expect tab.texts(css(".exits .number")) == ["28 of 54", "35 of 36"]
  expect tab.texts(css(".note p")) == ["21 places left out, because the exits are full."]
}

// The total, the notes, and then the people at each exit.
fn figures(tab: BrowserTab) -> List<Text> { tab.texts(css(".total, .note p, .exits .number")) }

test "rows that are level with a pillar between two exits are shared out like any others" {
  more: List<Item> = [exit(500, 0), pillar(550, 240)]
  tab = open_with(hand_slid_hall(more))
  expect figures(tab) == ["84 places", "42 people", "42 people"]
  enter(tab, "People per metre of exit", "45")
  expect figures(tab) == ["84 places", "42 of 54", "42 of 54"]
}

test "rows walk past a pillar to their own exit, when the nearer one is for women" {
  more: List<Item> = [exit_for([:women], 500, 0), pillar(550, 240)]
  tab = open_with(hand_slid_hall(more))
  expect figures(tab) == ["84 places", "84 people", "0 people"]
  enter(tab, "People per metre of exit", "45")
  expect figures(tab)
    == ["54 places", "30 places left out, because the exits are full.", "54 of 54", "0 of 54"]
}

test "a row of the sample whose only way is past a door's post isn't seated" {
  tab = open_with(Courtyard { ..sample.ministry(), slide: 630 })
  expect figures(tab) == [
    "483 places",
    "10 places left out, with no aisle at either end.",
    "146 people",
    "130 people",
    "175 people",
    "32 people",
  ]
  tab.click("Use the best")
  expect total(tab) == "492 places" and tab.value("Slide in centimetres") == "61"
}

test "an aisle outside the walls only leads through a blocked exit to another if there's no limit" {
  items: List<Item> = [
    exit(500, 720, 300), pillar(500, 690), exit(900, 720), aisle(400, 0, 400, 900),
    aisle(400, 900, 900, 900), aisle(900, 900, 900, 720), area(:men, 0, 0, 1000, 720),
  ]

  blocked = "Something is too close in front of Door 1."
  tab = open_with(Courtyard { ..six_row_hall(none), items })
  expect figures(tab) == ["72 places", blocked, "0 people", "72 people"]
  enter(tab, "People per metre of exit", "500")
  expect figures(tab) == [
    "3 places",
    blocked,
    "69 places left out, with no aisle at either end.",
    "0 of 1,500",
    "3 of 600",
  ]
}

test "two exits that overlap each count at their whole width" {
  tab = open_with(six_row_hall(20, [exit(500, 720, 160)]))
  expect tab.texts(css(".total, .exits .number")) == ["56 places", "24 of 24", "32 of 32"]
}

test "an exit that's mostly barred counts at its whole width" {
  var yard = six_row_hall(20, [barrier(300, 710, 460, 710), barrier(540, 710, 700, 710)])
  yard.items[0] = exit(500, 720, 400)
  expect open_with(yard).texts(css(".total, .exits .number")) == ["74 places", "74 of 80"]
}
