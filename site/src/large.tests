// Tries the page on a courtyard that's far larger than the sample.
import test_tabs { BrowserTab, css }
import ./marking/strings
import ./planning/courtyard { Courtyard, Item }
import ./planning/plan { Plan }
import ./planning/sketches { aisle, area, at, exit, exit_for, hall_of_length, pillar }
import ./visits { drag_across, enter, marks_tick, open_with, print_on_a4, saved, total }

// It's 100 m by 80 m, with 10 aisles and 80 pillars.
fn grand_court() -> Courtyard {
  var items: List<Item> = [area(:men, 0, 0, 10_000, 8000), area(:women, 0, 5000, 10_000, 8000)]
  for x in 500..10_000 by 1000 {
    items.extend([exit(x, 8000), aisle(x, 8000, x, 50)])
    for y in 500..8000 by 1000 { items.push(pillar(x + 400, y)) }
  }

  Courtyard { ..courtyard.rectangle(100_000, 80_000), items, imam: at(9500, 0), qibla: 200 }
}

test "a court for thousands is planned, changed and listed" with test_tabs {
  set_time_limit(180s)
  plan = Plan.of(grand_court())
  expect plan.refused == 0 and plan.seating.places() > 8000
  tab = open_with(grand_court())
  expect total(tab) == "{plan.seating.places().with_commas()} places"
  drag_across(tab, (4900, 4500), (5100, 4200))
  enter(tab, "Qibla, from north", "25")
  carpets = tab.count(css(".carpet"))
  tab.click("Marking sheet")
  tab.set_printing(true)
  expect tab.count(css(".carpets tbody tr"), showing: " to ") == carpets
  expect tab.count(css(".carpets tbody tr"), showing: "Out of sight") == 0
  expect tab.count(css(".carpets tbody tr"), showing: "+") > 0
}

test "a court for thousands shares out ten exits, and its sheet fits the paper" with test_tabs {
  set_time_limit(180s)
  var yard = grand_court()
  yard.items[2] = exit_for([:women, :chairs], 500, 8000)
  yard.items.push(aisle(100, 7700, 9900, 7700))
  tab = open_with(yard)
  enter(tab, "People per metre of exit", "500")

  // The men fill their nine doors. The women's door is only given those who are nearest to it.
  given = [181, 600, 600, 600, 600, 600, 600, 600, 600, 600]
  expect tab.texts(css(".exits .number")) == given.map(people => "{people} of 600")
  expect total(tab) == "5,581 places"
  print_on_a4(tab)
  expect tab.count(css(".carpets tbody tr"), showing: "Door 10") > 0
  expect not tab.overflows_horizontally(css("html, .exits, .carpets, .data-table"))
}

test "a court for thousands loses no place to 10 cm marks, and its sheet fits the paper"
    with test_tabs {
  set_time_limit(180s)
  tab = open_with(grand_court())
  (places, carpets) = (total(tab), tab.count(css(".carpet")))
  tab.click(marks_tick)
  expect total(tab) == places and tab.count(css(".carpet")) == carpets
  tab.click("Marking sheet")
  print_on_a4(tab)
  along = tab.texts(css(".carpets tbody td:nth-child(5)"))

  // With the tick off, 89 figures are round.
  expect (along.size, along.count(it => it.contains("0 to "))) == (carpets, 708)
  expect not tab.overflows_horizontally(css("html, .carpets, .data-table"))
}

// Each row and each carpet of the plan that's saved has its line, in order.
fn expect_whole_sheet_printed(tab: BrowserTab) {
  tab.set_printing(true)
  rows = strings.strings_for(Plan.of(saved(tab)).seating)
  expect tab.texts(css(".rows tbody td:first-child")) == List.filled_by(rows.size, i => "{i + 1}")
  expect tab.texts(css(".carpets tbody td:first-child"))
    == rows.flat_map(row => row.carpets.map(carpet => carpet.name))
  tab.set_printing(false)
}

test "every row and carpet reaches the paper, from either tab and at any length" with test_tabs {
  set_time_limit(300s)
  length = each(400, 6000, 20_000)
  is_from_the_sheet = each(false, true)
  tab = open_with(hall_of_length(length))
  tab.type("Row depth", "0.9")
  if is_from_the_sheet { tab.click("Marking sheet") }
  expect_whole_sheet_printed(tab)
  expect saved(tab).sizes.row_depth == 900

  // The sheet is still open, and now has other rows.
  tab.click("Undo")
  expect_whole_sheet_printed(tab)
}

test "the first Print from the plan has every line of a court for thousands" with test_tabs {
  set_time_limit(180s)
  expect_whole_sheet_printed(open_with(grand_court()))
}
