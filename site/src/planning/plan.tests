import ./advice
import ./courtyard { Item, Sizes }
import ./sketches {
  aisle, area, at, bare_hall, barrier, exit, hall, pillar, square_pillar, wide_hall,
}

// Each stretch as its left end, its front edge and its places, in centimetres from the imam.
fn laid(plan: Plan) -> List<(Int, Int, Int)> {
  expect plan.refused == 0
  plan.seating.stretches.map(it => (it.rect.left / 10, it.rect.top / 10, Int(it.places)))
}

test "each side of the aisle is counted by itself, in whole places" {
  plan = Plan.of(hall())
  expect laid(plan)[..2] == [(-480, 0, 7), (60, 0, 7)]
  expect (plan.seating.places(), plan.slide) == (70, 0)

  // With 58 cm places, 8.8 m would hold 15, and two lots of 4.4 m hold 14.
  expect Plan.of(Courtyard { ..hall(), sizes: Sizes { place_width: 580 } }).seating.places() == 70
}

test "no row is laid ahead of the imam" {
  plan = Plan.of(Courtyard { ..hall(), imam: at(500, 250) })
  expect laid(plan).map(it => it.1) == [0, 0, 120, 120]
}

test "an imam who stands outside the courtyard still leads it" {
  plan = Plan.of(Courtyard { ..hall(), imam: at(500, -1030) })
  expect (plan.slide, plan.seating.places(), laid(plan)[0].1) == (700, 70, 1030)
}

test "rows are laid all down the longest courtyard that can be drawn" {
  set_time_limit(120s)
  yard = Courtyard {
    corners: [at(0, -20_000), at(1000, -20_000), at(1000, 20_000), at(0, 20_000)],
    items: [
      exit(500, 20_000), aisle(500, 20_000, 500, -20_000), area(:men, 0, -20_000, 1000, 20_000),
    ],
    imam: at(500, -20_000),
  }

  plan = Plan.at(yard, 0)
  expect yard.problem() is none and plan.seating.places() == 333 * 14
  expect laid(plan).last() == (60, 39_840, 7)
}

test "the places behind a pillar are cut off, until an aisle reaches them" {
  plan = Plan.at(hall([pillar(775, 60)]), 0)
  expect laid(plan)[..3] == [(-480, 0, 7), (60, 0, 3), (-480, 120, 7)]
  expect (plan.seating.places(), plan.cut_off_places()) == (66, 3)

  // The side aisle leaves 1.2 m behind the pillar, and 3.6 m in each other row.
  reached = Plan.at(hall([pillar(775, 60), exit(960, 600, 80), aisle(960, 600, 960, 0, 80)]), 0)
  expect laid(reached)[1..3] == [(60, 0, 3), (300, 0, 2)]
  expect (reached.seating.places(), reached.cut_off_places()) == (64, 0)
}

test "with no exit, nobody is placed" {
  plan = Plan.of(bare_hall([aisle(500, 600, 500, 0), area(:men, 0, 0, 1000, 600)]))
  expect (plan.seating.places(), plan.cut_off_places()) == (0, 70)
}

test "with no area, there's nothing to lay" {
  plan = Plan.of(bare_hall([exit(500, 600), aisle(500, 600, 500, 0)]))
  expect (plan.seating.places(), plan.cut_off_places()) == (0, 0)
}

test "chairs take wider places, and the groups are counted apart" {
  seating =
    Plan.of(hall([area(:women, 0, 360, 1000, 600), area(:chairs, 500, 0, 1000, 120)])).seating
  expect [seating.places_for(:chairs), seating.places_for(:women), seating.places_for(:men)]
    == [5, 28, 35]
}

test "nobody has to leave through another group's stretch" {
  plan = Plan.at(hall([area(:women, 800, 0, 1000, 600)]), 0)
  expect (plan.seating.places_for(:women), plan.cut_off_places()) == (0, 15)
}

test "a piece that's shorter than the shortest stretch is left empty" {
  yard = hall([barrier(660, 0, 660, 120, 60)])
  expect laid(Plan.at(yard, 0))[1] == (-480, 120, 7)
  expect laid(Plan.at(Courtyard { ..yard, sizes: Sizes { fewest_places: 1 } }, 0))[1] == (60, 0, 1)
}

test "the rows slide back to clear a step along the front wall" {
  step = barrier(0, 15, 1000, 15, 30)
  counts = totals(places_by_slide(Courtyard {
    ..courtyard.rectangle(10_000, 6400),
    items: [exit(500, 640), aisle(500, 640, 500, 0), area(:men, 0, 0, 1000, 640), step],
  }))

  expect [counts[0], counts[29], counts[30], counts[40], counts[41]] == [56, 56, 70, 70, 56]
  expect best_step(counts) == 30
}

test "a slide that's chosen by hand is kept, within one row" {
  expect Plan.of(Courtyard { ..hall(), slide: 200 }).seating.places() == 56
  expect Plan.of(Courtyard { ..hall(), slide: 99_999 }).slide == 1190
  expect Plan.of(Courtyard { ..hall(), slide: -5 }).slide == 0
}

test "a stretch that's open at both ends is centred, and is left by the nearer exit" {
  // The aisles leave 3.4 m between them. Only the one on the right has a door at its front.
  yard = hall([exit(960, 0, 80), aisle(940, 0, 940, 600, 80)])
  plan = Plan.at(yard, 0)
  expect laid(plan)[3] == (80, 120, 5)
  exits = plan.seating.stretches.filter(it => it.rect.left > 0).map(it => it.exit)
  expect exits.first() == 1 and exits.last() == 0
}

// The hall, with these areas in place of its own.
fn hall_with(areas: [Item]) -> Courtyard {
  bare_hall([exit(500, 600), aisle(500, 600, 500, 0)] + areas)
}

test "two areas for one group hold as many as one, whichever was drawn first" {
  (first, second) = each(
    (area(:men, 300, 0, 700, 600), area(:men, 0, 0, 1000, 600)),
    (area(:men, 0, 0, 1000, 300), area(:men, 0, 300, 1000, 600)),
  )

  yard = each(hall_with([first, second]), hall_with([second, first]))
  plan = Plan.of(yard)
  expect laid(plan) == laid(Plan.of(hall())) and plan.seating.places() == 70
  expect advice.for_plan(yard, plan, places_by_slide(yard)).is_empty()
}

test "a strip that no area covers isn't the group's floor, even if it's only a centimetre wide" {
  yard = hall_with([area(:men, 0, 0, 1000, 300), area(:men, 0, each(301, 310), 1000, 600)])
  expect Plan.of(yard).seating.places() == 56
}

test "three areas that meet at a slant to the rows hold as many as one" {
  thirds: List<Item> = [
    area(:men, 0, 0, 1000, 300), area(:men, 0, 300, 200, 600), area(:men, 200, 300, 1000, 600),
  ]
  plan = Plan.at(Courtyard { ..hall_with(thirds), qibla: 200 }, 0)
  expect (plan.seating.places(), plan.seating.stretches.size) == (49, 8)
  expect laid(plan) == laid(Plan.at(Courtyard { ..hall(), qibla: 200 }, 0))
}

test "two areas for women are one floor, over the men's" {
  seating =
    Plan.of(hall([area(:women, 0, 360, 200, 600), area(:women, 200, 360, 1000, 600)])).seating
  expect (seating.places_for(:men), seating.places_for(:women)) == (42, 28)
}

test "people walk round a pillar or a barrier in a wide aisle" {
  yard = wide_hall(400, [each(pillar(500, 420, 30), barrier(300, 360, 600, 360))])
  plan = Plan.of(yard)
  expect (plan.seating.places(), plan.slide, plan.refused) == (50, 0, 0)
  expect advice.for_plan(yard, plan, places_by_slide(yard)).is_empty()
}

test "85 cm of aisle beside an obstacle is a way out, and 70 cm isn't" {
  expect Plan.of(wide_hall(200, [square_pillar(500, 360, 30)])).seating.places() == 60
  expect Plan.of(wide_hall(170, [square_pillar(500, 360, 30)])).seating.places() == 24
  expect Plan.of(wide_hall(400, [barrier(300, 360, 630, 360)])).seating.places() == 20
}

test "a row that's level with a pillar gets past it with 85 cm of aisle, and not with 70" {
  level = each(square_pillar(500, 420, 30), pillar(500, 420, 30))
  expect Plan.at(wide_hall(200, [level]), 0).seating.places() == 60
  expect Plan.at(wide_hall(170, [level]), 0).seating.places() == 12
}

test "a row is left behind a pillar at the aisle's edge, if 85 cm of its depth is clear" {
  expect Plan.at(wide_hall(400, [square_pillar(315, 260, 30)]), 0).seating.places() == 50
  expect Plan.at(wide_hall(400, [square_pillar(315, 275, 30)]), 0).seating.places() == 45
}

test "undrawn floor beside an aisle doesn't widen the passage" {
  areas: List<Item> = [area(:men, 0, 0, 1000, 240), square_pillar(500, 360, 30)]
  for (width, places) in [(200, 24), (170, 0)] {
    yard = bare_hall([exit(500, 600), aisle(500, 600, 500, 0, width)] + areas)
    expect Plan.at(yard, 0).seating.places() == places
  }
}
