import ./courtyard { Courtyard, Item, Sizes }
import ./plan { Plan, places_by_slide, totals }
import ./sample
import ./sketches {
  aisle, aisle_short_of_a_door, area, back_rows_for_women, barrier, exit, exit_for, front_door,
  hall, long_court, six_row_hall,
}

// Each stretch's places and door number, from front to back and left to right.
fn given(yard: Courtyard) -> List<(Int, Int)> {
  plan = Plan.of(yard)
  expect plan.refused == 0
  plan.seating.stretches.map(it => (Int(it.places), Int(it.exit) + 1))
}

fn whole(count: Int, door: Int) -> List<(Int, Int)> { List.filled(count, (7, door)) }

// The places that are left out because the exits are full, and because none is for their group.
fn turned_away(yard: Courtyard) -> (Int, Int) {
  plan = Plan.of(yard)
  (plan.places_with_full_exits(), Group.all.sum(group => plan.places_with_no_exit_for(group)))
}

test "the front rows are served first, and the last to be served is shortened" {
  expect given(six_row_hall(50)) == whole(8, 1) + [(4, 1)]
    and turned_away(six_row_hall(50)) == (24, 0)
  expect given(six_row_hall(each(70, 500))) == whole(12, 1)
    and turned_away(six_row_hall(70)) == (0, 0)

  // The imam is 2 m from the left wall, and the aisle's edge is at 4.4 m.
  plan = Plan.of(six_row_hall(50))
  expect plan.seating.stretches[8].rect == Rect { left: 0, top: 4800, right: 2400, bottom: 6000 }
  expect plan.turned_away[0].rect == Rect { left: -1800, top: 4800, right: 0, bottom: 6000 }
}

test "a stretch isn't shortened to less than the shortest" {
  expect given(six_row_hall(48)) == whole(8, 1) and turned_away(six_row_hall(48)) == (28, 0)
  singles = Courtyard { ..six_row_hall(48), sizes: Sizes { fewest_places: 1 } }
  expect given(singles) == whole(8, 1) + [(1, 1)]
}

test "chairs are served before women, and women before men, however far back they are" {
  yard = six_row_hall(40, [back_rows_for_women()])
  expect given(yard) == whole(2, 1) + [(6, 1)] + whole(4, 1) and turned_away(yard) == (36, 0)
  seating =
    Plan.of(six_row_hall(10, [back_rows_for_women(), area(:chairs, 500, 600, 1000, 720)])).seating
  expect Group.all.map(group => seating.places_for(group)) == [5, 7, 0]
}

test "a stretch goes on to a further exit that has room for it all" {
  expect given(six_row_hall(none, [front_door()])) == whole(6, 2) + whole(6, 1)
  expect given(six_row_hall(45, [front_door()])) == whole(5, 2) + whole(7, 1)
}

test "a stretch that no exit has room for takes the one with the most, and is shortened" {
  yard = six_row_hall(40, [front_door()])
  expect given(yard) == whole(4, 2) + whole(6, 1) + [(6, 1), (4, 2)]
  expect turned_away(yard) == (4, 0)
  last = Plan.of(yard).seating.stretches[11]
  expect (last.rect.left, last.rect.right) == (3600, 6000)
  expect last.way_out.last()?.to == Point(3000, 0)
}

test "a stretch takes the lower number of equally near exits, and the nearer of equally roomy ones" {
  // The third row is half way between the doors.
  expect given(Courtyard { ..hall([exit(500, 0)]), people_per_metre: 500 })
    == whole(4, 2) + whole(6, 1)

  // Each door takes 12, so both have 5 left for the second row.
  expect given(six_row_hall(10, [exit(500, 0)])) == [(7, 2), (7, 1), (5, 2), (5, 1)]
}

test "with no limit and all ticks, a row half way between two exits may take the higher number" {
  expect given(hall([exit(500, 0)])) == whole(6, 2) + whole(4, 1)
}

test "each group keeps to its own doors, though another is nearer" {
  more: List<Item> = [back_rows_for_women(), front_door([:men])]
  expect given(six_row_hall(none, more, [:women, :chairs])) == whole(8, 2) + whole(4, 1)
  limited = six_row_hall(45, more, [:women, :chairs])
  expect given(limited) == whole(5, 2) + whole(4, 1) and turned_away(limited) == (21, 0)
}

test "a group that no exit is ticked for is left out" {
  yard = six_row_hall(none, [back_rows_for_women()], [:men, :chairs])
  expect given(yard) == whole(8, 1) and turned_away(yard) == (0, 28)
}

test "a stretch that's open at both ends keeps the end that leads to its own exit" {
  // The aisles leave 3.6 m between them, and only the far one's door is for women. It takes 8.
  more: List<Item> = [
    area(:women, 560, 0, 1000, 240),
    exit_for([:women], 960, 720, 80),
    aisle(960, 720, 960, 0, 80),
  ]

  women =
    Plan.at(six_row_hall(10, more, [:men]), 0).seating.stretches.filter(it => it.group == :women)
  expect women.map(it => (it.rect.left, it.rect.right, it.way_out[0].from.x))
    == [(3600, 7200, 7200), (6000, 7200, 7200)]
}

test "floor that's given up opens no way out for the stretch behind it" {
  // The men between the women and the aisle have no exit, and the women's floor stays cut off.
  plan = Plan.at(six_row_hall(none, [area(:women, 800, 0, 1000, 720)], [:women]), 0)
  expect (plan.seating.places(), plan.cut_off_places()) == (0, 18)
}

test "the best slide is the best once the exits are shared out" {
  for (figure, slide, places, full) in [
    (none, 500, 70, 0), (some(50), 500, 60, 10), (some(45), 0, 54, 2),
  ] {
    drawn = six_row_hall(figure.map(it => it))
    yard = Courtyard { ..drawn, items: drawn.items[..2] + [area(:men, 0, 50, 1000, 650)] }
    expect (Plan.of(yard).slide, Plan.of(yard).seating.places()) == (slide, places)
    expect totals(places_by_slide(yard)).max() == places and turned_away(yard) == (full, 0)
  }
}

test "the sample's doors are given no more than they take, and its women and chairs stay" {
  plan = Plan.of(Courtyard { ..sample.ministry(), slide: 610, people_per_metre: 60 })
  seating = plan.seating
  expect plan.refused == 0
    and seating.floor.exits.filter_map(it => it.capacity) == [120, 96, 96, 84]
  for index, most in [120, 96, 96, 84] { expect seating.places_leaving_by(index) <= most }
  expect (seating.places_for(:women), seating.places_for(:chairs)) == (124, 24)
  expect seating.places() + plan.turned_away.sum(it => it.places) == 492
}

fn people_by_door(yard: Courtyard) -> List<Int> {
  stretches = given(yard)
  [1, 2].map(door => stretches.filter(it => it.1 == door).sum(it => it.0))
}

test "an aisle that only just opens onto a landing leads to that door, even if there's a way round" {
  figure: courtyard.PeoplePerMetre? = each(none, 500)
  expect people_by_door(long_court(figure, aisle_short_of_a_door())) == [210, 210]
  way_round: List<Item> = [
    aisle(500, 60, 940, 60), aisle(940, 60, 940, 3540), aisle(940, 3540, 500, 3540),
  ]
  expect people_by_door(long_court(figure, aisle_short_of_a_door() + way_round)) == [175, 175]
}

test "an aisle that only just opens onto a side door's landing leads to that door" {
  items: List<Item> = [exit(160, 3600, 160), exit(0, 300, 160), aisle(160, 3600, 160, 0)]
  expect people_by_door(long_court(each(none, 500), items)) == [180, 208]
}

test "a row that's level with a barrier takes the side of it that leads to the nearer exit" {
  items: List<Item> = [
    exit(500, 3600), exit(500, 0), aisle(500, 3600, 500, 0), barrier(440, 300, 560, 300, 10),
  ]
  yard = Courtyard {
    ..long_court(each(none, 500), items),
    sizes: Sizes { row_depth: 2000 },
    slide: 0,
  }

  expect given(yard)[..6] == whole(4, 2) + whole(2, 1)
}

// The stretch's middle is too near the wall, but 90 cm of its depth is clear of Door 2's post.
test "a stretch that has another way out takes a nearer one past a door's post" {
  seating = Plan.at(sample.ministry(), 1120).seating
  stretch = seating.stretches.first_where(it => it.rect.top == 3520) else panic("it's seated")
  expect (stretch.places, stretch.exit, stretch.walk_in_metres()) == (14, 1, 2)
}
