import ./courtyard { Item, Sizes }
import ./crooked_courts { Evening, with_no_rules }
import ./plan { places_by_slide }
import ./sample
import ./sketches {
  aisle, area, at, back_rows_for_women, bare_hall, barrier, exit, exit_for, hall, pillar,
  six_row_hall,
}

fn advice_on(yard: Courtyard) -> List<Advice> {
  for_plan(yard, Plan.at(yard, 0), places_by_slide(yard))
}

test "a good plan needs no advice, and the sample is one" {
  expect advice_on(hall()).is_empty()
  yard = sample.ministry()
  expect for_plan(yard, Plan.of(yard), places_by_slide(yard)).is_empty()
}

test "a bare courtyard is led through its door, its area and its aisle" {
  (door, men) = (exit(500, 600), area(:men, 0, 0, 1000, 600))
  expect advice_on(bare_hall([])) == [:no_exit, :no_area]
  expect advice_on(bare_hall([men])) == [:no_exit]
  expect advice_on(bare_hall([door])) == [:no_area]

  // The landing serves the back row and splits the one before it, and three whole rows are left.
  expect advice_on(bare_hall([door, men])) == [:cut_off(3 * 16 + 2 * 7)]
}

test "an imam at the back leaves no room" {
  expect advice_on(Courtyard { ..hall(), imam: at(500, 590) }) == [:no_room]
}

test "advice names the thing that's at fault" {
  expect advice_on(hall([exit(0, 300), pillar(80, 300)])) == [:blocked_exit(3)]
  expect advice_on(hall([aisle(800, 60, 1000, 60)])) == [:dead_aisle(3)]
  expect advice_on(hall([area(:chairs, 0, 0, 50, 50)])) == [:empty_area(3)]
}

test "an exit that's wholly under a platform is blocked" {
  expect advice_on(hall([exit(0, 300), barrier(0, 100, 0, 500, 240)])) == [:blocked_exit(3)]
}

type Along = Int where 0 <= it <= 450
type Spare = Int where -20 <= it <= 60

// Each area is about one row deep, so that only some slides fit it.
test "a group with no places is told of its best slide, just if there is one" (
  strips: [(Group, Along, Spare, Bool); 3],
  by_hand: Along?,
) {
  set_time_limit(120s)
  areas = strips.map(((group, top, spare, is_left)) => {
    area(
      group,
      if is_left { 100 } else { 500 },
      top,
      if is_left { 500 } else { 900 },
      top + 120 + spare,
    )
  })

  drawn = bare_hall([exit(500, 600), aisle(500, 600, 500, 0)] + areas)
  yard = Courtyard { ..drawn, slide: by_hand.map(it => it % 120 * 10) }
  plan = Plan.of(yard)
  notes = for_plan(yard, plan, places_by_slide(yard))
  words = notes.map(note => note.words(yard))
  seatings = List.filled_by(120, slide => Plan.at(yard, slide * 10).seating)
  for group in Group.all {
    var best: Int? = none
    for slide, seating in seatings {
      if seating.places_for(group) == 0 { continue }
      if seating.places() > (best.map(it => seatings[it].places()) else 0) { best = slide }
    }

    offers = words.filter(it => it.starts_with("{group.label} get no places"))
    if plan.seating.places_for(group) == 0 and best is some(slide) {
      (theirs, all) = (seatings[slide].places_for(group), seatings[slide].places())
      expect offers == [
        "{group.label} get no places at this slide. A slide of {slide} cm gives them {theirs}, with {all} in all.",
      ]
      expect not notes.has(:no_room) and not words.any(it => it.starts_with(group.area_label))
    } else {
      expect offers.is_empty()
    }
  }
}

test "each place that's left out is in the one note that says why" {
  more: List<Item> = [back_rows_for_women(), area(:chairs, 0, 0, 500, 120), pillar(775, 60)]
  expect advice_on(six_row_hall(25, more, [:men]))
    == [:cut_off(3), :no_exit_for(:chairs, 5), :no_exit_for(:women, 28), :exits_full(15)]
}

test "places that no exit takes don't make it say that there's no room" {
  expect advice_on(six_row_hall(none, [], [:women])) == [:no_exit_for(:men, 84)]
  expect advice_on(six_row_hall(11, [back_rows_for_women()])) == [:exits_full(71)]

  // The door takes 8, and the shortest stretch is 9.
  narrow = bare_hall([exit(60, 600, 80), aisle(60, 600, 60, 0), area(:men, 0, 0, 1000, 120)])
  expect advice_on(Courtyard { ..narrow, people_per_metre: 10, sizes: Sizes { fewest_places: 9 } })
    == [:exits_full(14)]
}

test "a group that only fits at another slide, where no exit takes it, isn't said to have no room" {
  chairs = area(:chairs, 560, 50, 800, 180)
  expect advice_on(six_row_hall(none, [chairs], [:men])).is_empty()
  expect advice_on(bare_hall([exit_for([:men], 500, 600), aisle(500, 600, 500, 0), chairs]))
    .is_empty()
}

test "an area that's too small is still said to be, beside one whose places no exit takes" {
  yard = six_row_hall(none, [back_rows_for_women(), area(:women, 0, 0, 15, 50)], [:men])
  expect advice_on(yard) == [:empty_area(4), :no_exit_for(:women, 28)]
}

fn places_left_out(notes: [Advice]) -> Int {
  notes.sum(note => match note {
    :cut_off(places) | :no_exit_for(_, places) | :exits_full(places) => places
    else => 0
  })
}

test "a limit and ticks add no note but their own, and those count what was lost" (
  evening: Evening,
) {
  set_time_limit(180s)
  yard = evening.drawn()
  if yard.problem() is not none { return }
  free = with_no_rules(yard)
  (notes, free_notes) = (advice_on(yard), advice_on(free))
  for note in notes {
    expect free_notes.has(note) or note is :other_slide(_) | :no_exit_for(_, _) | :exits_full(_)
  }

  expect Plan.at(yard, 0).seating.places() + places_left_out(notes)
    == Plan.at(free, 0).seating.places() + places_left_out(free_notes)
}
