import ../marking/lines { printed }
import ../marking/strings
import ./courtyard { Courtyard, Item, Sizes }
import ./crooked_courts { Evening, Slide }
import ./plan { Plan }
import ./sample
import ./seating { Seating, Stretch }
import ./sketches {
  aisle, area, at, barrier, exit, hand_slid_hall, off_mark_hall, on_marks, square_pillar,
}
import ./surveyor { expect_free_floor, expect_room_to_walk, expect_ways_in_aisles }

test step_to_a_mark {
  1400, -500, 500 => 0
  1400, 1, 500    => 0
  1449, -500, 500 => -49
  1450, -500, 500 => 50
  1430, -30, 0    => -30
  1430, -29, 70   => 70
  1430, -29, 69   => 0
  1470, -70, 29   => -70
}

// A carpet's figures along the string, with the tick off and then on.
fn figures(yard: Courtyard, name: Str) -> List<Text> {
  [yard, on_marks(yard)]
    .flat_map(it => printed(it).filter(line => line.name == name))
    .map(it => it.along)
}

test "each carpet moves to its nearest mark, and its tapes follow" {
  (off, on) = (printed(off_mark_hall()), printed(on_marks(off_mark_hall())))
  for sheet in [off, on] {
    expect sheet.map(it => (it.places, it.length[..])) == List.filled(12, (7, "4.20"))
  }

  expect off.chunks(2).all(row => row.map(it => it.along) == ["0.13 to 4.33", "5.67 to 9.87"])
  expect on.chunks(2).all(row => row.map(it => it.along) == ["0.10 to 4.30", "5.70 to 9.90"])
  expect [off[0].left, off[0].right] == ["A 0.13 · D 7.20", "A 4.33 · D 8.40"]
  expect [on[0].left, on[0].right] == ["A 0.10 · D 7.20", "A 4.30 · D 8.39"]
}

test "a carpet that's on a mark stays there" {
  yard = hand_slid_hall()
  expect printed(yard)[..2].map(it => it.along) == ["0.20 to 4.40", "5.60 to 9.80"]
  expect printed(on_marks(yard)) == printed(yard)
}

test "a carpet for chairs moves to a mark, and its right end needn't be round" {
  yard = off_mark_hall([area(:chairs, 500, 0, 1000, 120)])
  seating = Plan.of(each(yard, on_marks(yard))).seating
  expect (seating.places_for(:men), seating.places_for(:chairs)) == (77, 5)
  expect figures(yard, "1b") == ["5.67 to 9.42", "5.70 to 9.45"]
}

test "a shortened carpet moves, and the grey floor beside it doesn't" {
  yard = Courtyard { ..off_mark_hall(), people_per_metre: 50 }
  plan = Plan.of(on_marks(yard))
  expect (plan.seating.places_leaving_by(0), plan.places_with_full_exits()) == (60, 24)
  expect plan.turned_away == Plan.of(yard).turned_away
  expect figures(yard, "5a") == ["1.93 to 4.33", "1.90 to 4.30"]
}

test "a carpet that's half way between two marks goes to the higher, and keeps its door" {
  items: List<Item> = [
    exit(60, 720), exit(950, 720), aisle(60, 720, 60, 0), aisle(950, 720, 950, 0),
    area(:men, 0, 0, 1010, 720),
  ]

  yard = Courtyard { ..off_mark_hall(), corners: courtyard.rectangle(10_100, 7200).corners, items }
  (off, on) = (printed(yard), printed(on_marks(yard)))
  expect off.map(it => (it.places, it.along[..])) == List.filled(6, (12, "1.45 to 8.65"))
  expect on.map(it => (it.places, it.along[..])) == List.filled(6, (12, "1.50 to 8.70"))
  expect on.map(it => it.exit) == off.map(it => it.exit)
}

test "a slanting row's carpets are measured from its own left mark, which stays" {
  var yard = Courtyard { ..hand_slid_hall(), qibla: 140 }
  yard.items[2] = area(:men, 100, 200, 900, 550)
  expect figures(yard, each("1a", "2b")) == ["6.07 to 9.07", "6.10 to 9.10"]
  expect figures(yard, each("2a", "3a")) == ["1.54 to 4.54", "1.50 to 4.50"]
  seating = Plan.of(each(yard, on_marks(yard))).seating
  row = lines.row_line(seating.floor, strings.strings_for(seating)[1], [])
  expect (seating.places(), row.left, row.right) == (20, "D→A 5.23", "B→C 4.47")
}

test "a carpet whose nearest mark is in the aisle goes to the other" {
  expect figures(hand_slid_hall(aisle_width: 126), "1a") == ["0.17 to 4.37", "0.10 to 4.30"]
  expect figures(hand_slid_hall(aisle_width: 126), "1b") == ["5.63 to 9.83", "5.70 to 9.90"]
}

test "a carpet that has no room at either mark stays, and the others still move" {
  // Each of these ends at 11 cm from the left wall, or keeps the men off the floor up to there.
  yard = off_mark_hall([
    each(barrier(1, 0, 1, 120), square_pillar(1, 60, 20), area(:women, 0, 0, 11, 120)),
  ])

  expect figures(yard, "1a") == ["0.13 to 4.33", "0.13 to 4.33"]
  expect figures(yard, "2a") == ["0.13 to 4.33", "0.10 to 4.30"]
}

test "a carpet may move right up to a wall, but not into it" {
  expect figures(hand_slid_hall(aisle_width: 154), "1a") == ["0.03 to 4.23", "0.00 to 4.20"]
  narrower = Courtyard { ..off_mark_hall(), corners: courtyard.rectangle(9890, 7200).corners }
  expect figures(narrower, "1b") == ["5.67 to 9.87", "5.67 to 9.87"]
}

test "five of the sample's 60 carpets have no room to start on a mark" {
  seating = Plan.of(on_marks(sample.ministry())).seating
  carpets = strings.strings_for(seating).flat_map(it => it.carpets)
  expect (seating.places(), carpets.size) == (492, 60)
  expect carpets.filter(it => it.start % 100 != 0).map(it => it.name)
    == ["5e", "8d", "11b", "12d", "16c"]
}

fn moved(stretch: Stretch, step: Int) -> Stretch {
  var result = copy stretch
  result.rect.left += step
  result.rect.right += step
  result.way_out[0].from.x += step
  result
}

// Tries the marks from the nearest outward, and asks the Seating, which knows nothing of gaps. Its
// allowance for cracks between areas also lets a corner hang a millimetre over their outer edge. So
// a mark that needs that allowance only counts if it was `taken`, and the surveyor checks joins.
fn on_nearest_free_mark(floor: Floor, carpet: strings.Carpet, taken: Rect) -> Stretch {
  areas = floor.areas_for(carpet.stretch.group)
  for distance in 0..100 {
    for step in [distance, -distance] {
      if (carpet.start + step) % 100 != 0 { continue }
      there = moved(carpet.stretch, step)
      is_in_one_area = areas.any(it => it.placement(there.rect) == :inside)
      var empty = Seating(floor)
      if empty.admit(there) and (is_in_one_area or there.rect == taken) { return there }
    }
  }

  carpet.stretch
}

test "each carpet takes the nearest mark that the rules allow, and nothing else changes" (
  evening: Evening,
  slide: Slide,
) {
  set_time_limit(120s)
  yard = each(evening.drawn(), evening.sketch.drawn())
  if yard.problem() is not none { return }
  (off, on) = (Plan.at(yard, slide), Plan.at(on_marks(yard), slide))
  (before, after) = (strings.strings_for(off.seating), strings.strings_for(on.seating))
  expect on.refused == 0 and on.cut_off == off.cut_off and on.turned_away == off.turned_away
  expect after.map(it => (it.row, it.behind, it.left, it.right, it.carpets.size))
    == before.map(it => (it.row, it.behind, it.left, it.right, it.carpets.size))
  for row, string in after {
    for i, carpet in string.carpets {
      laid = before[row].carpets[i]
      expect carpet.name == laid.name
      expect carpet.stretch == on_nearest_free_mark(off.seating.floor, laid, carpet.stretch.rect)
    }
  }
}

test "a carpet doesn't move over the slanting edge of its area, though its group has another" {
  items: List<Item> = [
    exit(0, 800, 200), aisle(800, 1600, 800, 0), exit(800, 1600), exit(1600, 800, 160),
    aisle(0, 800, 1600, 800), area(:women, -300, 1000, 1900, 1900),
  ]

  yard = Courtyard {
    ..courtyard.rectangle(16_000, 16_000),
    items: items + each([], [area(:women, 0, 0, 100, 100)]),
    imam: at(863, 806),
    qibla: 19,
    sizes: Sizes { place_width: 450, row_depth: 900 },
  }

  // The nearest mark is 3 cm to the left, where the carpet's corner would be 1 mm off its floor.
  // The other is 7 cm to the right, and it has less than 3 cm to spare there.
  expect Plan.at(each(yard, on_marks(yard)), 0).seating.stretches[0].rect.left == 4255
}

test "a moved carpet is on free floor of its own group, and has room to walk out" (
  evening: Evening,
  slide: Slide,
) {
  set_time_limit(120s)
  yard = on_marks(evening.drawn())
  if yard.problem() is not none { return }
  expect_free_floor(yard, slide)
  expect_room_to_walk(yard)
  expect_ways_in_aisles(yard)
}
