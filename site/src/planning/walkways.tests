import ./courtyard { Door, Item }
import ./sketches { aisle, at, bare_hall, barrier, exit, hall, pillar }

// The hall's imam is at the middle of its front wall, so these points are 5 m left of the plan's.
fn walk_from(yard: courtyard.Courtyard, lane: Size, point: Point) -> (List<Point>, F64)? {
  floor = Floor.of(yard)
  ways = Walkways.of(floor)
  joining = try ways.join(floor, lane, point)
  (ways.turns(joining), joining.length)
}

fn dead_ends_of(yard: courtyard.Courtyard, lane: Size) -> List<Segment> {
  floor = Floor.of(yard)
  Walkways.of(floor).dead_ends(floor, lane)
}

test "a walk goes down the middle of the aisle to the door" {
  (turns, length) = walk_from(hall(), 1, at(30, 100)) else panic("there's a way out")
  expect turns[..2] == [at(30, 100), at(0, 100)] and turns.last() == at(0, 600)
  expect length == 5300.0
  expect dead_ends_of(hall(), 1).is_empty()
}

test "a walk turns where two aisles cross, and takes the nearer exit" {
  yard = hall([aisle(0, 200, 1000, 200)])
  (turns, length) = walk_from(yard, 2, at(400, 200)) else panic("there's a way out")
  expect turns.last() == at(0, 600) and 7700.0 < length <= 8000.0

  with_side_door = hall([aisle(0, 200, 1000, 200), exit(1000, 200)])
  (side_turns, side_length) =
    walk_from(with_side_door, 2, at(400, 200)) else panic("there's a way out")
  expect side_turns.last() == at(500, 200) and side_length == 1000.0
}

// The aisle's end is 20 cm from the wall, and its next stop is 68 cm from it.
test "a walk joins the next stop if the nearest is too close to a wall" {
  for short in [aisle(500, 600, 500, 20), aisle(500, 20, 500, 600)] {
    (turns, _) =
      walk_from(bare_hall([exit(500, 600), short]), 1, at(0, 40)) else panic("there's a way out")
    expect turns[..2] == [at(0, 40), Point(0, 683)] and turns.last() == at(0, 600)
  }
}

test "an aisle that doesn't reach another leads nowhere" {
  yard = hall([aisle(700, 200, 900, 200)])
  expect walk_from(yard, 2, at(300, 200)) is none
  expect dead_ends_of(yard, 2) == [Segment(at(200, 200), at(400, 200))]
}

test "a barrier across an aisle cuts off what's beyond it" {
  yard = hall([barrier(400, 300, 600, 300)])
  expect walk_from(yard, 1, at(0, 100)) is none
  expect walk_from(yard, 1, at(0, 400)) is not none
  expect dead_ends_of(yard, 1).map(part => part.from) == [at(0, 300)]
}

test "a pillar beside an aisle blocks it only if it leaves too little room" {
  expect walk_from(hall([pillar(563, 300)]), 1, at(0, 100)) is not none
  expect walk_from(hall([pillar(562, 300)]), 1, at(0, 100)) is none
}

test "a door that isn't an exit is no way out" {
  locked = Item.door(Door { at: at(500, 600), is_exit: false })
  expect walk_from(bare_hall([locked, aisle(500, 600, 500, 0)]), 1, at(0, 100)) is none
}

test "an exit with a pillar in front of it isn't open" {
  for (more, is_open) in [(pillar(900, 100), true), (pillar(500, 510), false)] {
    floor = Floor.of(hall([more]))
    expect Walkways.of(floor).is_open(floor.exits[0]) == is_open
  }
}
