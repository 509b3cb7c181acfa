import ./courtyard { Courtyard, Door, Item }
import ./plan
import ./sketches { aisle, at, bare_hall, barrier, exit, hall, pillar, wide_hall }

// The hall's imam is at the middle of its front wall, so these points are 5 m left of the plan's.
fn walk_from(yard: courtyard.Courtyard, lane: Size, point: Point) -> (List<Point>, F64)? {
  floor = Floor.of(yard)
  ways = Walkways.of(floor)
  joining = try try ways.join(floor, lane, point, 0.0).first()
  (ways.turns(joining), joining.length)
}

fn dead_ends_of(yard: courtyard.Courtyard, lane: Size) -> List<Segment> {
  floor = Floor.of(yard)
  Walkways.of(floor).dead_ends(floor, lane)
}

test "a walk goes down the middle of the aisle to the door" {
  (turns, length) = walk_from(hall(), 1, at(30, 100)) else panic("there's a way out")
  expect turns[..2] == [at(30, 100), at(0, 100)] and turns.last() == at(0, 600)
  expect length == 5300.0
  expect dead_ends_of(hall(), 1).is_empty()
}

test "a walk turns where two aisles cross, and takes the nearer exit" {
  yard = hall([aisle(0, 200, 1000, 200)])
  (turns, length) = walk_from(yard, 2, at(400, 200)) else panic("there's a way out")
  expect turns.last() == at(0, 600) and 7700.0 < length <= 8000.0

  with_side_door = hall([aisle(0, 200, 1000, 200), exit(1000, 200)])
  (side_turns, side_length) =
    walk_from(with_side_door, 2, at(400, 200)) else panic("there's a way out")
  expect side_turns.last() == at(500, 200) and side_length == 1000.0
}

// The aisle's end is 20 cm from the wall, and its next stop is 68 cm from it.
test "a walk joins the next stop if the nearest is too close to a wall" {
  for short in [aisle(500, 600, 500, 20), aisle(500, 20, 500, 600)] {
    (turns, _) =
      walk_from(bare_hall([exit(500, 600), short]), 1, at(0, 40)) else panic("there's a way out")
    expect turns[..2] == [at(0, 40), Point(0, 683)] and turns.last() == at(0, 600)
  }
}

test "an aisle that doesn't reach another leads nowhere" {
  yard = hall([aisle(700, 200, 900, 200)])
  expect walk_from(yard, 2, at(300, 200)) is none
  expect dead_ends_of(yard, 2) == [Segment(at(200, 200), at(400, 200))]
}

test "a barrier across an aisle cuts off what's beyond it" {
  yard = hall([barrier(400, 300, 600, 300)])
  expect walk_from(yard, 1, at(0, 100)) is none
  expect walk_from(yard, 1, at(0, 400)) is not none
  expect dead_ends_of(yard, 1).map(part => part.from) == [at(0, 300)]
}

test "floor on the open side of a barrier isn't a dead end, however near to it" {
  yard = wide_hall(400, [barrier(300, 330, 700, 330)])
  expect dead_ends_of(yard, 1) == [Segment(at(0, 300), at(0, 0))]
}

test "a barrier down the middle of a wide aisle leaves no dead end" {
  expect dead_ends_of(wide_hall(400, [barrier(500, 450, 500, 0)]), 1).is_empty()
}

test "a pillar beside an aisle blocks it only if it leaves too little room" {
  expect walk_from(hall([pillar(each(563, 562, 550), 300)]), 1, at(0, 100)) is not none
  expect walk_from(hall([pillar(539, 300)]), 1, at(0, 100)) is none
}

test "a pillar of 18 m is passed where it leaves 85 cm, though its polygon has a corner there" {
  set_time_limit(120s)
  items: List<Item> = [exit(2000, 4000), aisle(2000, 4000, 2000, 0, 200), pillar(2885, 2000, 1800)]
  yard = Courtyard { ..courtyard.rectangle(40_000, 40_000), items, qibla: 113 }
  expect dead_ends_of(yard, 1).is_empty()
}

test "the way round a pillar is taken if it leads to the nearer exit" {
  yard = wide_hall(400, [exit(500, 0), pillar(500, 440, 30)])
  (turns, length) = walk_from(yard, 1, at(0, 350)) else panic("there's a way out")
  expect turns.last() == at(0, 600) and 2500.0 < length < 3000.0
}

test "an aisle whose middle is too near a wall is walked along its other side" {
  for (x, is_open) in [(25, true), (14, false)] {
    yard = bare_hall([exit(60, 600), aisle(x, 600, x, 0), sketches.area(:men, 0, 0, 1000, 120)])
    expect (plan.Plan.at(yard, 0).seating.places() > 0) == is_open
    expect dead_ends_of(yard, 1).any(part => part.to == at(x - 500, 0)) == not is_open
  }
}

test "two aisles that lie side by side are one" {
  yard = Courtyard { ..hall([aisle(620, 300, 620, 100)]), qibla: each(0, 37, 200, 3333) }
  expect dead_ends_of(yard, 2).is_empty()
}

test "nobody is led round an obstacle to an exit that it blocks" {
  yard = bare_hall([exit(500, 600, 300), aisle(500, 600, 500, 0, 400), pillar(500, 510)])
  expect not Walkways.of(Floor.of(yard)).is_open(Floor.of(yard).exits[0])
  expect walk_from(yard, 1, at(0, 100)) is none
}

test "a door that isn't an exit is no way out" {
  locked = Item.door(Door { at: at(500, 600), is_exit: false })
  expect walk_from(bare_hall([locked, aisle(500, 600, 500, 0)]), 1, at(0, 100)) is none
}

test "an exit with a pillar in front of it isn't open" {
  for (more, is_open) in [(pillar(900, 100), true), (pillar(500, 510), false)] {
    floor = Floor.of(hall([more]))
    expect Walkways.of(floor).is_open(floor.exits[0]) == is_open
  }
}
