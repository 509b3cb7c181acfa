import ../planning/courtyard { Courtyard, Item }
import ../planning/sketches { at, barrier, hall, pillar, square_pillar }

// The point is in centimetres on the plan.
fn pair_in(yard: Courtyard, x: Int, y: Int) -> List<Tape> {
  (first, second) = tapes_to(Floor.of(yard), yard.frame().from_plan(at(x, y))) else return []
  [first, second]
}

fn tapes_in(yard: Courtyard, x: Int, y: Int) -> List<(Int, Int)> {
  pair_in(yard, x, y).map(it => (Int(it.corner), it.length()))
}

fn held_at(yard: Courtyard, x: Int, y: Int) -> List<(Int, Int)> {
  pair_in(yard, x, y).map(it => (Int(it.corner), it.metres_along))
}

test "the nearest two corners that meet at a good angle are used" {
  expect tapes_in(hall(), 400, 300) == [(0, 5000), (3, 5000)]
  expect tapes_in(Courtyard { ..hall(), qibla: 900 }, 600, 300) == [(1, 5000), (2, 5000)]

  // From here A and D are nearly in line.
  expect tapes_in(hall(), 10, 200).map(it => it.0) == [0, 1]
}

test "a tape can run along a wall" { expect tapes_in(hall(), 80, 0) == [(0, 800), (3, 6053)] }

test "no tape goes through a pillar" {
  expect not tapes_in(hall([pillar(200, 150)]), 400, 300).any(it => it.0 == 0)
}

test "no tape goes round the outside of the walls" {
  notched = Courtyard {
    ..hall(),
    corners: [
      at(0, 0), at(400, 0), at(500, 300), at(600, 0), at(1000, 0), at(1000, 600), at(0, 600),
    ],
  }

  expect tapes_in(notched, 380, 50).all(it => it.0 is not 3 | 4)
}

test "no tape slips outside between two corners that it's in line with" {
  notched = Courtyard {
    ..hall(),
    corners: [
      at(0, 0), at(100, 0), at(100, 100), at(200, 100), at(200, 0), at(1000, 0), at(1000, 600),
      at(0, 600),
    ],
  }

  // The line from A to (6, 0) is inside at its middle, and touches only corners on the way.
  floor = Floor.of(notched)
  expect not can_pull(floor, floor.frame.turn(Segment(at(0, 0), at(600, 0))))
  expect can_pull(floor, floor.frame.turn(Segment(at(200, 0), at(600, 0))))
  expect can_pull(floor, floor.frame.turn(Segment(at(0, 100), at(600, 100))))
}

test "no tape runs along a wall and then cuts a centimetre off its corner" {
  corners: List<Point> = [
    at(0, 0), at(500, 0), at(500, -200), at(1000, -200), at(1000, 600), at(0, 600),
  ]
  floor = Floor.of(Courtyard { ..hall(), corners })
  expect not can_pull(floor, floor.frame.turn(Segment(at(0, 0), at(500, -1))))
  expect can_pull(floor, floor.frame.turn(Segment(at(0, 0), Point(5000, -4))))
}

test "no tape starts in, or is squeezed behind, a pillar that fits into a corner" {
  yard = Courtyard { ..hall([square_pillar(30, 30, 60)]), qibla: each(0, 251, 450) }
  for (x, y) in [(60, 0), (60, 40), (200, 0)] {
    expect held_at(yard, x, y).size == 2 and not held_at(yard, x, y).has((0, 0))
  }
}

test "no tape starts even a centimetre inside a pillar" {
  floor = Floor.of(hall([square_pillar(100, 0, 202)]))
  expect not can_pull(floor, floor.frame.turn(Segment(at(200, 0), at(201, 100))))
}

test "no tape starts in the crack behind a barrier that meets the wall askew" {
  floor = Floor.of(hall([barrier(0, 6, 70, 0)]))
  expect not can_pull(floor, floor.frame.turn(Segment(at(0, 0), at(27, 546))))
}

test "a tape can pass through a gap of a centimetre" {
  floor = Floor.of(hall([barrier(1, 250, 100, 250)]))
  expect can_pull(floor, floor.frame.turn(Segment(at(0, 0), at(1, 500))))
}

test "an end that's right in a corner is measured from it, even with a pillar behind the wall" {
  expect tapes_in(hall([square_pillar(1050, 0, 100)]), 1000, 0) == [(1, 0), (3, 11_662)]
}

test "a tape can start where a barrier only touches the wall" {
  floor = Floor.of(hall([barrier(310, 0, 310, 200)]))
  expect can_pull(floor, floor.frame.turn(Segment(at(300, 0), at(300, 100))))
  expect can_pull(floor, floor.frame.turn(Segment(at(300, 0), at(200, 100))))
  expect not can_pull(floor, floor.frame.turn(Segment(at(300, 0), at(320, 100))))
}

test "a point that's screened from every corner is measured from along the walls" {
  screens: List<Item> = [barrier(300, 0, 300, 600), barrier(700, 0, 700, 600)]
  expect held_at(hall(screens), 500, 100) == [(0, 4), (0, 6)]
}

test "a point that's exactly at a whole metre of wall gets two tapes that have a length" {
  screens: List<Item> = [barrier(300, 0, 300, 600), barrier(700, 0, 700, 600)]
  expect tapes_in(hall(screens), 500, 0) == [(0, 1000), (2, 6000)]
}

test "a point that's walled in has no tapes" {
  screens: List<Item> = [
    barrier(300, 0, 300, 600), barrier(700, 0, 700, 600), barrier(300, 100, 700, 100),
    barrier(300, 500, 700, 500),
  ]

  expect tapes_in(hall(screens), 500, 300).is_empty()
}
