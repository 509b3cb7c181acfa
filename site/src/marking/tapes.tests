import ../planning/courtyard { Courtyard, Item }
import ../planning/sketches { at, barrier, hall, pillar }

// The point is in centimetres on the plan.
fn pair_in(yard: Courtyard, x: Int, y: Int) -> List<Tape> {
  (first, second) = tapes_to(Floor.of(yard), yard.frame().from_plan(at(x, y))) else return []
  [first, second]
}

fn tapes_in(yard: Courtyard, x: Int, y: Int) -> List<(Int, Int)> {
  pair_in(yard, x, y).map(it => (Int(it.corner), it.length()))
}

fn held_at(yard: Courtyard, x: Int, y: Int) -> List<(Int, Int)> {
  pair_in(yard, x, y).map(it => (Int(it.corner), it.metres_along))
}

test "the nearest two corners that meet at a good angle are used" {
  expect tapes_in(hall(), 400, 300) == [(0, 5000), (3, 5000)]
  expect tapes_in(Courtyard { ..hall(), qibla: 900 }, 600, 300) == [(1, 5000), (2, 5000)]

  // From here A and D are nearly in line.
  expect tapes_in(hall(), 10, 200).map(it => it.0) == [0, 1]
}

test "a tape can run along a wall" { expect tapes_in(hall(), 80, 0) == [(0, 800), (3, 6053)] }

test "no tape goes through a pillar" {
  expect not tapes_in(hall([pillar(200, 150)]), 400, 300).any(it => it.0 == 0)
}

test "no tape goes round the outside of the walls" {
  notched = Courtyard {
    ..hall(),
    corners: [
      at(0, 0), at(400, 0), at(500, 300), at(600, 0), at(1000, 0), at(1000, 600), at(0, 600),
    ],
  }

  expect tapes_in(notched, 380, 50).all(it => it.0 is not 3 | 4)
}

test "a point that's screened from every corner is measured from along the walls" {
  screens: List<Item> = [barrier(300, 0, 300, 600), barrier(700, 0, 700, 600)]
  expect held_at(hall(screens), 500, 100) == [(0, 4), (0, 6)]
}

test "a point that's exactly at a whole metre of wall gets two tapes that have a length" {
  screens: List<Item> = [barrier(300, 0, 300, 600), barrier(700, 0, 700, 600)]
  expect tapes_in(hall(screens), 500, 0) == [(0, 1000), (2, 6000)]
}

test "a point that's walled in has no tapes" {
  screens: List<Item> = [
    barrier(300, 0, 300, 600), barrier(700, 0, 700, 600), barrier(300, 100, 700, 100),
    barrier(300, 500, 700, 500),
  ]

  expect tapes_in(hall(screens), 500, 300).is_empty()
}
