import ./courtyard { Courtyard, Item, Sizes }
import ./plan { Plan }
import ./sketches {
  aisle, area, at, bare_hall, barrier, exit, hall, hand_slid_hall, pillar, six_row_hall,
  square_pillar, wide_hall,
}

// Each run's exits, with the walk to each in centimetres.
fn walks_in(yard: Courtyard) -> List<List<(Int, Int)>> {
  floor = Floor.of(yard)
  lay(floor, Walkways.of(floor), 0).map(run => {
    run.ways.map(way => (Int(way.exit), courtyard.millimetres(way.length) / 10))
  })
}

fn exits_in(yard: Courtyard) -> List<List<Int>> {
  walks_in(yard).map(walks => walks.map(it => it.0))
}

fn limited(yard: Courtyard) -> Courtyard { Courtyard { ..yard, people_per_metre: 500 } }

// The front row is 60 cm from the aisle's middle, and joins it 60 cm from the front wall.
test "a run has a way to every exit if they're shared out, and otherwise to the nearest" {
  yard = hall([exit(500, 0)])
  expect walks_in(yard)[0] == [(1, 120)]
  expect walks_in(limited(yard))[0] == [(0, 600), (1, 120)]
}

test "each end of a run may lead to an exit of its own" {
  yard = limited(hall([exit(960, 600, 80), aisle(960, 600, 960, 0, 80)]))
  expect exits_in(yard)[..2] == [[0], [0, 1]]
}

test "a barrier across the aisle parts the exits, and a row that's level with it may use both" {
  drawn = hall([exit(500, 0), barrier(440, 300, 560, 300, 10)])
  yard = limited(Courtyard { ..drawn, sizes: Sizes { row_depth: 2000 } })
  expect exits_in(yard) == [[1], [1], [0, 1], [0, 1], [0], [0]]
}

test "the way to a further exit goes round a pillar, but not round one that blocks that exit" {
  expect exits_in(limited(wide_hall(200, [exit(500, 0), pillar(500, 360, 30)])))[0] == [0, 1]
  expect exits_in(limited(wide_hall(400, [exit(500, 0, 300), pillar(500, 90)]))).last() == [0]
}

test "nobody goes out by one exit and round the outside to another" {
  outside: List<Item> = [
    aisle(200, 0, 200, 700), aisle(200, 700, 800, 700), aisle(800, 700, 800, 500),
  ]

  yard = bare_hall([exit(200, 600), exit(800, 600), area(:men, 0, 0, 1000, 120)] + outside)
  expect exits_in(limited(yard)) == [[0], [0]]
}

test "nobody follows their row out of one wing's exit and in at the next wing's" {
  corners = [(0, 0), (400, 0), (400, 400), (600, 400), (600, 0), (1000, 0), (1000, 600), (0, 600)]
  yard = Courtyard {
    corners: corners.map(((x, y)) => at(x, y)),
    items: [exit(400, 180), exit(600, 180), area(:men, 0, 120, 400, 240)],
    imam: at(500, 0),
  }

  expect exits_in(limited(yard)) == [[0]]
}

// The places on each carpet, from front to back and from left to right, and those with no aisle.
fn places_in(yard: Courtyard) -> (List<Int>, Int) {
  plan = Plan.of(yard)
  expect plan.refused == 0
  (plan.seating.stretches.map(it => Int(it.places)), plan.cut_off_places())
}

test "rows walk past a pillar on the aisle's edge with 95 cm, and not with 69" {
  expect places_in(hand_slid_hall([pillar(550, 120)])) == (List.filled(12, 7), 0)
  expect places_in(hand_slid_hall([pillar(560, 94)])) == (List.filled(11, 7), 6)
}

test "the best slide puts a line of pillars on the aisle's edge between the rows" {
  yard = six_row_hall(none, [120, 360, 600].map(y => pillar(560, y)))
  expect Plan.of(yard).slide == 0
  expect places_in(yard) == ([7, 6, 7, 6, 7, 6, 7, 6, 7, 6, 7, 6], 0)
}

test "it makes no difference whether a pillar stands a centimetre over the aisle's edge" {
  expect places_in(hand_slid_hall([square_pillar(each(575, 576), 120, 50)], aisle_width: 200))
    == (List.filled(12, 6), 0)
}

test "rows walk past a pillar to a landing, and to the very end of an aisle" {
  by_the_door: List<Item> = [exit(500, 600, 300), area(:men, 650, 480, 1000, 600), pillar(675, 480)]
  expect places_in(Courtyard { ..bare_hall(by_the_door), slide: 0 }) == ([5], 0)

  // The aisle's round end takes in the back 70 cm of the row.
  at_the_end: List<Item> = [
    exit(500, 600), aisle(500, 600, 500, 230), area(:men, 500, 120, 1000, 240), pillar(575, 120),
  ]
  expect places_in(Courtyard { ..bare_hall(at_the_end), slide: 0 }) == ([6], 0)
}

test "a row walks past the corner of a wall" {
  corners = [(0, 0), (570, 0), (570, 30), (600, 30), (600, 0), (1000, 0), (1000, 600), (0, 600)]
  yard = Courtyard { ..hall(), corners: corners.map(((x, y)) => at(x, y)), slide: 0 }
  expect places_in(yard) == ([7, 6] + List.filled(8, 7), 0)
}

test "a deep row is seated if an aisle ends 85 cm into it, short of its middle" {
  (overlap, places) = each((85, 14), (70, 0))
  items: List<Item> = [
    exit(500, 600),
    aisle(500, 600, 500, 260 - overlap),
    area(:men, 0, 0, 1000, 200),
  ]
  yard = Courtyard { ..bare_hall(items), sizes: Sizes { row_depth: 2000 }, slide: 0 }
  expect places_in(yard).0.sum() == places
}
