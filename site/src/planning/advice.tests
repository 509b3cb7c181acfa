import ./sample
import ./sketches { aisle, area, at, bare_hall, barrier, exit, hall, pillar }

fn advice_on(yard: Courtyard) -> List<Advice> { for_plan(yard, Plan.at(yard, 0)) }

test "a good plan needs no advice, and the sample is one" {
  expect advice_on(hall()).is_empty()
  expect for_plan(sample.ministry(), Plan.of(sample.ministry())).is_empty()
}

test "a bare courtyard is led through its door, its area and its aisle" {
  (door, men) = (exit(500, 600), area(:men, 0, 0, 1000, 600))
  expect advice_on(bare_hall([])) == [:no_exit, :no_area]
  expect advice_on(bare_hall([men])) == [:no_exit]
  expect advice_on(bare_hall([door])) == [:no_area]

  // The landing serves the back row and splits the one before it, and three whole rows are left.
  expect advice_on(bare_hall([door, men])) == [:cut_off(3 * 16 + 2 * 7)]
}

test "an imam at the back leaves no room" {
  expect advice_on(Courtyard { ..hall(), imam: at(500, 590) }) == [:no_room]
}

test "advice names the thing that's at fault" {
  expect advice_on(hall([exit(0, 300), pillar(80, 300)])) == [:blocked_exit(3)]
  expect advice_on(hall([aisle(800, 60, 1000, 60)])) == [:dead_aisle(3)]
  expect advice_on(hall([area(:chairs, 0, 0, 50, 50)])) == [:empty_area(3)]
}

test "an exit that's wholly under a platform is blocked" {
  expect advice_on(hall([exit(0, 300), barrier(0, 100, 0, 500, 240)])) == [:blocked_exit(3)]
}
