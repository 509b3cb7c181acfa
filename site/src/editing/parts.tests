import ../planning/sketches { area, hall, pillar }

fn cm(x: Int, y: Int) -> Point { sketches.at(x, y) }

fn name_at(x: Int, y: Int) -> Text {
  yard = hall([pillar(540, 300), area(:women, 0, 400, 300, 600), pillar(100, 100)])
  at(yard, cm(x, y), 150.0)?.name_in(yard) else "nothing"
}

test "a press finds the smallest thing that's there" {
  expect name_at(995, 5) == "Corner B"
  expect name_at(500, -50) == "Imam"
  expect name_at(540, 595) == "Door 1"
  expect name_at(5, 300) == "Wall D–A"
  expect name_at(540, 300) == "Pillar 1" and name_at(100, 100) == "Pillar 2"
  expect name_at(480, 300) == "Aisle 1"
  expect name_at(100, 500) == "Women's area 1" and name_at(800, 500) == "Men's area 1"
  expect name_at(1100, 300) == "nothing"
}

test "a door goes with its wall" {
  expect shifted(hall(), :wall(2), 0, 9000).items[0].points() == [cm(500, 1500)]
}

test "a door stays where it is when either end of its wall is stretched" {
  expect shifted(hall(), :wall(1), 3000, 0).items[0].points() == [cm(500, 600)]
  expect shifted(hall(), :wall(3), -3000, 0).items[0].points() == [cm(500, 600)]
}

test "a door is pushed along by a wall that gets too short for where it was" {
  expect with_wall_length(hall(), 2, 3000).items[0].points() == [cm(760, 600)]
}

test "a corner can be added to the last wall, and removed while more than three are left" {
  five = with_new_corner(hall(), :wall(3), 0, cm(-100, 300))
  expect five.corners[4] == cm(-100, 300)
  expect without(five, :corner(4)) == hall()
  three = without(hall(), :corner(0)) else panic("a corner can go")
  expect without(three, :corner(0)) is none and without(three, :imam) is none
}

test "the imam's place is at the middle of a wall that faces Mecca, or else in a corner" {
  expect with_imam_in_front(Courtyard { ..hall(), qibla: 900 }).imam == cm(850, 300)
  in_corner = with_imam_in_front(Courtyard { ..hall(), qibla: 2250 }).imam
  expect in_corner.distance_to(Point(1061, 4939)) < 2.0
}
