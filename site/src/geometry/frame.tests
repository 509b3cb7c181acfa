type Position = Int where -200_000 <= it <= 200_000

test "facing the top of the plan, the imam sees it as it's drawn" {
  expect Frame(Point(1000, 2000), 0).from_plan(Point(1500, 2700)) == Point(500, 700)
}

test "facing right, what's to the left is behind him and what's below is on his right" {
  expect Frame(Point(0, 0), 900).from_plan(Point(-3000, 400)) == Point(400, 3000)
}

test "ten metres behind an imam who faces 30 degrees is down and to the left" {
  expect Frame(Point(0, 0), 300).to_plan(Point(0, 10_000)) == Point(-5000, 8660)
}

test "a point comes back to where it was" (at: [Position; 4], facing: Angle) {
  frame = Frame(Point(at[0], at[1]), facing)
  point = Point(at[2], at[3])
  expect frame.to_plan(frame.from_plan(point)).distance_to(point) < 2.0
}
