type Near = Int where -3000 <= it <= 3000
type Width = Int where 100 <= it <= 3000
type Hundredths = Int where -120 <= it <= 120

fn outline(corners: [(Int, Int)]) -> Outline { Outline(corners.map(((x, y)) => Point(x, y))) }

test "an L-shaped outline doesn't enclose its notch" {
  shape = outline([(0, 0), (10, 0), (10, 4), (4, 4), (4, 10), (0, 10)])
  expect shape.encloses(Point(2, 4)) and shape.encloses(Point(8, 2))
  expect not shape.encloses(Point(8, 8)) and not shape.encloses(Point(-1, 4))
  expect shape.signed_area() == 64
  expect shape.is_simple()
}

test "an outline that crosses itself, doubles back or is flat isn't simple" {
  expect not outline([(0, 0), (10, 10), (10, 0), (0, 10)]).is_simple()
  expect not outline([(0, 0), (10, 0), (5, 0)]).is_simple()
  expect not outline([(0, 0), (10, 0), (10, 0), (0, 10)]).is_simple()
  expect not outline([(0, 0), (10, 0)]).is_simple()
  expect not Outline([]).is_simple()
  expect outline([(0, 0), (5, 0), (10, 0), (0, 10)]).is_simple()
}

test "a rounded strip covers all that's within half its width, and little more" (
  ends: [Near; 6],
  width: Width,
) {
  line = Segment(Point(ends[0], ends[1]), Point(ends[2], ends[3]))
  point = Point(ends[4], ends[5])
  (distance, half) = (line.distance_to(point), F64(width) / 2.0)
  is_covered = Convex.rounded(line, width).covers(point)
  if distance < half - 1.0 { expect is_covered }
  if distance > half * 1.02 + 1.0 { expect not is_covered }
}

test "a strip has square ends" {
  strip = Convex.strip(Segment(Point(0, 0), Point(0, 1000)), 200)
  expect strip.outline.bounds == Rect { left: -100, top: 0, right: 100, bottom: 1000 }
  expect strip.covers(Point(99, 1)) and not strip.covers(Point(101, 1))
}

test "a slanting shape avoids a rectangle that it only touches" {
  rect = Rect { left: 0, top: 0, right: 100, bottom: 100 }
  (touching, cutting) =
    (Segment(Point(200, 0), Point(0, 200)), Segment(Point(199, 0), Point(0, 199)))
  expect line_avoids(touching, rect) and Convex.line(touching).avoids(rect)
  expect not line_avoids(cutting, rect) and not Convex.line(cutting).avoids(rect)
  expect not Convex.rounded(touching, 2000).avoids(rect)
}

test "a rectangle is inside an outline, outside it, or across one of its edges" {
  shape = outline([(0, 0), (10, 0), (10, 4), (4, 4), (4, 10), (0, 10)])
  expect shape.placement(Rect { left: 0, top: 0, right: 10, bottom: 4 }) == :inside
  expect shape.placement(Rect { left: 4, top: 4, right: 10, bottom: 10 }) == :outside
  expect shape.placement(Rect { left: 0, top: 0, right: 5, bottom: 5 }) == :across_an_edge
  expect shape.placement(Rect { left: -1, top: -1, right: 30, bottom: 30 }) == :across_an_edge
}

test "a strip covers all that's within half its width and between its ends, and little more" (
  ends: [Near; 4],
  width: Width,
  along: Hundredths,
  across: Hundredths,
) {
  line = Segment(Point(ends[0], ends[1]), Point(ends[2], ends[3]))
  if line.length() < 100.0 { return }
  (ahead, aside) = (F64(along) / 200.0 * line.length(), F64(across) / 200.0 * F64(width))
  point = line.at(0.5).toward(line.angle(), ahead).toward(line.angle() + quarter_turn, aside)
  spare = min(line.length() / 2.0 - ahead.abs(), F64(width) / 2.0 - aside.abs())
  if spare.abs() > 3.0 {
    expect Convex.strip(line, width).covers(point) == (spare > 0.0)
  }
}
