type Small = Int where 0 <= it <= 4

fn line(x1: Int, y1: Int, x2: Int, y2: Int) -> Segment { Segment(Point(x1, y1), Point(x2, y2)) }

test "a point below a line that runs right is on its right" {
  expect line(0, 0, 10, 0).side(Point(5, 1)) > 0
  expect line(0, 0, 10, 0).side(Point(5, -1)) < 0
}

test "segments meet when they cross, touch or lie along each other" {
  expect line(0, 0, 10, 10).meets(line(0, 10, 10, 0))
  expect line(0, 0, 10, 0).meets(line(5, 0, 5, 9))
  expect line(0, 0, 10, 0).meets(line(10, 0, 20, 0))
  expect not line(0, 0, 10, 0).meets(line(11, 0, 20, 0))
  expect not line(0, 0, 10, 10).meets(line(6, 4, 10, 0))
}

// Where two such segments cross, each coordinate is a fraction whose denominator is at most 32.
test "two segments meet just when they share a point" (ends: [(Small, Small); 4]) {
  shares_point = range_of(1, 33).any(scale => {
    points = ends.map(end => Point(end.0 * scale, end.1 * scale))
    (first, second) = (Segment(points[0], points[1]), Segment(points[2], points[3]))
    range_of(0, scale * 12 + 1).any(step => {
      point = first.at(F64(step) / F64(scale * 12))
      first.covers(point) and second.covers(point)
    })
  })

  points = ends.map(end => Point(end.0, end.1))
  expect Segment(points[0], points[1]).meets(Segment(points[2], points[3])) == shares_point
}

fn range_of(from: Int, to: Int) -> List<Int> { List.filled_by(to - from, i => from + i) }

test "distances are measured to the nearest part of a segment" {
  expect line(0, 0, 100, 0).distance_to(Point(50, 30)) == 30.0
  expect line(0, 0, 100, 0).distance_to(Point(130, 40)) == 50.0
  expect line(7, 7, 7, 7).distance_to(Point(10, 11)) == 5.0
  expect line(0, 0, 100, 0).gap_to(line(50, 20, 50, 90)) == 20.0
  expect line(0, 0, 100, 0).gap_to(line(50, -20, 50, 90)) == 0.0
}
