import ./plane { Rect }
import ./shapes { Convex }

type Small = Int where 0 <= it <= 20
type Near = Int where -2000 <= it <= 2000

fn span(from: Int, to: Int) -> Span { Span { from, to } }

test "cuts may overlap, come in any order and have no length" {
  expect between(span(0, 100), [span(60, 70), span(30, 30), span(-5, 10), span(65, 68)])
    == [span(10, 30), span(30, 60), span(70, 100)]
  expect between(span(0, 100), [span(150, 160)]) == [span(0, 100)]
  expect between(span(0, 100), [span(-1, 101)]).is_empty()
}

test "a millimetre is left just if no cut has it" (ends: List<(Small, Small)>) {
  cuts = ends.map(((a, b)) => span(min(a, b), max(a, b)))
  pieces = between(span(3, 17), cuts)
  for x in 0..20 {
    is_left = 3 <= x < 17 and not cuts.any(cut => cut.from <= x < cut.to)
    expect pieces.count(piece => piece.from <= x < piece.to) == if is_left { 1 } else { 0 }
  }
}

test "a slanting wall takes all of the row that it passes through" {
  band = Band { front: 1000, back: 2000 }
  expect band.shadow(Segment(Point(0, 0), Point(1000, 3000))) == span(333, 667)
  expect band.shadow(Segment(Point(1000, 1500), Point(0, 0))) == span(666, 1000)
  expect band.shadow(Segment(Point(0, 1000), Point(900, 1000))) is none
  expect band.shadow(Segment(Point(900, 1001), Point(0, 1001))) == span(0, 900)
}

test "a line is cut where it goes into the row, and where it comes out" {
  band = Band { front: 1000, back: 2000 }
  expect band.parts_outside(Segment(Point(900, 3000), Point(0, 0)))
    == [Segment(Point(0, 0), Point(300, 1000)), Segment(Point(600, 2000), Point(900, 3000))]
  expect band.parts_outside(Segment(Point(0, 0), Point(900, 0)))
    == [Segment(Point(0, 0), Point(900, 0))]
  expect band.parts_outside(Segment(Point(0, 1000), Point(900, 2000))).is_empty()
}

test "a shape's shadow is as short as it can be, while the shape avoids the rest" (at: [Near; 4]) {
  shape = Convex.rounded(Segment(Point(at[0], at[1]), Point(at[2], at[3])), 500)
  row = Rect { left: -9000, top: 0, right: 9000, bottom: 1200 }
  if Band { front: 0, back: 1200 }.shape_shadow(shape) is some(shadow) {
    expect shape.avoids(Rect { ..row, right: shadow.from })
    expect shape.avoids(Rect { ..row, left: shadow.to })
    expect not shape.avoids(Rect { ..row, right: shadow.from + 1 })
    expect not shape.avoids(Rect { ..row, left: shadow.to - 1 })
  } else {
    expect shape.avoids(row)
  }
}
