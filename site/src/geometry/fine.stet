// What the claims mean by a point. A slanting line can run for metres without meeting a Point,
// whose millimetres are whole, so a claim about every Point would say next to nothing of it.
import ./plane { Point, Rect, Segment }

// The point at (x / scale, y / scale), which may be any fraction of a millimetre.
pub spec data FinePoint { x: Int, y: Int, scale: Int } where scale > 0

pub spec fn FinePoint.of(point: Point) -> FinePoint {
  FinePoint { x: point.x, y: point.y, scale: 1 }
}

// Whether it's inside, and not just on the edge.
pub spec fn FinePoint.is_in(self, rect: Rect) -> Bool {
  rect.left * @scale < @x < rect.right * @scale and rect.top * @scale < @y < rect.bottom * @scale
}

pub spec fn FinePoint.is_in_or_on(self, rect: Rect) -> Bool {
  rect.left * @scale <= @x <= rect.right * @scale
    and rect.top * @scale <= @y <= rect.bottom * @scale
}

// This is positive to the right of someone who walks along the line, and negative to their left.
pub spec fn FinePoint.side_of(self, line: Segment) -> Int {
  (line.to.x - line.from.x) * (@y - line.from.y * @scale)
    - (line.to.y - line.from.y) * (@x - line.from.x * @scale)
}

pub spec fn FinePoint.is_on(self, line: Segment) -> Bool {
  @side_of(line) == 0
    and is_between(@x, line.from.x * @scale, line.to.x * @scale)
    and is_between(@y, line.from.y * @scale, line.to.y * @scale)
}

pub spec fn is_between(value: Int, one: Int, other: Int) -> Bool {
  one <= value <= other or other <= value <= one
}

// Whether any of the line is inside the rectangle.
pub spec fn enters(line: Segment, rect: Rect) -> Bool {
  any point: FinePoint { point.is_on(line) and point.is_in(rect) }
}

pub spec fn touch(first: Segment, second: Segment) -> Bool {
  any point: FinePoint { point.is_on(first) and point.is_on(second) }
}

// The point that's `part / whole` of the way along a line.
pub spec fn along(line: Segment, part: Int, whole: Int) -> FinePoint {
  require 0 <= part <= whole and whole > 0
  claim result.is_on(line)

  proof share_is_between(line.from.x, line.to.x, part, whole)
  proof share_is_between(line.from.y, line.to.y, part, whole)

  FinePoint {
    x: line.from.x * whole + part * (line.to.x - line.from.x),
    y: line.from.y * whole + part * (line.to.y - line.from.y),
    scale: whole,
  }
}

proof fn share_is_between(from: Int, to: Int, part: Int, whole: Int) {
  require 0 <= part <= whole
  claim is_between(from * whole + part * (to - from), from * whole, to * whole)
}
