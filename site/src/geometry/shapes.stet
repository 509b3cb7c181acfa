// Closed shapes: outlines of any form, and the convex ones that stand for pillars and aisles.
import ./fine { FinePoint, enters, touch }
import ./plane { Point, Rect, Segment }

part proofs/avoiding, proofs/enclosing

pub const quarter_turn = 90.0.to_radians()

// A circle is stood in for by a polygon with twice this many sides, which encloses it.
const half_circle_sides = 8

// The corners of a snugly rounded shape stand out from its circle by no more than this.
pub const snug_fit = 5

pub type Outline { pub readonly edges: List<Segment>, pub readonly bounds: Rect }
  claim are_joined(@edges) and (@edges.is_empty() or @edges[@edges.size - 1].to == @edges[0].from)
  claim every edge in @edges { @bounds.covers(edge.from) and @bounds.covers(edge.to) }

// Each starts where the one before it ends.
pub spec fn are_joined(lines: [Segment]) -> Bool {
  every i in 1..lines.size { lines[i].from == lines[i - 1].to }
}

pub fn Outline.new(corners: [Point]) -> Outline {
  claim result.edges.map(edge => edge.from) == corners

  Outline {
    edges: List.filled_by(corners.size, i => Segment(corners[i], corners[(i + 1) % corners.size])),
    bounds: Rect.around(corners),
  }
}

// A point is inside if a line from it to the right crosses an odd number of edges.
pub spec fn Outline.surrounds(self, point: FinePoint) -> Bool { crossings(@edges, point) % 2 == 1 }

spec fn crossings(edges: [Segment], point: FinePoint) -> Int {
  edges.count(edge => is_crossed(edge, point))
}

spec fn is_crossed(edge: Segment, point: FinePoint) -> Bool {
  (from, to) = (edge.from.y * point.scale, edge.to.y * point.scale)
  (from <= point.y < to and point.side_of(edge) > 0)
    or (to <= point.y < from and point.side_of(edge) < 0)
}

pub fn Outline.encloses(self, point: Point) -> Bool {
  claim result == @surrounds(FinePoint.of(point))

  if not @bounds.covers(point) {
    proof nothing_is_inside_past_bounds(self, point)
    return false
  }

  crossed = @edges.count(edge => {
    (edge.from.y <= point.y < edge.to.y and edge.side(point) > 0)
      or (edge.to.y <= point.y < edge.from.y and edge.side(point) < 0)
  })

  crossed % 2 == 1
}

pub type Placement = inside | outside | across_an_edge

pub fn Outline.placement(self, rect: Rect) -> Placement {
  proved require rect.has_middle()
  claim (result == :across_an_edge) == any edge in @edges { enters(edge, rect) }
  claim (result == :inside) == @is_all_round(rect)
  claim (result == :outside) == @is_apart_from(rect)

  if not @edges.all(edge => line_avoids(edge, rect)) { return :across_an_edge }
  prove every point: FinePoint {
    if point.is_in(rect) { @surrounds(point) == @surrounds(FinePoint.of(rect.middle())) }
  } by {
    all_is_like_the_middle(self, rect, point)
  }

  if @encloses(rect.middle()) { :inside } else { :outside }
}

// Whether each point in the rectangle is inside, and none is on an edge.
pub spec fn Outline.is_all_round(self, rect: Rect) -> Bool {
  (every edge in @edges { not enters(edge, rect) }) and every point: FinePoint {
    if point.is_in(rect) { @surrounds(point) }
  }
}

pub spec fn Outline.is_apart_from(self, rect: Rect) -> Bool {
  (every edge in @edges { not enters(edge, rect) }) and every point: FinePoint {
    if point.is_in(rect) { not @surrounds(point) }
  }
}

// Whether the line crosses or touches an edge.
pub fn Outline.meets(self, line: Segment) -> Bool {
  claim result == any edge in @edges { touch(edge, line) }

  prove every edge in @edges {
    if edge.meets(line) { @bounds.is_within(0, line.bounds()) }
  }

  @bounds.is_within(0, line.bounds()) and @edges.any(edge => edge.meets(line))
}

// The area in square millimetres, which is negative if the corners go anticlockwise.
pub fn Outline.signed_area(self) -> Int { @edges.sum(edge => edge.side(Point(0, 0))) / 2 }

// Whether it encloses something, and never crosses, touches or doubles back on itself.
pub fn Outline.is_simple(self) -> Bool {
  count = @edges.size
  for i, edge in @edges {
    next = @edges[(i + 1) % count]
    if edge.covers(next.to) or next.covers(edge.from) { return false }
    for later in i + 2..count {
      if (later + 1) % count != i and edge.meets(@edges[later]) { return false }
    }
  }

  count >= 3
}

// A shape with no dents, whose corners go clockwise.
pub data Convex { outline: Outline }

// A line with no thickness, such as a wall.
pub fn Convex.line(line: Segment) -> Convex {
  claim result.outline.edges.has(line)

  Convex { outline: Outline([line.from, line.to]) }
}

// A rectangle with this line down its middle.
pub fn Convex.strip(line: Segment, width: Int) -> Convex {
  (left, half) = (line.angle() - quarter_turn, F64(width) / 2.0)
  corners = [
    line.from.toward(left, half),
    line.to.toward(left, half),
    line.to.toward(left, -half),
    line.from.toward(left, -half),
  ]

  Convex { outline: Outline(corners) }
}

// A strip with round ends, which is a circle if the line has no length.
pub fn Convex.rounded(line: Segment, width: Int, sides: Size = half_circle_sides) -> Convex {
  step = 2.0 * quarter_turn / F64(sides)
  first = line.angle() - quarter_turn + step / 2.0
  to_corner = F64(width) / 2.0 / (step / 2.0).cos()
  corners = List.filled_by(2 * sides, i => {
    end = if i < sides { line.to } else { line.from }
    end.toward(first + F64(i) * step, to_corner)
  })

  Convex { outline: Outline(corners) }
}

pub fn Convex.snugly_rounded(line: Segment, width: Int) -> Convex {
  half_step = (F64(width) / F64(width + 2 * snug_fit)).acos()
  sides = (quarter_turn / half_step).ceil().to_int_clamped(half_circle_sides, plane.reach)
  Convex.rounded(line, width, sides: sides)
}

// Whether the point is inside or on the edge.
pub fn Convex.covers(self, point: Point) -> Bool {
  @outline.bounds.covers(point) and @outline.edges.all(edge => edge.side(point) >= 0)
}

// Whether any of its edges is in the other, or touches it.
pub fn Convex.overlaps(self, other: Convex) -> Bool {
  @outline.edges.any(edge => other.covers(edge.from) or other.outline.meets(edge))
}

pub spec fn Convex.has(self, point: FinePoint) -> Bool {
  point.is_in_or_on(@outline.bounds) and every edge in @outline.edges { point.side_of(edge) >= 0 }
}

// Whether an edge of any of the shapes comes nearer than `gap` to the line. Sliding the rows spends
// most of its time here, so the shapes' bounds rule out what they can first.
pub fn any_comes_near(all: [Convex], line: Segment, gap: plane.Coordinate) -> Bool {
  around = line.bounds()
  for shape in all {
    if not around.is_within(gap, shape.outline.bounds) { continue }
    for edge in shape.outline.edges {
      if around.is_within(gap, edge.bounds()) and edge.gap_to(line) < F64(gap) { return true }
    }
  }

  false
}

// Whether the shape stays out of the rectangle. It may touch it.
pub fn Convex.avoids(self, rect: Rect) -> Bool {
  claim if result {
    every point: FinePoint { not (point.is_in(rect) and @has(point)) }
  }

  claim if rect.has_area() { result == @is_beside(rect) }

  not rect.overlaps(@outline.bounds) or @outline.edges.any(edge => is_left_of(rect, edge))
}

// Whether the rectangle is past the shape's bounds, or has all its corners outside one of its
// edges.
pub spec fn Convex.is_beside(self, rect: Rect) -> Bool {
  not rect.overlaps(@outline.bounds) or any edge in @outline.edges { has_on_its_left(edge, rect) }
}

spec fn has_on_its_left(line: Segment, rect: Rect) -> Bool {
  line.from != line.to
    and line.side(Point(rect.left, rect.top)) <= 0
    and line.side(Point(rect.right, rect.top)) <= 0
    and line.side(Point(rect.left, rect.bottom)) <= 0
    and line.side(Point(rect.right, rect.bottom)) <= 0
}

// Whether the line stays out of the rectangle. It may touch it.
pub fn line_avoids(line: Segment, rect: Rect) -> Bool {
  claim if result { not enters(line, rect) }
  claim if rect.has_area() and not result { enters(line, rect) } by {
    straddling_enters(line, rect)
  }

  is_past(line, rect) or is_left_of(rect, line) or is_left_of(rect, line.reversed())
}

// This is asked so often that making the line's bounds would take most of the time.
fn is_past(line: Segment, rect: Rect) -> Bool {
  claim result == not rect.overlaps(line.bounds())

  (line.from.x <= rect.left and line.to.x <= rect.left)
    or (line.from.x >= rect.right and line.to.x >= rect.right)
    or (line.from.y <= rect.top and line.to.y <= rect.top)
    or (line.from.y >= rect.bottom and line.to.y >= rect.bottom)
}

fn is_left_of(rect: Rect, line: Segment) -> Bool {
  claim if result {
    every point: FinePoint {
      if point.is_in(rect) { point.side_of(line) < 0 }
    }
  }

  claim if rect.has_area() { result == has_on_its_left(line, rect) }

  // No point inside the rectangle is as far to the right as its rightmost corner.
  prove every point: FinePoint {
    if line.from != line.to and point.is_in(rect) {
      point.side_of(line) < line.side(rightmost(rect, line)) * point.scale
    }
  }

  line.from != line.to and line.side(rightmost(rect, line)) <= 0
}

// If any corner is to the right of the line, then this one is.
fn rightmost(rect: Rect, line: Segment) -> Point {
  Point(
    if line.to.y > line.from.y { rect.left } else { rect.right },
    if line.to.x > line.from.x { rect.bottom } else { rect.top },
  )
}
