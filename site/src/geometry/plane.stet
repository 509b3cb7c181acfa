// Points, lines and rectangles, in whole millimetres. As on a screen, x runs right and y runs down.
import json { Json }
import ./fine { FinePoint, is_between, touch }

part proofs/meeting

// This is far more than a courtyard needs, and keeps every product exact in a JavaScript number.
pub const reach = 2_000_000

pub type Coordinate = Int where -reach <= it <= reach

pub data Point is Json { x: Coordinate, y: Coordinate }

pub fn Point.new(x: Coordinate, y: Coordinate) -> Point { Point { x, y } }

pub fn Point.nearest(x: F64, y: F64) -> Point {
  Point(x.round().to_int_clamped(-reach, reach), y.round().to_int_clamped(-reach, reach))
}

pub fn Point.distance_to(self, other: Point) -> F64 {
  length_of(F64(other.x - @x), F64(other.y - @y))
}

// The point that's `distance` away, at an angle in radians clockwise from the x axis.
pub fn Point.toward(self, angle: F64, distance: F64) -> Point {
  Point.nearest(F64(@x) + distance * angle.cos(), F64(@y) + distance * angle.sin())
}

fn length_of(dx: F64, dy: F64) -> F64 { (dx * dx + dy * dy).sqrt() }

pub data Rect { left: Coordinate, top: Coordinate, right: Coordinate, bottom: Coordinate }

pub fn Rect.around(points: [Point]) -> Rect {
  claim every point in points { result.covers(point) }

  var rect = Rect { left: reach, top: reach, right: -reach, bottom: -reach }
  for point in points {
    rect.left = min(rect.left, point.x)
    rect.top = min(rect.top, point.y)
    rect.right = max(rect.right, point.x)
    rect.bottom = max(rect.bottom, point.y)
  }

  rect
}

pub spec fn Rect.has_area(self) -> Bool { @left < @right and @top < @bottom }

// Whether the point is inside or on the edge.
pub fn Rect.covers(self, point: Point) -> Bool {
  @left <= point.x <= @right and @top <= point.y <= @bottom
}

// Two rectangles that only touch don't overlap.
pub fn Rect.overlaps(self, other: Rect) -> Bool {
  claim if not result {
    every point: FinePoint { not (point.is_in(self) and point.is_in_or_on(other)) }
  }

  @left < other.right and other.left < @right and @top < other.bottom and other.top < @bottom
}

pub fn Rect.is_within(self, gap: Coordinate, other: Rect) -> Bool {
  @left - gap <= other.right
    and other.left <= @right + gap
    and @top - gap <= other.bottom
    and other.top <= @bottom + gap
}

pub fn Rect.grown(self, by: Int) -> Rect {
  Rect { left: @left - by, top: @top - by, right: @right + by, bottom: @bottom + by }
}

// Whether its middle is inside it, even once that's been rounded to a whole millimetre.
pub fn Rect.has_middle(self) -> Bool { @right - @left >= 2 and @bottom - @top >= 2 }

pub fn Rect.middle(self) -> Point { Point((@left + @right) / 2, (@top + @bottom) / 2) }

// These go clockwise from the top left.
pub fn Rect.corners(self) -> List<Point> {
  [Point(@left, @top), Point(@right, @top), Point(@right, @bottom), Point(@left, @bottom)]
}

pub data Segment { from: Point, to: Point }

pub fn Segment.new(from: Point, to: Point) -> Segment { Segment { from, to } }

pub fn Segment.reversed(self) -> Segment { Segment(@to, @from) }

pub fn Segment.length(self) -> F64 { @from.distance_to(@to) }

pub fn Segment.angle(self) -> F64 { F64(@to.y - @from.y).atan2(F64(@to.x - @from.x)) }

pub fn Segment.bounds(self) -> Rect {
  Rect {
    left: min(@from.x, @to.x),
    top: min(@from.y, @to.y),
    right: max(@from.x, @to.x),
    bottom: max(@from.y, @to.y),
  }
}

// This is positive for a point to the right of someone who walks along the segment, negative for
// one to their left, and zero for one that's in line with it.
pub fn Segment.side(self, point: Point) -> Int {
  (@to.x - @from.x) * (point.y - @from.y) - (@to.y - @from.y) * (point.x - @from.x)
}

pub fn Segment.covers(self, point: Point) -> Bool { @side(point) == 0 and @bounds().covers(point) }

// Whether the two cross or touch.
pub fn Segment.meets(self, other: Segment) -> Bool {
  claim if result { touch(self, other) } by { meeting_means_shared_point(self, other) }
  claim every point: FinePoint {
    if point.is_on(self) and point.is_on(other) { result }
  } by {
    shared_point_means_meeting(self, other, point)
  }

  @bounds().is_within(0, other.bounds()) and not @passes_by(other) and not other.passes_by(self)
}

fn Segment.passes_by(self, other: Segment) -> Bool {
  (first, second) = (@side(other.from), @side(other.to))
  (first > 0 and second > 0) or (first < 0 and second < 0)
}

// The point at a share of the way along, where 0 is the start and 1 is the end.
pub fn Segment.at(self, share: F64) -> Point {
  Point.nearest(
    F64(@from.x) + share * F64(@to.x - @from.x),
    F64(@from.y) + share * F64(@to.y - @from.y),
  )
}

// The share of the way along at which the segment comes nearest to the point.
pub fn Segment.share_nearest(self, point: Point) -> F64 {
  if @from == @to { return 0.0 }
  (dx, dy) = (F64(@to.x - @from.x), F64(@to.y - @from.y))
  along = F64(point.x - @from.x) * dx + F64(point.y - @from.y) * dy
  (along / (dx * dx + dy * dy)).clamp(0.0, 1.0)
}

pub fn Segment.distance_to(self, point: Point) -> F64 {
  share = @share_nearest(point)
  length_of(
    F64(@from.x - point.x) + share * F64(@to.x - @from.x),
    F64(@from.y - point.y) + share * F64(@to.y - @from.y),
  )
}

// The shortest distance between the two.
pub fn Segment.gap_to(self, other: Segment) -> F64 {
  if @meets(other) { return 0.0 }
  min(
    min(@distance_to(other.from), @distance_to(other.to)),
    min(other.distance_to(@from), other.distance_to(@to)),
  )
}
