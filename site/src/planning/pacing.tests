// Feels its way over the drawing in steps of 5 cm, for the walker and the steward. It knows nothing
// of the middles of aisles or the corners of things, and has to stay apart from the planner's
// search.
import ../geometry/plane { Point, Rect, Segment }
import ./arithmetic { Spot, distance, drawn_point, room_beside, spot }
import ./courtyard { Aisle, Courtyard, Item }

// The corners go clockwise, and each door is drawn on its wall.
fn lanes_in(yard: Courtyard) -> List<Item> {
  var lanes = yard.items.filter(item => item is :aisle(_))
  for item in yard.items {
    :door(it) = item else continue
    wall = yard.walls().first_where(wall => wall.covers(it.at)) else panic("it's on a wall")
    inside = it.at.toward(wall.angle() + 90.0.to_radians(), 700.0)
    lanes.push(:aisle(Aisle { line: Segment(it.at, inside), width: it.width }))
  }

  lanes
}

// For someone who's level with a doorway, the wall's nearest point is the door's post.
fn room_beside_wall(yard: Courtyard, wall: Segment, from: Spot) -> F64 {
  away = distance(from, wall.from, wall.to)
  for item in yard.items {
    :door(it) = item else continue
    if not wall.covers(it.at) { continue }
    along = max(0.0, distance(from, it.at, it.at).pow(2.0) - away * away).sqrt()
    if along < F64(it.width) / 2.0 { return away.hypot(F64(it.width) / 2.0 - along) }
  }

  away
}

pub fn room_among_solids(yard: Courtyard, from: Spot) -> F64 {
  var least = F64.infinity()
  for i, corner in yard.corners {
    wall = Segment(corner, yard.corners[(i + 1) % yard.corners.size])
    least = min(least, room_beside_wall(yard, wall, from))
  }

  for item in yard.items {
    if item is not :aisle(_) { least = min(least, room_beside(item, from)) }
  }

  least
}

// Points about 2 cm apart, this far outside where the aisles and the landing give way to other
// floor.
pub fn verge_of(yard: Courtyard, outside: F64) -> List<Point> {
  lanes = lanes_in(yard)
  var points = List<Point>()
  for item in lanes {
    :aisle(lane) = item else panic("a lane is an aisle")
    (line, half) = (lane.line, F64(lane.width) / 2.0)
    for side in [-90.0, 90.0] {
      for along in 0..line.length().to_int_clamped() by 4 {
        middle = line.at(F64(along) / line.length())
        points.push(middle.toward(line.angle() + side.to_radians(), half + outside))
      }
    }

    for round in 0..lane.width * 22 / 7 by 4 {
      for end in [line.from, line.to] { points.push(end.toward(F64(round) / half, half + outside)) }
    }
  }

  // Even a speck of other floor keeps a point.
  points.retain(point => lanes.all(lane => room_beside(lane, spot(point)) > outside - 2.0))
  Map.of(points, point => ((point.x / 20, point.y / 20), point)).values()
}

const step = 50

// Half of 85 cm, and a little for the floor between one step and the next.
const elbow_room = 427

// Where a walker who needs 85 cm of aisle can get to from these doors, and how far that is.
pub fn reachable(yard: Courtyard, doors: [Point]) -> Map<Point, Int> {
  var by_the_verge = Set<Point>()
  for point in verge_of(yard, 2.0) {
    for x in (point.x - elbow_room).floor_div(step) * step..=point.x + elbow_room by step {
      for y in (point.y - elbow_room).floor_div(step) * step..=point.y + elbow_room by step {
        if point.distance_to(Point(x, y)) < F64(elbow_room) { by_the_verge.add(Point(x, y)) }
      }
    }
  }

  var reached = Map<Point, Int>(), waiting = Deque<(Point, Int)>()
  for start in doors { waiting.push_back((start, 0)) }
  court = Rect.around(yard.corners)
  while waiting.pop_front() is some((here, walked)) {
    if not court.covers(here) or reached.has(here) or by_the_verge.has(here) { continue }
    if room_among_solids(yard, spot(here)) < F64(elbow_room) { continue }
    reached[here] = walked
    for (x, y) in [(step, 0), (-step, 0), (0, step), (0, -step)] {
      waiting.push_back((Point(here.x + x, here.y + y), walked + step))
    }
  }

  reached
}

// How far it is to a door, if a walk along the row leads from `start` to where the walker has been,
// and that `counts`.
pub fn walk_from(
  yard: Courtyard,
  start: Point,
  way: Int,
  taken: [Rect],
  reached: Map<Point, Int>,
  counts: fn(Point) -> Bool,
) -> Int? {
  for along in 0..12_000 by 20 {
    here = Point(start.x + way * along, start.y)
    walker = drawn_point(yard, here)
    if room_among_solids(yard, spot(walker)) < F64(elbow_room) { break }
    if along > 0 and taken.any(rect => rect.covers(here)) { break }
    nearest = [walker.x, walker.y].map(it => (it + step / 2).floor_div(step) * step)
    if reached.get(Point(nearest[0], nearest[1])) is some(rest) and counts(walker) {
      return along + rest
    }
  }

  none
}

// The middle of each strip of the row that's 85 cm deep, a centimetre apart, and of the row itself.
pub fn lines_in(row: Rect) -> List<Int> {
  var lines: List<Int> = [row.middle().y]
  for y in row.top + elbow_room..=row.bottom - elbow_room by 10 { lines.push(y) }
  lines
}

pub fn is_in_a_landing(yard: Courtyard, walker: Point) -> Bool {
  lanes_in(yard).any(lane => not yard.items.has(lane) and room_beside(lane, spot(walker)) < 0.0)
}
