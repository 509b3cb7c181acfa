// Checks ways out against a walker who feels their way over the drawing in steps of 5 cm. It uses
// the surveyor's arithmetic, and knows nothing of the middles of aisles or the corners of things.
import ../geometry/plane { Point, Rect, Segment }
import ./courtyard { Aisle, Courtyard, Item }
import ./plan { Plan }
import ./sketches { aisle, area, at, barrier, exit, exit_for, pillar, square_pillar, wide_hall }
import ./arithmetic { Spot, distance, on_drawing, room_beside, spot }

// These are centimetres, and a Shift is from the middle of the hall.
type Shift = Int where -250 <= it <= 250
type Width = Int where 80 <= it <= 400
type Thickness = Int where 10 <= it <= 120

type Solid =
  | round(Shift, Shift, Thickness)
  | square(Shift, Shift, Thickness)
  | screen(Shift, Shift, Shift, Shift)

data Clutter {
  width: Width,
  branches: [(Shift, Shift, Shift, Shift, Width); 2],
  solids: [Solid; 3],
  qibla: courtyard.Bearing,
  slide: Thickness,
  row_depth: courtyard.RowDepth,
}

fn Clutter.drawn(self) -> Courtyard {
  branches = @branches.map(((x1, y1, x2, y2, width)) => {
    aisle(500 + x1, 300 + y1, 500 + 2 * x2, 300 + y2 * 3 / 2, width / 2 + 40)
  })

  solids = @solids.map(solid => match solid {
    :round(x, y, width) => pillar(500 + x, 250 + y, width)
    :square(x, y, width) => square_pillar(500 + x, 250 + y, width)
    :screen(x1, y1, x2, y2) => barrier(500 + x1, 250 + y1, 500 + x2, 250 + y2)
  })

  items = (branches + solids).filter(item => wide_hall(120, [item]).problem() is none)
  sizes = courtyard.Sizes { row_depth: @row_depth }
  yard = Courtyard { ..wide_hall(@width, items), qibla: @qibla, slide: @slide * 10, sizes }

  // The imam stands well in front, so that the rows fill the hall.
  ahead = on_drawing(Courtyard { ..yard, imam: at(500, 300) }, 0, -6000)
  Courtyard { ..yard, imam: Point.nearest(ahead.x, ahead.y) }
}

const door = at(500, 600)

// The men in the hall can't use this, so they have to walk on to the door at the back.
const side_door = exit_for([:women], 1000, 150)

fn with_side_door(yard: Courtyard) -> Courtyard {
  Courtyard { ..yard, items: yard.items + [side_door, aisle(500, 150, 1000, 150)] }
}

// The corners go clockwise, and each door is drawn on its wall.
fn lanes_in(yard: Courtyard) -> List<Item> {
  var lanes = yard.items.filter(item => item is :aisle(_))
  for item in yard.items {
    :door(it) = item else continue
    wall = yard.walls().first_where(wall => wall.covers(it.at)) else panic("it's on a wall")
    inside = it.at.toward(wall.angle() + 90.0.to_radians(), 700.0)
    lanes.push(:aisle(Aisle { line: Segment(it.at, inside), width: it.width }))
  }

  lanes
}

// For someone who's level with a doorway, the wall's nearest point is the door's post.
fn room_beside_wall(yard: Courtyard, wall: Segment, from: Spot) -> F64 {
  away = distance(from, wall.from, wall.to)
  for item in yard.items {
    :door(it) = item else continue
    if not wall.covers(it.at) { continue }
    along = max(0.0, distance(from, it.at, it.at).pow(2.0) - away * away).sqrt()
    if along < F64(it.width) / 2.0 { return away.hypot(F64(it.width) / 2.0 - along) }
  }

  away
}

fn room_among_solids(yard: Courtyard, from: Spot) -> F64 {
  var least = F64.infinity()
  for i, corner in yard.corners {
    wall = Segment(corner, yard.corners[(i + 1) % yard.corners.size])
    least = min(least, room_beside_wall(yard, wall, from))
  }

  for item in yard.items {
    if item is not :aisle(_) { least = min(least, room_beside(item, from)) }
  }

  least
}

// Points about 2 cm apart, this far outside where the aisles and the landing give way to other
// floor.
fn verge_of(yard: Courtyard, outside: F64) -> List<Point> {
  lanes = lanes_in(yard)
  var points = List<Point>()
  for item in lanes {
    :aisle(lane) = item else panic("a lane is an aisle")
    (line, half) = (lane.line, F64(lane.width) / 2.0)
    for side in [-90.0, 90.0] {
      for along in 0..line.length().to_int_clamped() by 4 {
        middle = line.at(F64(along) / line.length())
        points.push(middle.toward(line.angle() + side.to_radians(), half + outside))
      }
    }

    for round in 0..lane.width * 22 / 7 by 4 {
      for end in [line.from, line.to] { points.push(end.toward(F64(round) / half, half + outside)) }
    }
  }

  // Even a speck of other floor keeps a point.
  points.retain(point => lanes.all(lane => room_beside(lane, spot(point)) > outside - 2.0))
  Map.of(points, point => ((point.x / 20, point.y / 20), point)).values()
}

const step = 50

// Half of 85 cm, and a little for the floor between one step and the next.
const elbow_room = 427

// Where a walker who needs 85 cm of aisle can get to from these doors, and how far that is.
pub fn reachable(yard: Courtyard, doors: [Point]) -> Map<Point, Int> {
  var by_the_verge = Set<Point>()
  for point in verge_of(yard, 2.0) {
    for x in (point.x - elbow_room).floor_div(step) * step..=point.x + elbow_room by step {
      for y in (point.y - elbow_room).floor_div(step) * step..=point.y + elbow_room by step {
        if point.distance_to(Point(x, y)) < F64(elbow_room) { by_the_verge.add(Point(x, y)) }
      }
    }
  }

  var reached = Map<Point, Int>(), waiting = Deque<(Point, Int)>()
  for start in doors { waiting.push_back((start, 0)) }
  court = Rect.around(yard.corners)
  while waiting.pop_front() is some((here, walked)) {
    if not court.covers(here) or reached.has(here) or by_the_verge.has(here) { continue }
    if room_among_solids(yard, spot(here)) < F64(elbow_room) { continue }
    reached[here] = walked
    for (x, y) in [(step, 0), (-step, 0), (0, step), (0, -step)] {
      waiting.push_back((Point(here.x + x, here.y + y), walked + step))
    }
  }

  reached
}

fn drawn_point(yard: Courtyard, point: Point) -> Point {
  found = on_drawing(yard, point.x, point.y)
  Point.nearest(found.x, found.y)
}

// How far it is to a door, if a walk along the row leads from `start` to where the walker has been,
// and that `counts`.
pub fn walk_from(
  yard: Courtyard,
  start: Point,
  way: Int,
  taken: [Rect],
  reached: Map<Point, Int>,
  counts: fn(Point) -> Bool,
) -> Int? {
  for along in 0..12_000 by 20 {
    here = Point(start.x + way * along, start.y)
    walker = drawn_point(yard, here)
    if room_among_solids(yard, spot(walker)) < F64(elbow_room) { break }
    if along > 0 and taken.any(rect => rect.covers(here)) { break }
    nearest = [walker.x, walker.y].map(it => (it + step / 2).floor_div(step) * step)
    if reached.get(Point(nearest[0], nearest[1])) is some(rest) and counts(walker) {
      return along + rest
    }
  }

  none
}

// The middle of each strip of the row that's 85 cm deep, a centimetre apart, and of the row itself.
pub fn lines_in(row: Rect) -> List<Int> {
  var lines: List<Int> = [row.middle().y]
  for y in row.top + elbow_room..=row.bottom - elbow_room by 10 { lines.push(y) }
  lines
}

fn is_in_a_landing(yard: Courtyard, walker: Point) -> Bool {
  lanes_in(yard).any(lane => not yard.items.has(lane) and room_beside(lane, spot(walker)) < 0.0)
}

fn expect_every_passage_found(yard: Courtyard) {
  plan = Plan.at(yard, yard.slide else 0)
  floor = plan.seating.floor
  expect plan.refused == 0
  if not plan.ways.is_open(floor.exits[0]) { return }
  reached = reachable(yard, [door])
  left_out = plan.cut_off + plan.turned_away
  taken = plan.seating.stretches.map(it => it.rect) + left_out.map(it => it.rect)
  for run in left_out {
    for (end, way) in [(run.rect.left, -1), (run.rect.right, 1)] {
      for y in lines_in(run.rect) {
        // Only the middle of a row has to lead past a door's post, so the rest must find an aisle.
        expect walk_from(yard, Point(end, y), way, taken, reached, walker => {
          y == run.rect.middle().y or not is_in_a_landing(yard, walker)
        }) is none
      }
    }
  }

  for index, lane in floor.lanes {
    for part in plan.ways.dead_ends(floor, index) {
      line = Segment(drawn_point(yard, part.from), drawn_point(yard, part.to))
      red = Item.barrier(courtyard.Barrier { line, width: lane.width })
      for point, _ in reached { expect room_beside(red, spot(point)) > 0.0 }
    }
  }
}

// Only the step from a row into an aisle may use floor that isn't aisle, and only in that row.
pub fn expect_every_way_wide(yard: Courtyard) {
  // Aisles with only a hairline between them count as touching.
  verge = verge_of(yard, 9.0)
  for stretch in Plan.at(yard, yard.slide else 0).seating.stretches {
    y = stretch.rect.middle().y
    row = Segment(drawn_point(yard, Point(-20_000, y)), drawn_point(yard, Point(20_000, y)))
    past_the_row = verge.filter(point => {
      distance(spot(point), row.from, row.to) > F64(yard.sizes.row_depth) / 2.0 + 11.0
    })

    for index, leg in stretch.way_out {
      (from, to) = (drawn_point(yard, leg.from), drawn_point(yard, leg.to))
      for point in if index < 2 { past_the_row } else { verge } {
        expect distance(spot(point), from, to) > 372.0 + 9.0
      }

      for share in 0..=50 {
        expect room_among_solids(yard, spot(Segment(from, to).at(F64(share) / 50.0))) > 372.0
      }
    }
  }
}

test "no stretch is left out, and no floor is red, that 85 cm of aisle leads from" (
  clutter: Clutter,
) {
  set_time_limit(120s)
  expect_every_passage_found(clutter.drawn())
}

test "every way out has 75 cm of aisle all along it" (clutter: Clutter) {
  set_time_limit(120s)
  expect_every_way_wide(clutter.drawn())
}

test "both hold for the way to a stretch's own exit, when another is nearer" (clutter: Clutter) {
  set_time_limit(180s)
  yard = with_side_door(clutter.drawn())
  expect_every_passage_found(yard)
  expect_every_way_wide(yard)
}

test "floor that can be reached from the side of an aisle isn't red, between two of its stops" {
  solids: List<Item> = [square_pillar(394, 301, 101), square_pillar(508, 393, 99)]
  expect_every_passage_found(wide_hall(366, solids + [aisle(490, 410, 334, 258, 89)]))
}

test "nor is floor in a doorway, where an aisle runs out through the wall beside it" {
  expect_every_passage_found(wide_hall(80, [aisle(712, 536, 522, 664, 125)]))
}

test "stepping into an aisle behind a pillar doesn't brush the next row" {
  yard = wide_hall(80, [aisle(500, 308, 506, 300, 89), square_pillar(500, 256, 10)])
  expect_every_way_wide(Courtyard { ..yard, imam: at(500, -300), slide: 360 })
}

type Turn = Int where -300 <= it <= 300
type Share = Int where 0 <= it <= 100

test "a row gets past what's on an aisle's edge with 85 cm of its depth and not 74, wherever that is" (
  row_depth: courtyard.RowDepth,
  thickness: Thickness,
  share: Share,
  overhang: Share,
) {
  set_time_limit(120s)
  (gap, is_open) = each((85, true), (74, false))
  depth = row_depth / 10
  front = 200 + (depth - gap) * share / 100

  // One stands on each side of the gap, and a screen shuts off the rest of the row's depth.
  (x, half) = (600 + overhang - 20, thickness / 2)
  solids = each(
    [pillar(x, front - half, 2 * half), pillar(x, front + gap + half, 2 * half)],
    [square_pillar(x, front - half, 2 * half), square_pillar(x, front + gap + half, 2 * half)],
  )

  screens: List<Item> = [
    barrier(x, 100, x, front - half, 10),
    barrier(x, front + gap + half, x, 500, 10),
  ]
  items: List<Item> = [exit(450, 600), aisle(450, 600, 450, 0, 300), area(:men, 760, 0, 1000, 600)]
  yard = Courtyard {
    ..sketches.bare_hall(items + solids + screens),
    imam: at(500, 200),
    sizes: courtyard.Sizes { row_depth: depth * 10 },
  }

  plan = Plan.at(yard, 0)
  expect plan.refused == 0 and plan.seating.stretches.any(it => it.rect.top == 0) == is_open
}

test "a passage beside an obstacle is found at 85 cm and not at 74, however the rows lie" (
  width: Width,
  thickness: Thickness,
  turn: Turn,
) {
  set_time_limit(120s)
  (gap, is_open) = each((85, true), (74, false))
  half = 100 + width / 2
  edge = 500 + half - gap
  solid = each(
    barrier(500 - half, 360, edge, 360),
    pillar(edge - thickness, 320, 2 * thickness),
    square_pillar(edge - thickness, 320, 2 * thickness),
  )

  // This shuts the other side. Rows are only laid at the front.
  screen = barrier(0, 340, edge - 20, 340, 10)
  items: List<Item> = [exit(500, 600), aisle(500, 600, 500, -300, 2 * half), solid, screen]
  yard = Courtyard {
    corners: [at(0, -500), at(1000, -500), at(1000, 600), at(0, 600)],
    items: items + [area(:men, 0, -300, 1000, 100)],
    imam: at(500, -900),
    qibla: turn.floor_mod(3600),
  }

  plan = Plan.at(yard, 0)
  expect plan.refused == 0 and (plan.seating.places() > 0) == is_open
}
